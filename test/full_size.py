#!/usr/bin/env python3
"""Runs the built server at the study's largest size.

Twelve colors can tell 1,728 birds apart. This enters 1,500 of them, has several clients race to
reserve the rest, to settle some of those and to record sightings, and checks the result after a
restart. SIGHTINGS sets how many of those there are.
"""
import collections
import concurrent.futures
import itertools
import json
import os
import subprocess
import time
import urllib.error
import urllib.request

URL = os.environ["URL"]
COLORS = "red orange yellow lime green aqua blue violet pink white silver black".split()
LETTERS = "ROYLGABVPWSK"
POSITIONS = "left_upper left_lower right_upper right_lower".split()
SIGHTINGS = int(os.environ.get("SIGHTINGS", 3000))
LEAD = {"email": "lead@example.com", "password": "a-long-password"}

browser = urllib.request.build_opener(
    urllib.request.ProxyHandler({}), urllib.request.HTTPCookieProcessor()
)
slowest = collections.defaultdict(float)


def call(name, **arguments):
    headers = {"content-type": "application/json", "origin": URL}
    request = urllib.request.Request(f"{URL}/_calls/{name}", json.dumps(arguments).encode(), headers)
    began = time.monotonic()
    with browser.open(request, timeout=30) as reply:
        body = reply.read()
    slowest[name] = max(slowest[name], time.monotonic() - began)
    return json.loads(body or "null")


def start():
    settings = {"ADMIN_EMAIL": LEAD["email"], "ADMIN_PASSWORD": LEAD["password"]}
    server = subprocess.Popen([os.environ["PROGRAM"]], env={**os.environ, **settings})
    for _ in range(300):
        try:
            browser.open(f"{URL}/healthz", timeout=1).close()
            return server
        except OSError:
            time.sleep(0.1)
    server.kill()
    raise SystemExit("the server didn't start")


def perfect_codes():
    """The fourth band is a checksum of the other three, so any two codes differ in two places."""
    for a, b, c in itertools.product(range(12), repeat=3):
        yield f"{LETTERS[a]}{LETTERS[b]}-{LETTERS[c]}{LETTERS[(a + b + c) % 12]}"


def enter_birds(codes):
    record = {"species": "medium_ground", "place": "p" * 80, "remarks": "r" * 1000}
    newcomers = [{"combination": code, "record": {**record, "ring": code}} for code in codes]
    assert set(call("entering/preview", newcomers=newcomers)) == {"fine"}
    call("entering/enter", newcomers=newcomers)


def reserve_until_full(_):
    while proposals := call("proposals/next", count=24):
        try:
            call("reservations/reserve", wanted=[it["combination"] for it in proposals])
        except urllib.error.HTTPError as refusal:
            assert refusal.code == 400 and b"has reserved" in refusal.read(), refusal


def is_accepted(name, arguments):
    try:
        call(name, **arguments)
        return True
    except urllib.error.HTTPError as refusal:
        assert refusal.code == 404, refusal
        return False


def race_to_settle(clients, held_id):
    """Fits and releases one reservation twice over, all at once. Returns whether it was fitted."""
    fit, release = ("fitting/fit", {"id": held_id, "record": {}}), ("reservations/release", {"id": held_id})
    attempts = [fit, release, release, fit]
    accepted = list(clients.map(is_accepted, *zip(*attempts)))
    assert accepted.count(True) == 1, accepted
    is_fitted = attempts[accepted.index(True)] is fit
    told = [event["what"] for event in call("history/of_bird", id=held_id)]
    assert told[:-1] == ["Marked as fitted" if is_fitted else "Released"], told
    return is_fitted


def try_every_order(held):
    """Saves each order that's unlike all the rest, and undoes it. Returns those orders."""
    rows = call("reservations/list") + call("birds/list")
    others = [row["combination"].replace("-", "") for row in rows if row["id"] != held["id"]]
    accepted = []
    for order in sorted(set(itertools.permutations(held["combination"].replace("-", "")))):
        code = "{}{}-{}{}".format(*order)
        is_apart = all(sum(a != b for a, b in zip(order, other)) >= 2 for other in others)
        try:
            call("fitting/fit", id=held["id"], record={}, order=code)
        except urllib.error.HTTPError as refusal:
            assert refusal.code == 400 and not is_apart, (code, refusal)
            continue
        bird = call("birds/get", id=held["id"])["bird"]
        assert is_apart and bird["combination"] == code, bird
        call("fitting/undo", seen=bird)
        accepted.append(code)
    assert held in [{**row, "reserved_at": held["reserved_at"]} for row in call("reservations/list")]
    return accepted


def fit_in_another_order():
    """Returns the bird's id. Both orders are perfect codes, and neither was entered."""
    call("reservations/reserve", wanted=["KY-LG"])
    [held] = call("reservations/list")
    assert "KL-YG" in try_every_order(held)
    call("fitting/fit", id=held["id"], record={}, order="KL-YG")
    return held["id"]


def record_sightings(clients):
    """One bird gets a third of them. Each says that its left upper band is gone."""
    birds = [bird["id"] for bird in call("birds/list")]
    bands = {**dict.fromkeys(POSITIONS, "seen"), "left_upper": "gone"}

    def record(number):
        day = f"2026-06-{1 + number % 30:02}"
        report = {"seen_on": day, "bands": bands, "place": "p" * 80, "remarks": "r" * 1000}
        bird_id = birds[0] if number % 3 == 0 else birds[number % len(birds)]
        call("sighting_log/record", bird_id=bird_id, report=report)
        return bird_id

    return collections.Counter(clients.map(record, range(SIGHTINGS)))


def race_to_replace(clients, bird):
    """Forty replacements go for thirty bands, of which 24 are spares. Each is then struck out twice."""
    color = COLORS[LETTERS.index(bird["combination"][0])]

    def stock():
        return next(row for row in call("stock/list") if row["color"] == color)

    def count(bands):
        call("stock/recount", seen=call("stock/tallies")[COLORS.index(color)], counted=bands)

    def replace(_):
        bands = {**dict.fromkeys(POSITIONS, "not_read"), "left_upper": "replaced"}
        try:
            return call("sighting_log/record", bird_id=bird["id"], report={"seen_on": "2026-07-01", "bands": bands})
        except urllib.error.HTTPError as refusal:
            assert refusal.code == 400 and color.encode() in refusal.read(), refusal

    before = stock()
    count(before["reserved"] + 30)
    call("spares/reserve", color=color, count=24)
    saved = [sighting_id for sighting_id in clients.map(replace, range(40)) if sighting_id]
    assert len(saved) == 30 and not call("spares/list"), saved
    list(clients.map(lambda it: call("sighting_log/strike", bird_id=bird["id"], id=it), sorted(saved * 2)))
    assert stock()["free"] == 30, stock()
    count(before["in_stock"])


def check_sightings(counts):
    needy = call("lost_bands/list")
    assert {bird["id"]: bird["missing"] for bird in needy} == dict.fromkeys(counts, ["left_upper"])
    dates = [line[:10] for line in call("sighting_log/spreadsheet").splitlines()[1:]]
    assert len(dates) == SIGHTINGS and dates == sorted(dates)
    assert call("birds/spreadsheet").count("left upper") == len(counts)
    bird_id, count = counts.most_common(1)[0]
    assert sum(not row["is_struck"] for row in call("sighting_log/of_bird", bird_id=bird_id)) == count


def check_rules(fitted):
    reserved = [row["combination"].replace("-", "") for row in call("reservations/list")]
    worn = [row["combination"].replace("-", "") for row in call("birds/list")]
    assert len(worn) == 1500 + fitted and len(reserved) > 100, (len(worn), len(reserved))
    for lost in range(4):
        assert len({code[:lost] + code[lost + 1 :] for code in worn + reserved}) == len(worn + reserved)

    needed = collections.Counter("".join(reserved))
    for row in call("stock/list"):
        assert row["reserved"] == needed[LETTERS[COLORS.index(row["color"])]] <= 1000, row

    assert sum(row["in_stock"] for row in call("stock/list")) == 12_000 - 4 * fitted

    for code in reserved + worn[:fitted]:
        for lost in range(4):
            found = call("lookup/find", sighting=f"{code[:lost]}?{code[lost + 1 :]}")["matches"]
            assert [bird["combination"].replace("-", "") for bird in found] == [code], found

    found = call("lookup/find", sighting="?O-YL")["matches"]
    assert [bird["combination"] for bird in found] == ["RO-YL"], found


server = start()
try:
    call("account/sign_in", **LEAD)
    for color in COLORS:
        call("stock/add", color=color, count=1000)
    assert call("proposals/room")["may_be_more"]

    codes = list(perfect_codes())
    for first in range(0, 1500, 500):
        enter_birds(codes[first : first + 500])

    rearranged = fit_in_another_order()
    first = call("proposals/next", count=1)[0]
    assert first.get("twin") == call("reservations/twin_of", combination=first["combination"]), first
    with concurrent.futures.ThreadPoolExecutor(4) as clients:
        list(clients.map(reserve_until_full, range(4)))
        for held in call("reservations/list")[-10:]:
            assert held["combination"] in try_every_order(held)
        fitted = 1 + sum(race_to_settle(clients, held["id"]) for held in call("reservations/list")[:40])
        counts = record_sightings(clients)
        race_to_replace(clients, call("birds/list")[0])

    server.kill()
    server.wait()
    server = start()
    check_rules(fitted)
    check_sightings(counts)
    told = [event["what"] for event in call("history/of_bird", id=rearranged)]
    assert told[0].endswith("KY-LG was reserved, and KL-YG was fitted"), told
finally:
    server.kill()
    server.wait()

for name, seconds in slowest.items():
    print(f"{name}: {seconds * 1000:.0f} ms at most")
