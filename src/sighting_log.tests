import calls { Edit, ExportCall }
import tasks
import test_tabs { BrowserTab, css, open_tab }
import server/scenarios { TestClient, anonymous, wait }
import ../share/records { Record }
import ../share/sightings { june, states }
import ./account { lead, worker }
import ./birds
import ./fitting
import ./helpers { first_bird, levels, retire, seen_bird, sighting_of, sightings_of, undoing }
import ./main { play }
import ./spares

with scenarios

test "anyone on the team records a sighting, which leaves the stock alone, but a visitor can't" {
  play(() => {
    (_, bo, bird) = first_bird()
    report = Report {
      seen_on: june(10),
      bands: states("ssg?"),
      place: "Crater rim",
      remarks: "Sang",
    }

    expect anonymous().send(Server.sighting_log.record(bird, report)) fails e
      and e.kind is :signed_out
    _ = bo.send(Server.sighting_log.record(bird, report))
    expect sightings_of(bird).map(it => (it.seen_on, it.bands, it.place, it.remarks, it.observer))
      == [(june(10), states("ssg?"), "Crater rim", "Sang", "Bo")]
    expect levels().in_stock == [4, 4, 4, 4]
  })
}

fn dated(bird_id: Str, date: Str) -> ExportCall<Text> {
  seen_on = time.Date.parse(date) else panic("that isn't a date")
  Server.sighting_log.record(bird_id, Report { seen_on, bands: states("ssss") })
}

test "a sighting's date is from its bird's banding date to today on the island" {
  play(() => {
    (_, bo, bird) = first_bird()
    expect bo.send(dated(bird, "2026-05-31")) fails e
      and e.message == "This bird wasn't banded until 2026-06-01."
    _ = bo.send(dated(bird, "2026-06-01"))

    wait(20h)  // It's now 05:00 on March 2 in UTC.
    expect bo.send(dated(bird, "2027-03-02")) fails e and e.message.contains("hasn't come yet")
    wait(1h)
    _ = bo.send(dated(bird, "2027-03-02"))
  })
}

fn rebanding(bird_id: Str, day: time.Date?) -> ExportCall<Record> {
  Server.birds.correct(bird_id, Edit.of(seen_bird(bird_id).value.record, Record { banded_on: day }))
}

test "a banding date can't be corrected to after a sighting that stands" {
  play(() => {
    (ann, bo, bird) = first_bird()
    _ = bo.send(sighting_of(bird, 20, "ssss"))
    first = bo.send(sighting_of(bird, 10, "sss?"))
    if each(false, true) { _ = ann.send(rebanding(bird, none)) }
    expect ann.send(rebanding(bird, june(11))) fails e
      and e.message == "It was seen on 2026-06-10, so it can't have been banded later."
    _ = ann.send(rebanding(bird, june(10)))

    bo.send(Server.sighting_log.strike(bird, first))
    _ = ann.send(rebanding(bird, june(11)))
  })
}

test "only its observer or a lead strikes a sighting out, once, and it stays listed" {
  play(() => {
    (ann, bo, bird) = first_bird()
    ids = [10, 20, 5, 10].map(day => bo.send(sighting_of(bird, day, "ssss")))
    striking = Server.sighting_log.strike(bird, ids[0])
    expect ann.send(striking) fails e and e.kind is :forbidden
    (striker, name) = each((copy bo, "Bo"), (lead(), "Study lead"))
    striker.send(striking)
    bo.send(striking)
    expect sightings_of(bird).map(it => (it.id, it.is_struck))
      == [(ids[1], false), (ids[3], false), (ids[0], true), (ids[2], false)]
    expect ann.send(Server.history.of_bird(bird)).map(it => (it.what, it.who))[..2]
      == [("Struck out a sighting of 2026-06-10", name), ("Marked as fitted", "Ann")]
  })
}

test "a retired bird keeps its sightings and takes no more, and only a lead strikes them" {
  play(() => {
    (_, bo, bird) = first_bird()
    id = bo.send(sighting_of(bird, 10, "ssss"))
    retire(bird)
    expect each(copy bo, lead()).send(sighting_of(bird, 11, "ssss")) fails e
      and e.message == "This bird has been retired."
    expect bo.send(Server.sighting_log.strike(bird, id)) fails e and e.kind is :forbidden
    lead().send(Server.sighting_log.strike(bird, id))
    expect sightings_of(bird).map(it => it.is_struck) == [true]
  })
}

test "a fitting isn't undone while a sighting stands, and struck ones are erased with the bird" {
  play(() => {
    (ann, bo, bird) = first_bird()
    id = bo.send(sighting_of(bird, 10, "ssss"))
    undo = undoing(bird)
    expect ann.send(undo) fails e and e.message.starts_with("Ask a lead")
    expect lead().send(undo) fails e and e.message.contains("has a sighting that stands")

    bo.send(Server.sighting_log.strike(bird, id))
    expect ann.send(undo) fails e and e.message.starts_with("Ask a lead")
    lead().send(undo)
    expect bo.send(sighting_of(bird, 10, "ssss")) fails e and e.kind is :not_found
    ann.send(Server.fitting.fit(bird, Record {}))
    expect sightings_of(bird).is_empty()
  })
}

test "a worker who strikes out their own sighting can still undo their fitting" {
  play(() => {
    (ann, _, bird) = first_bird()
    id = ann.send(sighting_of(bird, 10, "ssss"))
    undo = undoing(bird)
    expect ann.send(undo) fails e and e.message.contains("has a sighting that stands")
    ann.send(Server.sighting_log.strike(bird, id))
    ann.send(undo)
  })
}

test "if a sighting is saved as its bird's fitting is undone, just one of them succeeds" {
  play(() => {
    (ann, bo, bird) = first_bird()
    undo = undoing(bird)
    simulate(only: [], () => {
      statuses = tasks.map_index(2, i => {
        if i == 0 {
          ann.post_call(undo).status()
        } else {
          bo.post_call(sighting_of(bird, 9, "ssss")).status()
        }
      })

      expect statuses == [200, 404] or statuses == [403, 200]
    })
  })
}

// ## Through the page

fn chosen(tab: BrowserTab) -> List<Text> { tab.texts(css(".band-choices label:has(:checked)")) }

test "a worker records a sighting from a lookup, and a visitor is only told its date"
    with test_tabs {
  play(() => {
    (_, bo, bird) = first_bird()
    tab = bo.open_tab("/lookup")
    tab.type("Or type the code", "RY-G?")
    tab.click("Record a sighting of RY-GB")
    expect chosen(tab) == ["Seen", "Seen", "Seen", "Not read"]
    tab.type("Place", "Crater rim")
    for (date, refusal) in [
      ("2026-05-31", "wasn't banded until"),
      ("2027-03-02", "hasn't come yet"),
    ] {
      tab.type("Date", date)
      tab.click("Save the sighting")
      expect tab.has_text(css("dialog .field-error"), refusal)
    }

    tab.type("Date", "2026-06-10")
    tab.click("Save the sighting")
    expect sightings_of(bird).map(it => (it.seen_on, it.bands, it.place, it.observer))
      == [(june(10), states("sss?"), "Crater rim", "Bo")]
    expect tab.is_visible("Last seen Jun 10, 2026") and tab.count(css(".missing-bands")) == 0

    visitor = open_tab(tab.address(), browser: "phone")
    expect visitor.is_visible("Last seen Jun 10, 2026")
    for secret in ["Crater rim", "Bo", "Record a sighting"] {
      expect not visitor.screen().contains(secret)
    }
  })
}

test "a near miss's misread band starts as not read, and the date as today on the island"
    with test_tabs {
  play(() => {
    (_, bo, _) = first_bird()
    wait(20h)  // It's now 05:00 on March 2 in UTC.
    tab = bo.open_tab("/lookup")
    for (code, start) in [
      ("RK-GB", "Seen Not read Seen Seen"),
      ("Y?-GB", "Not read Not read Seen Seen"),
    ] {
      tab.type("Or type the code", code)
      tab.click("Record a sighting of RY-GB")
      expect chosen(tab).join(" ") == start and tab.value("Date") == "2027-03-01"
      tab.click("Right lower blue: replaced")
      tab.click("Cancel")
    }
  })
}

test "a bird's page takes a sighting, marks the band that's gone, and strikes it out"
    with test_tabs {
  play(() => {
    (ann, bo, bird) = first_bird()
    _ = bo.send(sighting_of(bird, 20, "ss??"))
    tab = ann.open_tab("/birds/{bird}")
    tab.click("Record a sighting of RY-GB")
    expect chosen(tab) == ["Not read", "Not read", "Not read", "Not read"]
    tab.type("Date", "2026-06-10")
    tab.click("Left upper red: replaced")
    tab.click("Right lower blue: gone")
    tab.type("Remarks", "Limps")
    tab.click("Save the sighting")
    expect tab.texts(css(".sightings .fact")) == [
      "Jun 20, 2026",
      "Seen: left upper red, left lower yellow",
      "Bo",
      "Jun 10, 2026",
      "Gone: right lower blue Replaced: left upper red",
      "Ann",
      "Limps",
    ]
    expect tab.texts(css(".facts dd")).last() == "Jun 20, 2026"
    expect tab.is_visible("Missing: right lower blue")
    expect tab.texts(css(".finch .missing")) == ["B"] and levels().in_stock == [3, 4, 4, 4]

    visitor = open_tab("/lookup?bands=RY-G%3F", browser: "phone")
    expect visitor.is_visible("Missing: right lower blue")
    expect visitor.texts(css(".matches .band.missing")) == ["B"]

    expect not tab.is_visible("Strike out Bo's sighting of Jun 20, 2026")
    tab.click("Strike out Ann's sighting of Jun 10, 2026")
    tab.click("Strike it out")
    expect tab.has_text(css(".sightings tr", showing: "Limps"), "Struck out")
    expect tab.count(css(".missing")) == 0 and levels().in_stock == [4, 4, 4, 4]
  })
}

test "a form whose replacement can't be had names the color, and keeps what was entered"
    with test_tabs {
  play(() => {
    (ann, bo, bird) = first_bird()
    bo.send(Server.spares.reserve(:blue, 4))
    tab = ann.open_tab("/birds/{bird}")
    tab.click("Record a sighting of RY-GB")
    tab.click("Right lower blue: replaced")
    tab.click("Save the sighting")
    expect tab.has_text(css("dialog"), "There aren't enough blue bands")
    expect chosen(tab).last() == "Replaced" and sightings_of(bird).is_empty()
  })
}

test "a bird's page says why its fitting can't be undone, and a retired one takes no sighting"
    with test_tabs {
  play(() => {
    (ann, bo, bird) = first_bird()
    _ = bo.send(sighting_of(bird, 10, "ssss"))
    office = lead().open_tab("/birds/{bird}")
    expect office.count(css(".history .was-seen")) == 1
      and not office.is_visible("Not fitted after all")
    office.click("Strike out Bo's sighting of Jun 10, 2026")
    office.click("Strike it out")
    expect office.count(css(".was-seen")) == 0 and office.is_visible("Not fitted after all")
    expect ann.open_tab("/birds/{bird}").has_text(css(".ask-a-lead"), "Ask a lead")

    retire(bird)
    office.reload()
    expect office.is_visible("Struck out") and not office.is_visible("Record a sighting of RY-GB")
  })
}
