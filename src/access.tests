import calls { Edit, Seen }
import time
import server/access_test { Customer }
import server/scenarios { anonymous }
import server/two_worlds
import ../share/colors { Color }
import ../share/combinations { bands }
import ../share/island
import ../share/records { Record, Status }
import ../share/sightings { Report, june, states }
import ../share/glimpses { seen }
import ./account { lead, worker }
import ./birds
import ./entering
import ./fitting
import ./helpers {
  counting, enter_birds, first_bird, fitted, reserved, returning, sighting_of, stock_up, undoing,
}
import ./lookup
import ./main { play }
import ./people { invited }
import ./reservations
import ./sighting_log
import ./spares
import ./stock

// This fails if a user can see or change what's another's, or use what's only for leads. It finds
// each export by itself. What the team is meant to share is listed here.
test "each route keeps users apart" with scenarios {
  set_time_limit(5m)
  access_test.run(play, set_up_users, [
    :shared("/_calls/birds/list"),
    :shared("/_calls/birds/get"),
    :shared("/_calls/birds/spreadsheet"),
    :shared("/_calls/history/*"),
    :shared("/_calls/lookup/*"),
    :shared("/_calls/lost_bands/list"),
    :shared("/_calls/proposals/*"),
    :shared("/_calls/reservations/list"),
    :shared("/_calls/reservations/twin_of"),
    :shared("/_calls/reset/*"),
    :shared("/_calls/sighting_log/record"),
    :shared("/_calls/sighting_log/of_bird"),
    :shared("/_calls/sighting_log/spreadsheet"),
    :shared("/_calls/spares/list"),
    :shared("/_calls/stock/list"),
    :shared("/_calls/stock/tallies"),
  ])
}

// The test above lets a `:shared` route send anything. This one plays a scene twice, changing only
// a secret, and fails if any route then sends an outsider something different.
test "only a lead can tell what someone's email address is" with scenarios {
  set_time_limit(5m)
  two_worlds.run(play, worlds => {
    (inviter, bo) = (lead(), worker("bo"))
    stock_every_color()
    bo.send(undoing(fitted(bo, "KK-WW")))
    _ = fitted(bo, "AA-VV")
    _ = bo.send(sighting_of(fitted(bo, "SS-PP"), 10, "ssss"))
    bo.send(Server.spares.reserve(:red, 9))
    bo.send(returning(bo, :red, 1))
    inviter.send(counting(:blue, 40))
    _ = worlds.secretly_either(
      owner: inviter,
      outsiders: [bo, anonymous()],
      () => inviter.post_call(Server.people.invite("Ann", "ann@example.com", :worker)),
      () => inviter.post_call(Server.people.invite("Ann", "amy@example.com", :worker)),
    )
  })
}

test "a visitor can't tell where a bird was banded, or what was remarked" with scenarios {
  set_time_limit(5m)
  two_worlds.run(play, worlds => {
    ann = worker("ann")
    stock_every_color()
    id = reserved(ann, "KK-WW")
    _ = worlds.secretly_either(
      owner: ann,
      outsiders: [anonymous()],
      () => ann.post_call(Server.fitting.fit(id, Record {
        place: "Crater rim",
        remarks: "Nesting",
      })),
      () => ann.post_call(Server.fitting.fit(id, Record { place: "Landing", remarks: "Molting" })),
    )

    expect anonymous().send(Server.lookup.find(seen("K?-WW"))).matches.size == 1
  })
}

test "a visitor can't tell a sighting's place, remarks or observer" with scenarios {
  set_time_limit(5m)
  two_worlds.run(play, worlds => {
    (ann, bo, bird) = first_bird()
    report = Report { seen_on: june(10), bands: states("sssg") }
    _ = worlds.secretly_either(
      owner: ann,
      outsiders: [anonymous()],
      () => ann.post_call(Server.sighting_log.record(bird, Report {
        ..report,
        place: "Crater rim",
        remarks: "Nesting",
      })),
      () => bo.post_call(Server.sighting_log.record(bird, Report {
        ..report,
        place: "Landing",
        remarks: "Molting",
      })),
    )

    expect anonymous().send(Server.lookup.find(seen("RY-G?"))).matches.size == 1
  })
}

test "a visitor can't tell who holds a reservation, or fitted a bird" with scenarios {
  set_time_limit(5m)
  two_worlds.run(play, worlds => {
    ann = worker("ann")
    stock_every_color()
    _ = (reserved(ann, "KK-WW"), fitted(ann, "SS-PP"))
    _ = worlds.secretly_either(
      owner: ann,
      outsiders: [anonymous()],
      () => ann.post_call(Server.account.rename(Edit.of("ann", "Rosemary"))),
      () => ann.post_call(Server.account.rename(Edit.of("ann", "Margaret"))),
    )

    expect anonymous().send(Server.lookup.find(seen("K?-WW"))).matches.size == 1
    expect anonymous().send(Server.lookup.find(seen("S?-PP"))).matches.size == 1
  })
}

// A visitor has to be refused every other export, even one that the team shares. Before you list a
// query here, add it to privacy.stet.
fn open_routes() -> Text {
  exports = [
    "lookup/find", "lookup/colors_in_use", "account/me_or_visitor", "account/sign_in", "reset/*",
    "sign_out",
  ]

  exports.map(name => "/_calls/{name}").join(" ")
}

// This is called for each of two users, on one server.
fn set_up_users(name: Str) -> Customer {
  (user, signed_out, first_lead) = (worker(name), worker("old-{name}"), lead())
  expect signed_out.post("/_calls/sign_out", "").status() == 204
  (leaver, leaver_id) = invited("left-{name}", :lead)
  stock_every_color()
  (held, worn, entered) = if name == access_test.names[0] {
    ("KK-WW", "SS-PP", "AA-VV")
  } else {
    ("WW-KK", "PP-SS", "VV-AA")
  }

  user.send(undoing(fitted(user, held)))
  bird_id = fitted(user, worn)
  _ = user.send(
    Server.birds.correct(
      bird_id,
      Edit.of(
        Record {},
        Record { ring: name, banded_on: time.Date.parse("2027-02-01"), place: "{name}'s net" },
      ),
    )
  )
  user.send(Server.reservations.release(reserved(user, entered)))
  first_lead.send(Server.reservations.release(reserved(user, entered)))
  report = Report {
    seen_on: island.date_at(Clock.now()),
    bands: states("sssg"),
    place: "{name}'s hide",
  }

  sighting_ids = [0, 1].map(_ => user.send(Server.sighting_log.record(bird_id, report)))
  user.send(Server.sighting_log.strike(bird_id, sighting_ids[0]))
  user.send(Server.spares.reserve(:red, 9))
  user.send(returning(user, :red, 1))
  _ = user.send(Server.reservations.twin_of(bands("OO-LL")))
  for tally in user.send(Server.stock.tallies()) {
    first_lead.send(Server.stock.recount(Seen.of(tally), tally.in_stock))
  }

  for status in Status.all.reversed() {
    first_lead.send(
      Server.birds.set_status(Seen.of(user.send(Server.birds.get(bird_id)).bird), status)
    )
  }

  _ = first_lead.send(Server.entering.preview([]))
  enter_birds([entered])
  Customer {
    people: [user],
    staff: [copy first_lead],  // They may see every user's data.
    staff_only: [
      "/_calls/people/*", "/_calls/entering/*", "/_calls/stock/add", "/_calls/stock/recount",
      "/_calls/birds/set_status", "/_calls/reservations/call_back",
    ],
    refused: [
      (signed_out, "/_calls/account/me"),
      (anonymous(), "/_calls/* except {open_routes()}"),
    ],
    leavers: [(leaver, first_lead.new_call(Server.people.set_disabled(leaver_id, true)))],
  }
}

// The tests above make up combinations, which would all be refused if there were no bands.
fn stock_every_color() { stock_up(Color.all.map(color => (color, 40))) }
