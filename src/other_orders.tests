// Bands that went on in another order than the one that was reserved.
import calls { ExportCall }
import tasks
import test_tabs { BrowserTab, css }
import server/scenarios { TestClient, anonymous, wait }
import ../share/combinations { bands }
import ../share/glimpses { seen }
import ../share/records { Record }
import ./account { lead, signed_in, worker }
import ./birds
import ./fitting
import ./helpers {
  counting, enter_birds, first_reservation, fitted, levels, register, reserved, reserved_codes,
  reserving, retire, sighting_of, sightings_of, undoing,
}
import ./history
import ./lookup
import ./lost_bands
import ./main { play }
import ./recalls
import ./reservations
import ./sighting_log
import ../share/sightings
import ../share/colors

with scenarios

fn fitting_as(id: Str, code: Str) -> ExportCall<()> {
  Server.fitting.fit(id, Record {}, bands(code))
}

// Whether each of the four colors has this many in stock, and this many of those reserved.
fn each_color_has(in_stock: Int, set_aside: Int) -> Bool {
  shown = levels()
  shown.in_stock == [in_stock; 4] and shown.reserved == [set_aside; 4]
}

fn found_by(code: Str) -> List<Text> {
  anonymous().send(Server.lookup.find(seen(code))).matches.map(found => found.id)
}

fn told(id: Str) -> List<Text> { lead().send(Server.history.of_bird(id)).map(it => it.what) }

test "a bird is saved with the order that it wears, and its history gives both" {
  play(() => {
    (ann, _, id) = first_reservation()
    ann.send(fitting_as(id, "YR-GB"))
    expect reserved_codes().is_empty() and each_color_has(4, 0)
    expect register() == ["YR-GB by Ann"]
    expect ann.send(Server.birds.spreadsheet()).lines()[1]
      == "YR-GB,,Species not recorded,Unknown,,,,Ann,Active,,"
    expect found_by("YR-G?") == [id] and found_by("RY-G?").is_empty()
    expect told(id) == [
      "Marked as fitted in another order: RY-GB was reserved, and YR-GB was fitted",
      "Reserved RY-GB",
    ]
  })
}

test "the order that's worn is taken, and the one that was reserved is free at once" {
  play(() => {
    (ann, bo, id) = first_reservation()
    ann.send(fitting_as(id, "GB-RY"))
    expect bo.send(reserving(["GB-RY"])) fails e and e.message == "A bird already wears GB-RY."
    bo.send(reserving(["RY-GB"]))
  })
}

test "other colors are refused, and the reserved order makes an ordinary fitting" {
  play(() => {
    (ann, _, id) = first_reservation()
    for code in ["RY-GG", "RY-GW"] {
      expect ann.send(fitting_as(id, code)) fails e
        and e.message == "{code} isn't the four bands of RY-GB. Only their order can differ."
    }

    expect reserved_codes() == ["RY-GB"] and each_color_has(5, 1)
    ann.send(fitting_as(id, "RY-GB"))
    expect told(id) == ["Marked as fitted", "Reserved RY-GB"]
  })
}

test "there have to be as many of each color as were reserved" {
  play(() => {
    (_, bo, _) = first_reservation()
    id = reserved(bo, "RR-YY")
    expect bo.send(fitting_as(id, "YR-YY")) fails e and e.kind is :invalid
    bo.send(fitting_as(id, "YR-RY"))
    expect levels().in_stock == [3, 3, 5, 5] and levels().reserved == [1, 1, 1, 1]
  })
}

test "only its holder or a lead saves it in any order, and it stays its holder's bird" {
  play(() => {
    (_, bo, id) = first_reservation()
    for code in ["RY-GB", "YR-GB", "GB-RY"] {
      expect bo.send(fitting_as(id, code)) fails e and e.kind is :forbidden
    }

    lead().send(Server.reservations.call_back(id))
    lead().send(fitting_as(id, "GB-RY"))
    expect register() == ["GB-RY by Ann"]
  })
}

test "undoing gives back the order that was reserved, which is the only way to rearrange a bird" {
  play(() => {
    (ann, _, id) = first_reservation()
    ann.send(fitting_as(id, "RY-BG"))
    expect lead().send(fitting_as(id, "YR-GB")) fails e and e.kind is :not_found

    each(copy ann, lead()).send(undoing(id))
    expect ann.send(Server.reservations.mine()).map(it => it.combination) == [bands("RY-GB")]
    expect each_color_has(5, 1) and found_by("RY-BG").is_empty()

    ann.send(fitting_as(id, "YR-GB"))
    expect register() == ["YR-GB by Ann"]
    expect told(id) == [
      "Marked as fitted in another order: RY-GB was reserved, and YR-GB was fitted",
      "Fitting undone",
      "Marked as fitted in another order: RY-GB was reserved, and RY-BG was fitted",
      "Reserved RY-GB",
    ]
  })
}

test "sightings and replacements go by the order that's worn" {
  play(() => {
    (ann, bo, id) = first_reservation()
    ann.send(fitting_as(id, "GB-RY"))
    _ = bo.send(sighting_of(id, 10, "sssg"))
    expect bo.send(Server.lost_bands.list())
        .map(it => sightings.name_bands(it.combination, it.missing))
      == ["right lower yellow"]

    _ = bo.send(sighting_of(id, 10, "sssr"))
    expect levels().in_stock == [4, 3, 4, 4] and bo.send(Server.lost_bands.list()).is_empty()
    expect bo.send(Server.sighting_log.spreadsheet()).lines()[1].contains("GB-RY")
  })
}

test "a worker's 48 hours, and the counts that stop an undoing, run from the latest fitting" {
  play(() => {
    (ann, _, id) = first_reservation()
    ann.send(fitting_as(id, "RY-GB"))
    wait(47h)
    lead().send(undoing(id))
    lead().send(counting(:red, 5))
    signed_in("Ann").send(fitting_as(id, "YR-GB"))
    wait(47h)
    signed_in("Ann").send(undoing(id))

    signed_in("Ann").send(fitting_as(id, "GB-RY"))
    wait(49h)
    expect signed_in("Ann").send(undoing(id)) fails e and e.message.starts_with("Ask a lead")
    lead().send(counting(:red, 5))
    expect lead().send(undoing(id)) fails e and e.message.contains("have been recounted since")
  })
}

// ## Where another order would look like something else

test "an order that's within a band of a reservation is refused until that's returned" {
  play(() => {
    (ann, bo, id) = first_reservation()
    other = reserved(each(copy ann, copy bo), each("GB-RY", "GB-RR"))
    before = levels()
    expect ann.send(fitting_as(id, "GB-RY")) fails e
      and e.message.contains("is reserved.")
      and e.message.ends_with("keep its reservation and ask a lead.")
    expect reserved_codes().size == 2 and levels() == before and told(id) == ["Reserved RY-GB"]

    lead().send(Server.reservations.release(other))
    for holder in [copy ann, copy bo] { holder.send(Server.recalls.dismiss(other)) }
    ann.send(fitting_as(id, "GB-RY"))
  })
}

test "an order that's within a band of a bird is refused, unless that one is retired" {
  play(() => {
    (ann, bo, id) = first_reservation()
    code = each("GB-RY", "GB-RR")
    if each(true, false) { enter_birds([code]) } else { _ = fitted(bo, code) }
    expect lead().send(fitting_as(id, "GB-RY")) fails e
      and e.kind is :invalid
      and e.message.contains(code)

    retire(ann.send(Server.birds.list())[0].id)
    ann.send(fitting_as(id, "GB-RY"))
  })
}

test "an order that's like one that's held back is refused for thirty days" {
  play(() => {
    (ann, bo, id) = first_reservation()
    lead().send(Server.reservations.release(reserved(bo, each("GB-RY", "GB-RR"))))
    expect ann.send(fitting_as(id, "GB-RY")) fails e and e.message.contains("is held back")
    wait(24h * 30)
    signed_in("Ann").send(fitting_as(id, "GB-RY"))
  })
}

test "a twin is no bar, and nor is having no band to spare" {
  play(() => {
    (ann, bo, id) = first_reservation()
    _ = fitted(bo, "GB-YR")
    for color in [colors.Color.red, :yellow, :green, :blue] { lead().send(counting(color, 1)) }
    ann.send(fitting_as(id, "GB-RY"))
    ann.send(undoing(id))
    expect each_color_has(1, 1)
  })
}

test "it can't be undone while the order that was reserved is taken or held back" {
  play(() => {
    (ann, bo, id) = first_reservation()
    ann.send(fitting_as(id, "GB-RY"))
    other = reserved(bo, each("RY-GB", "RY-GG"))
    expect ann.send(undoing(id)) fails e
      and e.message.starts_with("Undoing this would reserve RY-GB again, but RY-GB is")
      and e.message.ends_with("is reserved.")

    bo.send(Server.fitting.fit(other, Record {}))
    expect lead().send(undoing(id)) fails e and e.message.ends_with("is on a bird.")

    bo.send(undoing(other))
    lead().send(Server.reservations.release(other))
    expect ann.send(undoing(id)) fails e and e.message.contains("is held back")
    expect register() == ["GB-RY by Ann"] and each_color_has(4, 0)

    bo.send(Server.recalls.dismiss(other))
    ann.send(undoing(id))
    expect reserved_codes() == ["RY-GB"]
  })
}

test "if two people go for one order at once, just one of them gets it" {
  play(() => {
    (ann, bo, id) = first_reservation()
    rival = match each(0..3) {
      0 => reserving(["GB-RY"])
      1 => fitting_as(reserved(bo, "YR-BG"), "GB-RY")
      else => {
        ann.send(fitting_as(id, "GB-RY"))
        reserving(["RY-GB"])
      }
    }

    own = if register().is_empty() { fitting_as(id, "GB-RY") } else { undoing(id) }
    simulate(only: [], () => {
      statuses = tasks.map_index(2, i => {
        if i == 0 { ann.post_call(own).status() } else { bo.post_call(rival).status() }
      })

      expect statuses.sorted() == [200, 400]
      expect found_by("GB-R?").size <= 1 and found_by("RY-G?").size <= 1
    })
  })
}

// ## The form

const another_order = "The bands went on in another order"

fn arranging(holder: TestClient) -> BrowserTab {
  tab = holder.open_tab("/")
  tab.click("Mark RY-GB as fitted")
  expect not tab.is_visible("Swap the legs")
  tab.click(another_order)
  tab
}

fn drawn_legs(tab: BrowserTab) -> Text? { tab.attribute(css("dialog .legs"), "aria-label") }

test "Ann swaps two bands, sees the legs drawn that way, and saves the bird" with test_tabs {
  play(() => {
    (ann, _, id) = first_reservation()
    tab = arranging(ann)
    expect drawn_legs(tab) == "Left: red over yellow. Right: green over blue."
    tab.click("Left upper: red")
    expect tab.attribute("Left upper: red", "aria-pressed") == "true"
    tab.click("Left lower: yellow")
    expect drawn_legs(tab) == "Left: yellow over red. Right: green over blue."
    expect tab.texts(css("dialog .leg-band")) == ["Y", "R", "G", "B"]
    expect tab.is_visible("YR-GB is on a bird") and tab.count(css("[aria-pressed=true]")) == 0

    tab.click("Save the bird")
    expect tab.is_visible("YR-GB has been saved as fitted.") and tab.count(css(".kit-cards")) == 0
    expect register() == ["YR-GB by Ann"]

    tab.visit("/birds/{id}")
    expect tab.texts(css("h1")) == ["YR-GB"]
    expect tab.texts(css(".history .what"))[0]
      == "Marked as fitted in another order: RY-GB was reserved, and YR-GB was fitted"
    tab.click("Not fitted after all")
    expect tab.has_text(css("dialog"), "It goes back to being reserved as RY-GB, and")
    tab.click("Undo the fitting")
    expect tab.is_visible("Return RY-GB")
  })
}

test "the form makes an ordinary fitting if the order is left alone, or the box is cleared"
    with test_tabs {
  play(() => {
    (ann, _, id) = first_reservation()
    tab = arranging(ann)
    for target in each<List<Text>>(
      [],
      ["Left upper: red", "Left upper: red"],
      ["Swap the legs", another_order],
    ) {
      tab.click(target)
    }

    expect drawn_legs(tab) == "Left: red over yellow. Right: green over blue."
    tab.click("Save the bird")
    expect told(id) == ["Marked as fitted", "Reserved RY-GB"]
  })
}

test "the lead swaps the legs of a call back from the team's list, once, though a reply is lost"
    with test_tabs {
  play(() => {
    _ = first_reservation()
    tab = lead().open_tab("/reserved")
    tab.click("Call back RY-GB")
    tab.click("Mark RY-GB as fitted")
    tab.click(another_order)
    tab.click("Swap the legs")
    tab.set_network(:lost_reply(1))
    tab.click("Save the bird")
    wait(1m)
    expect tab.is_visible("Nobody has anything reserved.")
    expect register() == ["GB-RY by Ann"] and each_color_has(4, 0)
  })
}

test "the form says why an order is refused, and keeps it and the record" with test_tabs {
  play(() => {
    (ann, bo, _) = first_reservation()
    tab = arranging(ann)
    tab.click("Swap the legs")
    tab.type("Metal ring", "JH-7")
    other = reserved(bo, "GB-RR")
    tab.click("Save the bird")
    expect tab.has_text(css("dialog"), "GB-RY is too much like GB-RR, which is reserved.")

    bo.send(Server.reservations.release(other))
    tab.click("Save the bird")
    expect register() == ["GB-RY JH-7 by Ann"]
  })
}

test "a sighting isn't saved from a form that showed the bird's bands in an earlier order"
    with test_tabs {
  play(() => {
    (ann, bo, id) = first_reservation()
    ann.send(fitting_as(id, "RY-GB"))
    tab = bo.open_tab("/birds/{id}")
    tab.click("Record a sighting of RY-GB")
    tab.click("Right lower blue: replaced")
    tab.set_network(:offline)
    ann.send(undoing(id))
    ann.send(fitting_as(id, "GB-RY"))
    if each(true, false) {
      tab.click("Save the sighting")
      tab.set_network(:ok)
      wait(2m)
    } else {
      tab.set_network(:ok)
      wait(2m)
      tab.click("Save the sighting")
    }

    expect levels().in_stock == [4, 4, 4, 4] and sightings_of(id).is_empty()
    expect tab.has_text(css("dialog"), "This bird has been saved again, as GB-RY.")

    tab.click("Cancel")
    tab.click("Record a sighting of GB-RY")
    tab.click("Left lower blue: replaced")
    tab.click("Save the sighting")
    expect levels().in_stock == [4, 4, 4, 3]
  })
}
