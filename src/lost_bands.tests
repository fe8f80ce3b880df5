import test_tabs { css }
import server/scenarios { anonymous }
import ../share/glimpses { seen }
import ../share/sightings { Condition, Report, june, states }
import ./account { lead, worker }
import ./birds
import ./helpers { entered, first_bird, reserving, retire, sighting_of }
import ./lookup
import ./main { play }
import ./sighting_log
import ./spares

with scenarios

// What a visitor's lookup says of RY-GB. Its page has to agree, whichever bands are looked up.
pub fn shown_condition(bird_id: Str) -> Condition {
  condition = lead().send(Server.birds.get(bird_id)).condition
  for code in ["RY-GB", "RY-G?", "?Y-GB"] {
    [found] = anonymous().send(Server.lookup.find(seen(code))).matches else panic("it's one bird")
    expect found.wearer is :bird(bird) and bird.condition == condition
  }

  condition
}

test "dates decide which bands are missing, in whatever order the sightings are saved" {
  play(() => {
    (ann, bo, bird) = first_bird()
    expect shown_condition(bird) == Condition {}
    var notebook: List<(Int, Str)> = [(5, "???s"), (10, "???g"), (10, "???s"), (20, "????")]
    for at in [each(0..4), each(0..3), each(0..2), 0] {
      (day, letters) = notebook.remove(at)
      _ = bo.send(sighting_of(bird, day, letters))
    }

    lost_blue = Condition { last_seen: june(20), missing: [:right_lower] }
    expect shown_condition(bird) == lost_blue
    expect ann.send(reserving(["RY-GG"])) fails e and e.message.contains("too much like RY-GB")

    fifth = bo.send(sighting_of(bird, 15, "???s"))
    expect shown_condition(bird) == Condition { last_seen: june(20) }
    bo.send(Server.sighting_log.strike(bird, fifth))
    expect shown_condition(bird) == lost_blue
  })
}

test "a band that's gone on the day that it's replaced isn't missing, but is if it's gone the next" {
  play(() => {
    (ann, bo, bird) = first_bird()
    bo.send(Server.spares.reserve(:blue, 2))
    _ = bo.send(sighting_of(bird, 12, "???r"))
    _ = ann.send(sighting_of(bird, 12, "???g"))
    expect shown_condition(bird).missing.is_empty()
    _ = ann.send(sighting_of(bird, 13, "???g"))
    expect shown_condition(bird).missing == [:right_lower]
  })
}

test "a bird whose only sighting is struck out has no date last seen" {
  play(() => {
    (ann, _, bird) = first_bird()
    ann.send(Server.sighting_log.strike(bird, ann.send(sighting_of(bird, 12, "rg?r"))))
    expect shown_condition(bird) == Condition {}
  })
}

// Three birds lose bands. Returns the id of GG-GG, which has lost two.
fn lose_bands() -> Text {
  (_, bo, bird) = first_bird()
  (green, yellow) = (entered("GG-GG"), entered("YY-RR"))
  report = Report {
    seen_on: june(10),
    bands: states("sssg"),
    place: "Crater rim",
    remarks: "=1, or 2",
  }

  _ = bo.send(Server.sighting_log.record(bird, report))
  _ = lead().send(sighting_of(yellow, 20, "g???"))
  _ = bo.send(sighting_of(green, 5, "gg?s"))
  bo.send(Server.sighting_log.strike(bird, bo.send(sighting_of(bird, 25, "gggg"))))
  green
}

fn needy_codes() -> List<Text> {
  lead().send(Server.lost_bands.list()).map(needy => needy.combination.code())
}

test "the active birds that are missing the most need a band first, and then the latest seen" {
  play(() => {
    green = lose_bands()
    _ = lead().send(sighting_of(entered("BB-YY"), 30, "ssss"))
    expect needy_codes() == ["GG-GG", "YY-RR", "RY-GB"]
    retire(green)
    expect needy_codes() == ["YY-RR", "RY-GB"]
  })
}

test "the downloads have each bird's condition, and every sighting that stands, oldest first" {
  play(() => {
    retire(lose_bands())
    expect lead().send(Server.birds.spreadsheet()).lines() == [
      "Bands,Ring,Species,Sex,Banded on,Place,Remarks,Fitted by,Status,Last seen,Missing",
      "RY-GB,,Species not recorded,Unknown,2026-06-01,,,Ann,Active,2026-06-10,right lower blue",
      `GG-GG,,Species not recorded,Unknown,,,,,Found dead,2026-06-05,"left upper green, left lower green"`,
      "YY-RR,,Species not recorded,Unknown,,,,,Active,2026-06-20,left upper yellow",
    ]

    expect lead().send(Server.sighting_log.spreadsheet()).lines() == [
      "Date,Bands,Ring,Status,Left upper,Left lower,Right upper,Right lower,Place,Remarks,Observer",
      "2026-06-05,GG-GG,,Found dead,Gone,Gone,Not read,Seen,,,Bo",
      `"2026-06-10","RY-GB","","Active","Seen","Seen","Seen","Gone","Crater rim","'=1, or 2","Bo"`,
      "2026-06-20,YY-RR,,Active,Gone,Not read,Not read,Not read,,,Study lead",
    ]
  })
}

// ## Through the page

test "the team sees which birds need which bands, on a screen and on the field sheet"
    with test_tabs {
  play(() => {
    tab = worker("Cy").open_tab("/birds")
    tab.click("Needs a band")
    expect tab.is_visible("No bird is known to be missing a band.")
    _ = lose_bands()
    expect anonymous().send(Server.lost_bands.list()) fails e and e.kind is :signed_out
    if each(false, true) {
      tab.visit("/")
      expect tab.is_visible("Print field sheet")
      tab.set_printing(true)
    } else {
      tab.reload()
    }

    expect tab.texts(css(".needy .band")).join("") == "GGGGYYRRRYGB"
    expect tab.texts(css(".needy .band.missing")) == ["G", "G", "Y", "B"]
    expect tab.texts(css(".needy .missing-bands")) == [
      "Missing: left upper green, left lower green",
      "Missing: left upper yellow",
      "Missing: right lower blue",
    ]
    expect tab.is_visible("Last seen Jun 20, 2026")
  })
}

test "the register sorts by the date last seen, and offers the sightings to download"
    with test_tabs {
  play(() => {
    _ = lose_bands()
    tab = lead().open_tab("/birds")
    tab.click(css("th button", text: "Last seen"))
    expect tab.texts(css("tbody td:nth-child(6)"))
      == ["Jun 5, 2026", "Jun 10, 2026", "Jun 20, 2026"]
    expect tab.texts(css("tbody td:nth-child(7)"))
      == ["left upper green, left lower green", "right lower blue", "left upper yellow"]

    tab.click("Download sightings")
    expect tab.downloads()[0].text().lines().size == 4
  })
}
