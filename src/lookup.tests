import test_tabs { BrowserTab, css, open_tab }
import server/scenarios { anonymous }
import ../share/records { Record }
import ../share/glimpses { seen }
import ./account { lead, worker }
import ./birds
import ./fitting
import ./helpers { enter_birds, fitted, proposed, reserving, retire, seen_bird, stock_four_colors }
import ./main { play }
import ./reservations

with scenarios

fn codes_matching(code: Str) -> List<Text> {
  anonymous().send(Server.lookup.find(seen(code))).matches.map(found => found.combination.code())
}

test "among all that four colors can band, any three bands find just the one bird" {
  play(() => {
    stock_four_colors()
    ann = worker("Ann")
    issued = proposed(ann, 24)
    ann.send(Server.reservations.reserve(issued))
    for held in ann.send(Server.reservations.mine())[..10] {
      ann.send(Server.fitting.fit(held.id, Record {}))
    }

    for code in issued.map(combination => combination.code()) {
      for lost in [0, 1, 3, 4] {
        expect codes_matching("{code[..lost]}?{code[lost + 1..]}") == [code]
      }
    }
  })
}

test "look-alikes are both found, a retired bird isn't, and two bands are too few" {
  play(() => {
    stock_four_colors()
    retire(fitted(worker("Ann"), "RY-GG"))
    enter_birds(["RY-GB", "RY-GK"])
    expect codes_matching("RY-G?") == ["RY-GB", "RY-GK"]
    expect codes_matching("RY-??") fails e and e.message == "Give at least three of the four bands."
  })
}

test "a bird that's made active again is found beside the one that was issued in its place" {
  play(() => {
    stock_four_colors()
    ann = worker("Ann")
    first = fitted(ann, "RY-GB")
    retire(first)
    _ = fitted(ann, "RY-GG")
    expect codes_matching("RY-G?") == ["RY-GG"]
    lead().send(Server.birds.set_status(seen_bird(first), :active))
    expect codes_matching("RY-G?") == ["RY-GB", "RY-GG"]
  })
}

test "a visitor picks three bands, and sees the bird but not its place" with test_tabs {
  play(() => {
    stock_four_colors()
    ann = worker("Ann")
    _ = fitted(ann, "RY-GB", Record {
      species: :mangrove,
      sex: :male,
      ring: "JH-9",
      place: "Nest 4",
    })

    ann.send(reserving(["YR-GB"]))

    tab = open_tab("/")
    tab.click("Look up a bird")
    tab.click("Left upper: red")
    tab.click("Right upper: green")
    expect tab.is_visible("Pick 1 more band to see who it is.")
    tab.click("Right lower: blue")
    expect tab.texts(css(".finch .leg-band")) == ["R", "?", "G", "B"]
    expect tab.texts(css(".matches strong")) == ["Mangrove finch"]
    expect tab.texts(css(".matches .details")) == ["Male · Ring JH-9"]
    expect tab.is_visible("If the band that's alone on its leg has slipped")
    expect tab.texts(css(".near-misses .code")) == ["YR-GB"]
    expect tab.texts(css(".near-misses strong")) == ["Reserved"]

    // The same address shows the team more.
    member = ann.open_tab(tab.address())
    expect member.texts(css(".matches .details")) == ["Male · Ring JH-9 · Nest 4"]
    expect member.texts(css(".near-misses strong")) == ["Reserved by Ann"]
    expect member.texts(css(".matches a")) == ["Bird's page"]
    member.click("Bird's page for RY-GB")
    expect member.title() == "RY-GB"
  })
}

test "a typed code that fits nobody offers the birds that are one color away" with test_tabs {
  play(() => {
    enter_birds(["RY-GB", "KK-GW"])
    tab = open_tab("/lookup")
    tab.type("Or type the code", "rygx")
    expect tab.has_text(css(".findings"), "A code has four color letters.")
    tab.type("Or type the code", "rygw")
    expect tab.is_visible("No bird in the study fits RY-GW")
    expect tab.is_visible("If one color was misread")
    expect tab.texts(css(".near-misses .code")) == ["RY-GB"]
  })
}

test "a code with one band on its left leg finds that bird, and not one with two there"
    with test_tabs {
  play(() => {
    enter_birds(["RY-GB", "RG-BK"])
    tab = open_tab("/lookup")
    tab.type("Or type the code", "R-GB")
    expect tab.texts(css(".matches .code")) == ["RY-GB"]
  })
}

// A visitor's screen once they've typed this, in a study of RY-GB and YG-BW.
fn looking_up(code: Str) -> BrowserTab {
  enter_birds(["RY-GB", "YG-BW"])
  tab = open_tab("/lookup")
  tab.type("Or type the code", code)
  tab
}

test "a code with three bands on a leg is refused, even if the other leg has none" with test_tabs {
  play(() => {
    tab = looking_up(each("-YGB", "/YGB", "RYG-", "R-YGB"))
    expect tab.texts(css(".found .code")).is_empty()
    expect tab.has_text(css(".findings"), "A code has four color letters.")
  })
}

test "bands after a leading hyphen are drawn on the right leg" with test_tabs {
  play(() => {
    tab = looking_up("-GB")
    expect tab.texts(css(".finch .leg-band")) == ["?", "?", "G", "B"]
    expect tab.is_visible("Pick 1 more band to see who it is.")
  })
}

test "a question mark, a code's start and a code with spaces around it all find the bird"
    with test_tabs {
  play(() => {
    expect looking_up(each("?YGB", "RYG", " RY-GB ")).texts(css(".matches .code")) == ["RY-GB"]
  })
}

test "a lower band that's typed alone on its leg may have slipped" with test_tabs {
  play(() => {
    tab = looking_up("Y-GB")
    expect tab.texts(css(".matches .code")).is_empty()
    expect tab.is_visible("If the band that's alone on its leg has slipped")
    expect tab.texts(css(".near-misses .code")) == ["RY-GB"]
  })
}
