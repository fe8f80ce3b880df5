import tasks
import test_tabs { BrowserTab, css }
import server/scenarios { becomes_true, wait }
import ../share/colors { Color }
import ../share/combinations { bands }
import ../share/records { Record }
import ./account { lead, worker }
import ./birds
import ./helpers {
  enter_birds, plain_birds, proposed, register, reserved, reserving, stock_four_colors, stock_of,
  stock_up,
}
import ./main { play }
import ./proposals

with scenarios

test "a combination that's in use takes no bands, and nothing like it is proposed or reserved" {
  play(() => {
    stock_up([(:red, 4)])
    ann = worker("Ann")
    expect proposed(ann, 1) == [bands("RR-RR")]
    enter_birds(["RR-RK"])
    expect stock_of(ann, :red).free == 4 and ann.send(Server.proposals.next(1)).is_empty()
    expect ann.send(reserving(["RR-RR"])) fails e and e.message.contains("too much like RR-RK")
  })
}

test "a list is entered whole or not at all, and only by a lead" {
  play(() => {
    ann = worker("Ann")
    expect ann.send(Server.entering.enter(plain_birds(["RY-GB"]))) fails e and e.kind is :forbidden
    expect ann.send(Server.entering.preview([])) fails e and e.kind is :forbidden
    expect enter_birds(["RY-GB", "GG-RR", "RY-GB"]) fails e
      and e.message == "A bird already wears RY-GB."
    expect ann.send(Server.birds.list()).is_empty()
  })
}

test "if a bird is entered as its look-alike is reserved, just one of them is saved" {
  play(() => {
    stock_four_colors()
    (ann, office) = (worker("Ann"), lead())
    simulate(only: [], () => {
      statuses = tasks.map_index(2, i => {
        if i == 0 { return ann.post_call(reserving(["RY-GB"])).status() }
        office.post_call(Server.entering.enter(plain_birds(["RY-GK"]))).status()
      })

      expect statuses.sorted() == [200, 400]
    })
  })
}

test "the lead pastes a list, is shown what's wrong with each line, and then enters it"
    with test_tabs {
  play(() => {
    stock_four_colors()
    _ = reserved(worker("Ann"), "BB-YY")
    tab = lead().open_tab("/birds")
    tab.click("Enter banded birds")
    tab.type("One bird to a line", "RY-GB, JH-1\nRY-G\nRY-GK\nBB-YR\nWW-KK, jh1")
    expect becomes_true(5s, () => tab.is_visible("Correct or remove 3 lines first."))
    expect tab.is_disabled("Enter 4 birds")
    expect tab.texts(css(".verdict")) == [
      "“RY-G” isn't four color letters, such as RY-GB.",
      "It's one band away from RY-GB, so both will be marked.",
      "BB-YR could be mistaken for BB-YY, which Ann has reserved. Release that first, or mark it as fitted.",
      "Ring jh1 is already on RY-GB.",
    ]

    tab.type("One bird to a line", "RY-GB, JH-1\nRY-GK\nWW-KK")
    tab.click("Enter 3 birds")
    expect tab.address() == "/birds" and tab.is_visible("3 active · 2 with a look-alike")
    tab.click("RY-GK")
    expect tab.texts(css(".look-alikes .band")).join("") == "RYGB"
  })
}

// Enters RY-GB over a slow link, changes the list to `typed` meanwhile, and returns what's left.
fn left_after_typing(typed: Str) -> Text {
  tab = lead().open_tab("/birds/enter")
  tab.type("One bird to a line", "RY-GB\n")
  tab.set_network(:late_request(5s))
  tab.click("Enter 1 bird")
  tab.type("One bird to a line", typed)
  wait(30s)
  expect lead().send(Server.birds.list()).map(row => row.combination) == [bands("RY-GB")]
  if tab.address() == "/birds/enter" { tab.value("One bird to a line") } else { "" }
}

test "a bird that's typed while the list is being saved stays on the screen" with test_tabs {
  play(() => { expect left_after_typing("RY-GB\nGG-RR") == "GG-RR" })
}

test "no line is cleared unless it was entered, wherever it's typed" with test_tabs {
  play(() => {
    lines = [each("", "KK-WW"), each("", "RY-GB", "RY-GB, JH-1"), each("", "GG-RR")]
    typed = lines.filter(line => line != "").join("\n") + "\n"
    left = left_after_typing(typed).lines()
    expect lines.all(line => line is "" | "RY-GB" or left.has(line))
  })
}

// The lead's screen, once they've pasted this.
fn pasted(list: Str) -> BrowserTab {
  tab = lead().open_tab("/birds/enter")
  tab.paste("One bird to a line", list)
  wait(5s)
  tab
}

// Whether the preview starts with a problem on line 1 that says this, and nothing can be entered.
fn refuses_first_line(tab: BrowserTab, why: Str) -> Bool {
  tab.texts(css(".preview li:first-child .number")) == ["1"]
    and tab.texts(css(".preview li:first-child .danger")).any(verdict => verdict.contains(why))
    and tab.is_disabled(css(".entering button"))
}

test "a cell that runs over several lines is refused where it starts, whatever it holds"
    with test_tabs {
  play(() => {
    codes = ["RB–YG", "R?-YG", "RB-YX", "RB-YG?", "RB-YG"]
    ditto_marks = codes.map(code => "YR-BG,JH-2,,,,,\"\n{code},JH-3,,,,,\"")
    for list in ditto_marks + ["RY-GB,,,,,,\"Shy\nand small\""] {
      expect refuses_first_line(pasted(list), "several lines")
    }
  })
}

test "without their ditto marks both birds are entered, and the second can't be reserved"
    with test_tabs {
  play(() => {
    stock_four_colors()
    pasted("YR-BG,JH-2,,,,,\nRB-YG,JH-3,,,,,").click("Enter 2 birds")
    expect worker("Ann").send(reserving(["RB-YG"])) fails e
      and e.message == "A bird already wears RB-YG."
  })
}

test "500 birds can be entered at once, but not 501" with test_tabs {
  letters = Color.all.map(color => color.letter)
  codes = List.filled_by(501, n => "R{letters[n / 144]}-{letters[n / 12 % 12]}{letters[n % 12]}")
  too_many = "Enter up to 500 birds at a time."
  play(() => {
    tab = pasted(codes.join("\n"))
    expect tab.is_visible(too_many) and tab.is_disabled(css(".entering button"))
    expect enter_birds(codes.map(code => code[..])) fails e and e.message == too_many
    expect register().is_empty()

    pasted(codes[..500].join("\n")).click("Enter 500 birds")
    expect register().size == 500
  })
}

// A line whose ring, place and remarks have this many characters.
fn line_of_sizes(ring: Size, place: Size, remarks: Size) -> Text {
  "RY-GB,{"1".repeat(ring)},,,,{"p".repeat(place)},{"r".repeat(remarks)}"
}

test "a line's ring, place and remarks can be as long as a form's, and no longer" with test_tabs {
  play(() => {
    expect refuses_first_line(pasted(line_of_sizes(21, 80, 1_000)), "The ring number is too long.")
    expect refuses_first_line(pasted(line_of_sizes(20, 81, 1_000)), "The place is too long.")
    expect refuses_first_line(pasted(line_of_sizes(20, 80, 1_001)), "The remarks are too long.")
    pasted(line_of_sizes(20, 80, 1_000)).click("Enter 1 bird")
    expect register().size == 1
  })
}

test "a cell in quotes may have commas" with test_tabs {
  play(() => {
    pasted(`RY-GB,JH-1,,,,"Rim, north side","Sings, loudly"`).click("Enter 1 bird")
    [row] = lead().send(Server.birds.list()) else panic("there should be one bird")
    expect lead().send(Server.birds.get(row.id)).bird.record
      == Record { ring: "JH-1", place: "Rim, north side", remarks: "Sings, loudly" }
  })
}

const column_order = "Bands, Ring, Species, Sex, Banded on (or Date), Place, Remarks"

test "a list is refused if its heading has other columns, so a place doesn't become a ring"
    with test_tabs {
  separator = each(",", "\t")
  play(() => {
    for heading in ["Bands, Place", "Bands, Species, Ring", "Bands, , Species"] {
      list = "{heading}\nRY-GB, JH-1".replace(",", separator)
      expect refuses_first_line(pasted(list), column_order)
    }
  })
}

test "a heading may name the first few columns, or all of them" with test_tabs {
  heading = each("Bands", "bands , RING,,", "Bands, Ring, Species, Sex, Date, Place, Remarks")
  list = "{heading}\nRY-GB, JH-1".replace(",", each(",", "\t"))
  play(() => {
    pasted(list).click("Enter 1 bird")
    expect register() == ["RY-GB JH-1"]
  })
}

test "a second code on a line isn't taken for a ring" with test_tabs {
  play(() => {
    for list in ["RY-GB, GG-WR", "RY-GB, ggwr"] {
      expect refuses_first_line(pasted(list), "reads as a combination")
    }

    pasted("RY-GB, GG-12").click("Enter 1 bird")
    expect register() == ["RY-GB GG-12"]
  })
}
