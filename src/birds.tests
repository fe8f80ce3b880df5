import test_tabs { css }
import server/scenarios { anonymous, wait }
import ./account { lead, signed_in, worker }
import ./fitting
import ./helpers {
  counting, entered, fitted, reserved, reserving, retire, seen_bird, stock_four_colors, stock_of,
  stock_up, undoing,
}
import ./main { play }
import ./reservations
import ./stock { ColorStock }

with scenarios

test "only whoever fitted a bird, or the lead, corrects it or undoes the fitting" {
  play(() => {
    stock_four_colors()
    (ann, bo) = (worker("Ann"), worker("Bo"))
    id = fitted(ann, "RR-RB", Record { ring: "JH-1" })
    correct = Server.birds.correct(
      id,
      Edit.of(Record { ring: "JH-1" }, Record { ring: "JH-1", sex: :male }),
    )
    expect bo.send(correct) fails e and e.kind is :forbidden
    expect bo.send(undoing(id)) fails e and e.kind is :forbidden
    expect anonymous().send(Server.birds.get(id)) fails e and e.kind is :signed_out

    editor = each(copy ann, lead())
    expect editor.send(correct).sex == :male
    editor.send(undoing(id))
    expect ann.send(Server.reservations.mine()).size == 1
      and ann.send(Server.birds.list()).is_empty()
    expect stock_of(ann, :red) == ColorStock { color: :red, in_stock: 20, reserved: 3, free: 17 }
  })
}

test "a screen that's out of date can't correct, undo or retire a bird" {
  play(() => {
    stock_four_colors()
    id = fitted(worker("Ann"), "RR-RB")
    stale = seen_bird(id)
    _ = lead().send(Server.birds.correct(id, Edit.of(Record {}, Record { remarks: "Limps" })))
    expect lead().send(Server.birds.correct(id, Edit.of(Record {}, Record { sex: :male }))) fails e
      and e.code == "changed_elsewhere"
    expect lead().send(Server.fitting.undo(stale)) fails e and e.code == "changed_elsewhere"
    expect lead().send(Server.birds.set_status(stale, :dead)) fails e
      and e.code == "changed_elsewhere"
  })
}

test "only the lead retires a bird, which frees its combination but not its bands" {
  play(() => {
    stock_four_colors()
    ann = worker("Ann")
    id = fitted(ann, "RR-RB")
    expect ann.send(Server.birds.set_status(seen_bird(id), :dead)) fails e and e.kind is :forbidden
    retire(id)
    expect stock_of(ann, :red).in_stock == 17
    expect ann.send(undoing(id)) fails e and e.kind is :forbidden
    expect lead().send(undoing(id)) fails e and e.kind is :invalid
    ann.send(reserving(["RR-RB"]))
  })
}

test "a retired bird can't come back while a look-alike is reserved, and is marked once it has" {
  play(() => {
    stock_four_colors()
    ann = worker("Ann")
    first = fitted(ann, "RR-RB")
    retire(first)
    second = reserved(ann, "RR-RG")
    bring_back = Server.birds.set_status(seen_bird(first), :active)
    expect lead().send(bring_back) fails e and e.message.contains("RR-RG, which Ann has reserved")

    ann.send(Server.fitting.fit(second, Record {}))
    _ = fitted(ann, "GG-YY")
    expect ann.send(Server.birds.list()).map(row => row.has_look_alike) == [false, false, false]
    expect ann.send(Server.birds.get(second)).look_alikes.is_empty()
    lead().send(bring_back)
    expect ann.send(Server.birds.get(second)).look_alikes.map(other => other.id) == [first]
    expect ann.send(Server.birds.list()).map(row => row.has_look_alike) == [false, true, true]

    // Undoing would now make a reservation that's too much like a bird.
    expect ann.send(undoing(second)) fails e and e.message.contains("too much like RR-RB")
  })
}

test "bands that were never fitted, and have been counted since, aren't added again" {
  play(() => {
    stock_up([(:red, 4)])
    ann = worker("Ann")
    id = fitted(ann, "RR-RR")
    stock_up([(:red, 1)])
    lead().send(counting(:red, 5))
    expect ann.send(undoing(id)) fails e
      and e.message.starts_with("The red bands have been recounted since")
    expect stock_of(ann, :red).in_stock == 5

    // The way that it suggests frees the combination, and a count from before a fitting is no bar.
    lead().send(Server.birds.set_status(seen_bird(id), :mistaken))
    ann.send(undoing(fitted(ann, "RR-RR")))
    expect stock_of(ann, :red).in_stock == 5
  })
}

test "a worker undoes a fitting for 48 hours, and after that only a lead does" {
  play(() => {
    stock_four_colors()
    ann = worker("Ann")
    (first, second) = (fitted(ann, "RY-GB"), fitted(ann, "GG-RR"))
    _ = ann.send(Server.birds.correct(first, Edit.of(Record {}, Record { ring: "JH-1" })))
    wait(47h)
    signed_in("Ann").send(undoing(first))

    // Her own correction doesn't give her longer.
    _ = signed_in("Ann")
      .send(Server.birds.correct(second, Edit.of(Record {}, Record { sex: :male })))
    wait(2h)
    undo = undoing(second)
    expect signed_in("Ann").send(undo) fails e and e.message.starts_with("Ask a lead")
    lead().send(undo)
    expect lead().send(Server.birds.list()).is_empty()
  })
}

test "a worker can't undo a bird that someone else has changed, but can still correct it" {
  play(() => {
    stock_four_colors()
    ann = worker("Ann")
    id = fitted(ann, "RY-GB")
    wait(1m)
    limps = lead().send(Server.birds.correct(id, Edit.of(Record {}, Record { remarks: "Limps" })))
    expect ann.send(undoing(id)) fails e and e.message.starts_with("Ask a lead")
    _ = ann.send(Server.birds.correct(id, Edit.of(limps, Record { ..limps, sex: :male })))
    expect ann.send(undoing(id)) fails e and e.message.starts_with("Ask a lead")
    expect seen_bird(id).value.record == Record { remarks: "Limps", sex: :male }
  })
}

// ## Through the page

const fortis = Record {
  species: :medium_ground,
  sex: :female,
  ring: "JH-1042",
  banded_on: time.Date.parse("2027-02-20"),
  place: "Crater rim",
  remarks: "Beak 10.2 mm, deep",
}

test "the register lists each bird, newest first, and finds one by its code" with test_tabs {
  play(() => {
    stock_four_colors()
    (ann, bo) = (worker("Ann"), worker("Bo"))
    retire(fitted(bo, "GG-RR"))
    _ = fitted(ann, "RY-GB", fortis)
    tab = bo.open_tab("/birds")
    expect tab.is_visible("1 active · 1 retired")
    expect tab.texts(css("td .band")).join("") == "RYGBGGRR"

    tab.type(css("input[type=search]"), "ry-gb")
    wait(1s)
    expect tab.texts(css("tbody td"))[1..] == [
      "JH-1042",
      "Medium ground finch",
      "Female",
      "Feb 20, 2027",
      "",
      "",
      "Crater rim",
      "Ann",
      "Active",
    ]

    tab.click(css("a.row-link"))
    expect tab.texts(css(".facts dd"))[1..] == [
      "Female", "JH-1042", "Feb 20, 2027", "Ann", "Crater rim", "Beak 10.2 mm, deep",
      "Not recorded",
    ]
    expect tab.texts(css(".finch .leg-band")) == ["R", "Y", "G", "B"]
    expect tab.is_visible("Left: red over yellow. Right: green over blue.")
    expect not tab.is_visible("Edit") and not tab.is_visible("Retire")
  })
}

test "the download has every field of every bird" with test_tabs {
  play(() => {
    stock_four_colors()
    ann = worker("Ann")
    _ = fitted(ann, "RY-GB", fortis)
    retire(fitted(ann, "GG-RR"))
    tab = ann.open_tab("/birds")
    tab.click("Download")
    expect tab.downloads()[0].text().lines()[1..] == [
      `RY-GB,JH-1042,Medium ground finch,Female,2027-02-20,Crater rim,"Beak 10.2 mm, deep",Ann,Active,,`,
      "GG-RR,,Species not recorded,Unknown,,,,Ann,Found dead,,",
    ]
  })
}

test "a worker corrects their bird, and then undoes its fitting" with test_tabs {
  play(() => {
    stock_four_colors()
    ann = worker("Ann")
    tab = ann.open_tab("/birds/{fitted(ann, "RY-GB", fortis)}")
    tab.click("Edit")
    tab.type("Sex", "Male")
    tab.click("Save")
    expect tab.texts(css(".facts dd"))[1..3] == ["Male", "JH-1042"] and not tab.is_visible("Retire")

    tab.click("Not fitted after all")
    tab.click("Undo the fitting")
    expect tab.address() == "/reserved" and tab.is_visible("Return RY-GB")
  })
}

test "a worker who can no longer undo a fitting is told to ask a lead" with test_tabs {
  play(() => {
    stock_four_colors()
    id = fitted(worker("Ann"), "RY-GB")
    wait(47h + 59m)
    tab = signed_in("Ann").open_tab("/birds/{id}")
    expect tab.count(css(".ask-a-lead")) == 0
    expect tab.is_visible("Not fitted after all")

    wait(2m)
    expect tab.has_text(css(".history .ask-a-lead"), "Ask a lead")
    expect tab.texts(css("main > header button")) == ["Record a sighting", "Edit"]
    expect lead().open_tab("/birds/{id}").is_visible("Not fitted after all")
  })
}

test "a bird that was entered has no fitting to undo, and its ring can be like a code"
    with test_tabs {
  play(() => {
    id = entered("RY-GB")
    tab = lead().open_tab("/birds/{id}")
    expect not tab.is_visible("Not fitted after all")
    expect lead().send(undoing(id)) fails e
      and e.message == "This bird's bands were never reserved here."

    tab.click("Edit")
    tab.type("Metal ring", "GG-WR")
    tab.click("Save")
    expect seen_bird(id).value.record.ring == "GG-WR"
  })
}

test "the lead retires a bird, and brings it back" with test_tabs {
  play(() => {
    stock_four_colors()
    tab = lead().open_tab("/birds/{fitted(worker("Ann"), "RY-GB")}")
    tab.click("Retire")
    tab.click("Found dead")
    tab.click("Retire it")
    expect tab.has_text(css(".alert"), "Retired: found dead.")
    tab.click("Make it active again")
    expect tab.count(css(".alert")) == 0 and tab.is_visible("Retire")
  })
}
