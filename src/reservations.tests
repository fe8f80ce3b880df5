import calls { ExportCall }
import tasks
import test_tabs { css }
import server/scenarios { TestClient, anonymous, becomes_true, wait }
import ../share/combinations { bands }
import ../share/records { Record }
import ../share/glimpses { seen }
import ./account { lead, signed_in, worker }
import ./birds
import ./fitting
import ./helpers {
  counting, first_call_back, levels, proposed, reserved, reserved_codes, reserving,
  stock_four_colors, stock_of, stock_up,
}
import ./lookup
import ./main { play }
import ./recalls
import ./stock { ColorStock }

with scenarios

test "a combination is refused unless it differs from each reserved one in two positions" {
  play(() => {
    stock_four_colors()
    (ann, bo) = (worker("Ann"), worker("Bo"))
    ann.send(reserving(["RY-GB"]))
    expect bo.send(reserving(["RY-GB"])) fails e and e.message == "Ann has reserved RY-GB."
    for code in ["BY-GB", "RB-GB", "RY-BB", "RY-GR"] {
      expect bo.send(reserving([code])) fails e
        and e.message == "{code} is too much like RY-GB, which Ann has reserved."
    }

    bo.send(reserving(["RY-BG"]))
  })
}

test "a batch is reserved whole or not at all" {
  play(() => {
    stock_four_colors()
    ann = worker("Ann")
    expect ann.send(reserving(["RY-GB", "GG-RR", "RY-GG"])) fails e and e.kind is :invalid
    expect ann.send(reserving([])) fails e and e.kind is :invalid
    expect reserved_codes().is_empty()
  })
}

// The claim on `reserve` shares this limit with the code.
test "24 combinations can be reserved at once, but not 25" {
  play(() => {
    stock_up([(:red, 99), (:yellow, 99), (:green, 99), (:blue, 99), (:black, 4)])
    ann = worker("Ann")
    batch = proposed(ann, 24)
    expect ann.send(Server.reservations.reserve(batch + [bands("KK-KK")])) fails e
      and e.message == "Reserve from 1 to 24 combinations at a time."
    ann.send(Server.reservations.reserve(batch))
    expect reserved_codes().size == 24
  })
}

test "a color's last band can be reserved, but no more, and each repeat of it counts" {
  play(() => {
    stock_up([(:red, 3), (:blue, 20)])
    ann = worker("Ann")
    ann.send(reserving(["RR-BB"]))
    expect ann.send(reserving(["BB-RR"])) fails e
      and e.message == "There aren't enough free red bands for BB-RR."
    expect ann.send(reserving(["BB-BK"])) fails e and e.message.contains("black")
    ann.send(reserving(["BB-BR"]))
    expect stock_of(ann, :red) == ColorStock { color: :red, in_stock: 3, reserved: 3, free: 0 }
  })
}

test "the lead can't count fewer bands than are reserved" {
  play(() => {
    stock_four_colors()
    worker("Ann").send(reserving(["RR-RB"]))
    expect lead().send(counting(:red, 2)) fails e
      and e.message == "Reservations need 3 red bands. Release some of them first."
    lead().send(counting(:red, 3))
    expect stock_of(lead(), :red).in_stock == 3
  })
}

test "only its holder or the lead releases a reservation, which frees it and its bands" {
  play(() => {
    stock_up([(:red, 4)])
    (ann, bo) = (worker("Ann"), worker("Bo"))
    id = reserved(ann, "RR-RR")
    release = Server.reservations.release(id)
    expect bo.send(release) fails e
      and e.message == "Only its holder or a lead can fit or release RR-RR."
    expect anonymous().send(release) fails e and e.kind is :signed_out

    each(copy ann, lead()).send(release)
    ann.send(Server.recalls.dismiss(id))
    bo.send(reserving(["RR-RR"]))

    // A screen that's out of date can't release the one that Bo now holds.
    expect lead().send(release) fails e and e.message.contains("already been fitted or released")
    expect reserved_codes() == ["RR-RR"]
  })
}

test "of four workers who ask for look-alikes at once, exactly one gets theirs" {
  play(() => {
    stock_four_colors()
    workers = ["Ann", "Bo", "Cy", "Di"].map(name => worker(name))
    codes = ["RY-GB", "RY-GR", "RY-GY", "RY-GB"]
    simulate(only: [], () => {
      replies = tasks.map_index(4, i => workers[i].post_call(reserving([codes[i]])))
      expect replies.count(reply => reply.status() == 200) == 1 and reserved_codes().size == 1
    })
  })
}

test "of two workers who ask for twins at once, and were told of none, one is stopped" {
  play(() => {
    stock_four_colors()
    workers = ["Ann", "Bo"].map(name => worker(name))
    twins = [bands("RY-GB"), bands("YR-GB")]
    simulate(only: [], () => {
      replies = tasks.map_index(
        2,
        i => workers[i].post_call(Server.reservations.reserve([twins[i]], [twins[i]])),
      )
      expect replies.map(reply => reply.status()).sorted() == [200, 400]
        and reserved_codes().size == 1
    })
  })
}

test "of three workers who race for the last two red bands, exactly two get one" {
  play(() => {
    stock_up([(:red, 2), (:blue, 20)])
    workers = ["Ann", "Bo", "Cy"].map(name => worker(name))
    codes = ["RB-BB", "BR-BB", "BB-RB"]
    simulate(only: [], () => {
      replies = tasks.map_index(3, i => workers[i].post_call(reserving([codes[i]])))
      expect replies.count(reply => reply.status() == 200) == 2 and reserved_codes().size == 2
    })
  })
}

test "a batch is saved once, even if the server crashes or its disk fails" {
  play(() => {
    stock_four_colors()
    same_call = worker("Ann").with_header("idempotency-key", "morning")
    _ = simulate(() => same_call.post_call(reserving(["RY-GB", "GG-RR"])))
    same_call.send(reserving(["RY-GB", "GG-RR"]))
    expect reserved_codes() == ["RY-GB", "GG-RR"]
  })
}

// ## Calling one back

test "what's called back stays reserved in every way, however long it waits" {
  play(() => {
    (_, _, id) = first_call_back()
    wait(each(0h, 1_000h))
    bo = signed_in("Bo")
    expect levels().free == [1, 1, 1, 1]
    expect bo.send(reserving([each("RY-GB", "RY-GG")])) fails e
      and e.message.contains("Ann has reserved")
    expect bo.send(Server.reservations.list()).map(listed => listed.is_called_back) == [true]
    expect anonymous().send(Server.lookup.find(seen("RY-G?"))).matches.map(it => it.id) == [id]
  })
}

test "only a lead calls back, and only what someone else holds" {
  play(() => {
    stock_four_colors()
    (ann, bo) = (worker("Ann"), worker("Bo"))
    (anns, leads) = (reserved(ann, "RY-GB"), reserved(lead(), "GG-RR"))
    for (caller, id) in [(bo, copy anns), (ann, anns), (lead(), leads)] {
      expect caller.send(Server.reservations.call_back(id)) fails e and e.kind is :forbidden
    }
  })
}

test "marking it as fitted ends the request, and the history tells of that request once" {
  play(() => {
    (ann, _, id) = first_call_back()
    lead().send(Server.reservations.call_back(id))
    each(copy ann, lead()).send(Server.fitting.fit(id, Record {}))
    expect ann.send(Server.birds.get(id)).fitted_by == "Ann"
    expect levels().in_stock == [1, 1, 1, 1]
    expect reserved_codes().is_empty() and ann.send(Server.recalls.mine()).is_empty()
    expect ann.send(Server.history.of_bird(id)).map(told => (told.what, told.who))[1..]
      == [("Called back", "Study lead"), ("Reserved RY-GB", "Ann")]
  })
}

test "returning it ends the request, and frees it at once" {
  play(() => {
    (ann, bo, id) = first_call_back()
    ann.send(Server.reservations.release(id))
    expect levels().free == [2, 2, 2, 2] and ann.send(Server.recalls.mine()).is_empty()
    bo.send(reserving(["RY-GB"]))
  })
}

test "if the lead calls it back as its holder fits it, it's a bird and no request is left" {
  play(() => {
    stock_four_colors()
    (ann, office) = (worker("Ann"), lead())
    id = reserved(ann, "RY-GB")
    simulate(only: [], () => {
      statuses = tasks.map_index(2, i => {
        if i == 0 {
          return ann.post_call(Server.fitting.fit(id, Record {})).status()
        }

        office.post_call(Server.reservations.call_back(id)).status()
      })

      expect statuses[0] == 200 and statuses[1] is 200 | 404
      expect reserved_codes().is_empty() and ann.send(Server.birds.list()).size == 1
    })
  })
}

// ## Through the page

test "a worker reserves what's proposed, sees what to pack, and returns one" with test_tabs {
  play(() => {
    stock_four_colors(of_each: 3)
    tab = worker("Ann").open_tab("/")
    expect tab.texts(css(".proposals .code")) == ["RY-GB", "RG-YB", "RB-YG"]
    expect tab.is_visible("The free bands and combinations only stretch to 3.")
    tab.click("Reserve RG-YB")
    expect tab.texts(css(".kit-cards .code")) == ["RG-YB"]
    expect tab.texts(css(".kit-cards .leg-band")) == ["R", "G", "Y", "B"]
    tab.click("Reserve all 2")
    expect tab.has_text(css(".proposals"), "There's nothing to propose.")

    tab.click("Return RG-YB")
    tab.click("Return it")
    expect tab.texts(css(".kit-cards .code")) == ["RY-GB", "RB-YG"]
  })
}

test "the packing list counts each band of my own reservations" with test_tabs {
  play(() => {
    stock_four_colors()
    ann = worker("Ann")
    ann.send(reserving(["RR-RB", "RY-BB"]))
    worker("Bo").send(reserving(["GG-GR"]))
    tab = ann.open_tab("/")
    expect tab.texts(css(".packing .color-name")) == ["Red", "Yellow", "Blue"]
    expect tab.texts(css(".packing strong")) == ["× 4", "× 1", "× 3"]
  })
}

test "of two workers who press on the same proposal, the second is told, and offered another"
    with test_tabs {
  play(() => {
    stock_four_colors()
    (ann, bo) = (worker("Ann").open_tab("/"), worker("Bo").open_tab("/"))
    bo.set_network(:late_request(2s))
    bo.click("Reserve RY-GB")
    ann.click("Reserve RY-GB")
    expect becomes_true(10s, () => bo.is_visible("Ann has reserved RY-GB."))
    expect becomes_true(10s, () => bo.texts(css(".proposals .code")).first() == "RG-YB")
    expect bo.count(css(".kit-cards li")) == 0 and ann.count(css(".kit-cards li")) == 1
  })
}

test "a batch is reserved once, whatever the network does" with test_tabs {
  play(() => {
    stock_four_colors()
    tab = worker("Ann").open_tab("/")
    tab.type("How many to propose", "3 birds")
    tab.set_network(each(:lost_request(1), :lost_reply(1), :repeat(5s)))
    tab.click("Reserve all 3")
    wait(45s)
    expect reserved_codes().size == 3 and tab.count(css(".kit-cards li")) == 3
  })
}

test "everyone sees who holds what, but only the lead can release another's" with test_tabs {
  play(() => {
    stock_four_colors()
    (ann, bo) = (worker("Ann"), worker("Bo"))
    ann.send(reserving(["RY-GB"]))
    bo.send(reserving(["GG-RR"]))
    tab = bo.open_tab("/reserved")
    expect tab.texts(css("td .holder")) == ["Bo", "Ann"]
    expect tab.texts(css("td .band")).join("") == "GGRRRYGB"
    expect tab.is_visible("Return GG-RR") and not tab.is_visible("Release RY-GB now")
    expect not tab.is_visible("Call back RY-GB")

    office = lead().open_tab("/reserved")
    office.click("Release RY-GB now")
    office.click("It isn't on a bird")
    expect becomes_true(10s, () => tab.texts(css("td .holder")) == ["Bo"])
  })
}

test "a lead calls one back, the team sees that, and its holder answers" with test_tabs {
  play(() => {
    stock_four_colors()
    ann = worker("Ann")
    _ = (reserved(lead(), "GG-RR"), reserved(ann, "RY-GB"))
    (office, kit) = (lead().open_tab("/reserved"), ann.open_tab("/"))
    expect office.texts(css(".settle button"))
      == ["Fitted", "Return", "Fitted", "Call back", "Release now"]

    office.click("Call back RY-GB")
    expect office.is_disabled("Call back RY-GB")
    team = worker("Bo").open_tab("/reserved")
    expect team.count(css("td .badge")) == 1
      and team.has_text(css("tr", showing: "Ann"), "Called back")
    expect becomes_true(10s, () => kit.texts(css(".call-back strong")) == ["Don't fit RY-GB."])
    expect kit.count(css(".packing")) == 0 and not kit.is_visible("Print field sheet")

    for button in each(["Return RY-GB", "Return it"], ["Mark RY-GB as fitted", "Save the bird"]) {
      kit.click(button)
    }

    expect kit.count(css(".call-back")) == 0
    expect becomes_true(10s, () => team.count(css("td .badge")) == 0)
  })
}

test "a call back doesn't close the form in which its holder is recording the bird" with test_tabs {
  play(() => {
    stock_four_colors()
    ann = worker("Ann")
    (id, tab) = (reserved(ann, "RY-GB"), ann.open_tab("/"))
    tab.click("Mark RY-GB as fitted")
    tab.type("Metal ring", "JH-1")
    lead().send(Server.reservations.call_back(id))
    expect becomes_true(10s, () => tab.count(css(".call-back")) == 1)
    tab.click("Save the bird")
    expect ann.send(Server.birds.get(id)).bird.record.ring == "JH-1"
  })
}

test "what's called back is left off the field sheet and the bands to pack" with test_tabs {
  play(() => {
    stock_four_colors()
    ann = worker("Ann")
    ann.send(reserving(["GG-RR"]))
    lead().send(Server.reservations.call_back(reserved(ann, "RY-GB")))
    tab = ann.open_tab("/")
    tab.set_printing(true)
    expect tab.texts(css(".packing .color-name")) == ["Red", "Green"]
    expect tab.texts(css(".packing strong")) == ["× 2", "× 2"]
    expect tab.is_visible("GG-RR") and not tab.screen().contains("RY-GB")
  })
}

test "a worker's own choice is held to the same rules" with test_tabs {
  play(() => {
    stock_four_colors()
    worker("Bo").send(reserving(["RY-GB"]))
    tab = worker("Ann").open_tab("/")
    tab.click("Choose your own")
    for (code, refusal) in [("ry-g", "four color letters"), ("ry-gg", "too much like RY-GB")] {
      tab.type("Code", code)
      tab.click("Reserve this one")
      expect tab.has_text(css("details"), refusal)
    }

    tab.type("Code", "bb-gg")
    tab.click("Reserve this one")
    expect tab.texts(css(".kit-cards .code")) == ["BB-GG"] and tab.value("Code") == ""
  })
}

test "a twin that's chosen by hand is named first, and can still be reserved" with test_tabs {
  play(() => {
    stock_four_colors(of_each: 500)
    worker("Ann").send(reserving(["RY-GB"]))
    tab = worker("Bo").open_tab("/")
    tab.click("Choose your own")
    tab.type("Code", "YB-GB")
    tab.click("Reserve this one")
    expect tab.has_text(css("dialog"), "A slipped band could confuse it with RY-GB.")
    tab.click("Cancel")
    expect reserved_codes() == ["RY-GB"] and tab.value("Code") == "YB-GB"

    tab.click("Reserve this one")
    tab.click("Reserve it anyway")
    expect tab.texts(css(".kit-cards .code")) == ["YB-GB"] and tab.value("Code") == ""
  })
}

test "a proposal that gains a twin on its way isn't reserved without a word" with test_tabs {
  play(() => {
    stock_four_colors()
    (ann, tab) = (worker("Ann"), worker("Bo").open_tab("/"))
    tab.set_network(:late_request(2s))
    tab.click(each("Reserve RY-GB", "Reserve all 6"))
    ann.send(reserving(["YB-GB"]))
    warning = "YB-GB has just been taken, and a slipped band could confuse RY-GB with it."
    expect becomes_true(10s, () => tab.screen().contains(warning))
    expect reserved_codes() == ["YB-GB"]
  })
}

test "on paper, the kit has blanks to fill in and no buttons" with test_tabs {
  play(() => {
    stock_four_colors()
    ann = worker("Ann")
    ann.send(reserving(["RY-GB"]))
    tab = ann.open_tab("/")
    expect not tab.is_visible("Ring")
    tab.set_printing(true)
    expect tab.is_visible("Ring") and tab.is_visible("RY-GB")
    expect not tab.is_visible("Return RY-GB") and not tab.is_visible("Proposed next")
  })
}
