import calls { ExportCall }
import tasks
import test_tabs { css }
import server/scenarios { TestClient, anonymous, wait }
import ./account { lead, worker }
import ./helpers {
  counting, proposed, reserving, returning, spares_held, stock_four_colors, stock_of, stock_up,
}
import ./main { play }
import ./proposals
import ./recalls
import ./stock { ColorStock }

with scenarios

test "spares count as reserved bands everywhere" {
  play(() => {
    stock_four_colors(of_each: 4)
    (ann, bo) = (worker("Ann"), worker("Bo"))
    bo.send(Server.spares.reserve(:blue, 4))
    expect stock_of(ann, :blue) == ColorStock { color: :blue, in_stock: 4, reserved: 4, free: 0 }
    expect each(copy ann, copy bo).send(Server.spares.reserve(:blue, 1)) fails e
      and e.message.starts_with("There aren't enough free blue bands.")
    expect proposed(bo, 24).map(it => it.needs(:blue)) == [0, 0, 0]
    expect bo.send(Server.proposals.room()).birds == 3
    expect bo.send(reserving(["BB-RY"])) fails e and e.message.contains("free blue")
    expect lead().send(counting(:blue, 3)) fails e
      and e.message == "Reservations and spares need 4 blue bands. Release some of them first."
  })
}

test "spares are reserved 1 to 24 at a time, and add up" {
  play(() => {
    stock_up([(:red, 99)])
    bo = worker("Bo")
    for (count, status) in [(0, 400), (25, 400), (24, 200), (1, 200)] {
      expect bo.post("/_calls/spares/reserve", `{"color":"red","count":` + "{count}}").status()
        == status
    }

    expect spares_held() == ["Bo 25 red"]
    bo.send(returning(bo, :red, 25))
    expect spares_held().is_empty()
  })
}

test "only their holder or a lead returns spares, some or all, and that leaves no warning" {
  play(() => {
    stock_four_colors()
    (ann, bo) = (worker("Ann"), worker("Bo"))
    bo.send(Server.spares.reserve(:blue, 4))
    ann.send(Server.spares.reserve(:blue, 2))
    expect ann.send(returning(bo, :blue, 1)) fails e and e.kind is :forbidden
    expect anonymous().send(returning(bo, :blue, 1)) fails e and e.kind is :signed_out
    expect bo.send(returning(bo, :blue, each(-1, 0, 5))) fails e and e.kind is :invalid

    returner = each(copy bo, lead())
    returner.send(returning(bo, :blue, 1))
    expect spares_held().sorted() == ["Ann 2 blue", "Bo 3 blue"]
    returner.send(returning(bo, :blue, 3))
    expect spares_held() == ["Ann 2 blue"] and bo.send(Server.recalls.mine()).is_empty()
    expect stock_of(ann, :blue) == ColorStock { color: :blue, in_stock: 20, reserved: 2, free: 18 }
  })
}

test "if their holder and the lead record the same return at once, it's counted once" {
  play(() => {
    stock_four_colors()
    callers = [worker("Bo"), lead()]
    callers[0].send(Server.spares.reserve(:blue, 4))
    call = returning(callers[0], :blue, 1)
    simulate(only: [], () => {
      replies = tasks.map_index(2, i => callers[i].post_call(call))
      expect replies.count(reply => reply.status() == 200) == 1 and spares_held() == ["Bo 3 blue"]
    })
  })
}

test "of two workers who race for the last blue band, as a spare or in a combination, one gets it" {
  play(() => {
    stock_up([(:red, 9), (:blue, 1)])
    workers = [worker("Ann"), worker("Bo")]
    requests = [Server.spares.reserve(:blue, 1), reserving(["RR-RB"])]
    simulate(only: [], () => {
      replies = tasks.map_index(2, i => workers[i].post_call(requests[i]))
      expect replies.map(reply => reply.status()).sorted() == [200, 400]
    })
  })
}

test "the history records spares, which don't crowd out the deliveries" {
  play(() => {
    stock_up([(:blue, 30)])
    bo = worker("Bo")
    for _ in 0..20 { bo.send(Server.spares.reserve(:blue, 1)) }
    lead().send(returning(bo, :blue, 2))
    told = bo.send(Server.history.of_spares()).map(it => (it.what, it.who))
    expect told.size == 20
    expect told[..2]
      == [("Returned 2 blue spares that Bo held", "Study lead"), ("Reserved 1 blue spare", "Bo")]
    expect bo.send(Server.history.of_stock()).map(it => it.what) == ["Added 30 blue"]
  })
}

// ## Through the page

test "a worker reserves spares, has them to pack, and returns some" with test_tabs {
  play(() => {
    stock_four_colors()
    bo = worker("Bo")
    worker("Ann").send(Server.spares.reserve(:red, 1))
    tab = bo.open_tab("/")
    tab.click("Reserve spares")
    tab.type("Color", "Blue")
    for (count, refusal) in [("25", "Reserve 1 to 24 spares"), ("21", "enough free blue bands")] {
      tab.type("How many", count)
      tab.click("Reserve them")
      expect tab.has_text(css("dialog"), refusal)
    }

    tab.type("How many", "3")
    tab.click("Reserve them")
    expect tab.texts(css(".packing .color-name")) == ["Blue"]
    expect tab.texts(css(".packing strong")) == ["× 3"] and tab.is_visible("Print field sheet")

    bo.send(reserving(["GG-GB"]))
    tab.click("Return your blue spares")
    expect tab.value("How many") == "3"
    tab.type("How many", "2")
    tab.click("Return them")
    expect tab.texts(css(".spares strong")) == ["× 1"]
    expect tab.texts(css(".packing strong")) == ["× 3", "× 2"]

    tab.visit("/stock")
    expect tab.texts(css("td.reserved .figure")) == ["1", "0", "3", "2"]
    expect tab.texts(css(".history .what"))[4..]
      == ["Returned 2 blue spares that Bo held", "Reserved 3 blue spares", "Reserved 1 red spare"]
  })
}

test "a return is stopped once if their number has changed, even before its form was opened"
    with test_tabs {
  play(() => {
    stock_four_colors()
    bo = worker("Bo")
    bo.send(Server.spares.reserve(:blue, 3))
    tab = lead().open_tab("/reserved")
    bo.send(returning(bo, :blue, 1))
    wait(10s)
    tab.click("Return Bo's blue spares")
    tab.click("Return them")
    expect tab.has_text(css("dialog"), "this has changed") and spares_held() == ["Bo 2 blue"]
    tab.click("Return them")
    expect spares_held().is_empty()
  })
}

test "the team sees who holds what spares, and the lead returns another's" with test_tabs {
  play(() => {
    stock_four_colors()
    (ann, bo) = (worker("Ann"), worker("Bo"))
    ann.send(Server.spares.reserve(:red, 2))
    bo.send(Server.spares.reserve(:blue, 4))
    tab = bo.open_tab("/reserved")
    expect tab.texts(css(".spares .color-name")) == ["Blue", "Red"]
    expect tab.texts(css(".spares .fact")) == ["Bo", "4", "Ann", "2"]
    expect tab.is_visible("Return your blue spares")
      and not tab.is_visible("Return Ann's red spares")

    office = lead().open_tab("/reserved")
    office.click("Return Ann's red spares")
    office.click("Return them")
    expect spares_held() == ["Bo 4 blue"]
  })
}
