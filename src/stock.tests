import calls { ExportCall }
import test_tabs { css }
import server/scenarios { TestClient, anonymous, kill, start, wait }
import ./account { lead, worker }
import ./helpers { counting, entered, fitted, reserving, sighting_of, stock_of, stock_up, undoing }
import ./main { play }
import ./sighting_log

test "a delivery is added once, even if it's sent again after the server is killed" with scenarios {
  play(() => {
    stock_up([(:red, 5)])
    same_call = lead().with_header("idempotency-key", "delivery")
    same_call.send(Server.stock.add(:red, 20))
    kill()
    start([])
    same_call.send(Server.stock.add(:red, 20))
    expect stock_of(lead(), :red).in_stock == 25
  })
}

test "a count doesn't overwrite a change that was made while the lead was counting" with scenarios {
  play(() => {
    stock_up([(:red, 10)])
    stale = counting(:red, 8)
    stock_up([(:red, 5)])
    expect lead().send(stale) fails e and e.code == "changed_elsewhere"
    fresh = counting(:red, 13)
    stock_up([(:blue, 5)])
    lead().send(fresh)
    expect stock_of(lead(), :red).in_stock == 13
  })
}

test "a count has to be from 0 to 100,000" with scenarios {
  play(() => {
    stock_up([(:red, 100_000)])
    expect lead().send(Server.stock.add(:red, each(0, 1))) fails e and e.kind is :invalid
    expect lead().send(counting(:red, -1)) fails e and e.kind is :invalid
  })
}

test "deliveries can take a color to 100,000, and one that's refused isn't in the history"
    with scenarios {
  play(() => {
    stock_up([(:red, 99_999), (:red, 1)])
    expect stock_up([(:red, 1)]) fails e
      and e.message == "The stock can't have over 100,000 of one color."
    expect stock_up([(:red, 0)]) fails e and e.message == "Enter how many bands to add."
    expect stock_of(lead(), :red).in_stock == 100_000
    expect lead().send(Server.history.of_stock()).size == 2
  })
}

test "a field worker sees the stock but can't change it, and a visitor can't see it"
    with scenarios, test_tabs {
  play(() => {
    stock_up([(:red, 10)])
    ann = worker("Ann")
    tab = ann.open_tab("/stock")
    expect tab.is_visible("Red") and not tab.is_visible("Add bands")
    expect not tab.is_visible("Recount red")
    expect ann.send(Server.stock.add(:red, 1)) fails e and e.kind is :forbidden
    expect ann.send(counting(:red, 1)) fails e and e.kind is :forbidden
    expect anonymous().send(Server.stock.list()) fails e and e.kind is :signed_out
  })
}

test "the lead enters two colors, and recounts one" with scenarios, test_tabs {
  play(() => {
    tab = lead().open_tab("/stock")
    expect tab.is_visible("There are no bands yet.")
    for (color, count) in [("Blue", "40"), ("Red", "25")] {
      tab.click("Add bands")
      tab.type("Color", color)
      tab.type("How many", count)
      tab.click("Add to the stock")
    }

    tab.click("Recount blue")
    tab.type("Bands counted", "38")
    tab.click("Save the count")
    expect tab.texts(css("tbody .color-name")) == ["Red", "Blue"]
    expect tab.texts(css("td.in-stock .figure")) == ["25", "38"]
  })
}

test "the stock shows what's free and what's reserved, in figures and to scale"
    with scenarios, test_tabs {
  play(() => {
    stock_up([(:red, 10), (:blue, 5)])
    ann = worker("Ann")
    ann.send(reserving(["RR-RB", "RB-BB"]))
    tab = ann.open_tab("/stock")
    expect tab.texts(css("td.free .figure")) == ["6", "1"]
    expect tab.texts(css("td.reserved .figure")) == ["4", "4"]
    expect tab.texts(css(".stats dd"))[..3] == ["7", "8", "1 bird"]
    expect tab.attribute(css(".level.color-blue > :first-child"), "style") == "width: 10%;"
    expect tab.attribute(css(".level.color-blue > .set-aside"), "style") == "width: 40%;"
  })
}

test "a lead is shown the first steps until there are bands" with scenarios, test_tabs {
  play(() => {
    expect not worker("Ann").open_tab("/").is_visible("Set up the study")
    expect lead().open_tab("/").is_visible("Set up the study")
    stock_up([(:red, 10)])
    expect not lead().open_tab("/").is_visible("Set up the study")
  })
}

test "a count doesn't undo a fitting that's saved while its form is open"
    with scenarios, test_tabs {
  play(() => {
    stock_up([(:red, 10)])
    (ann, tab) = (worker("Ann"), lead().open_tab("/stock"))
    tab.click("Recount red")
    _ = fitted(ann, "RR-RR")
    wait(5m)
    tab.type("Bands counted", "9")
    tab.click("Save the count")
    expect stock_of(ann, :red).in_stock == 6
    expect tab.has_text(css("dialog"), "That wasn't saved, because this has changed")

    tab.type("Bands counted", "5")
    tab.click("Save the count")
    expect stock_of(ann, :red).in_stock == 5
  })
}

fn stock_one_red() { stock_up([(:red, 1), (:yellow, 5), (:green, 5), (:blue, 5)]) }

test "a color that has run out keeps its row, and its count stops a fitting from being undone"
    with scenarios, test_tabs {
  play(() => {
    stock_one_red()
    ann = worker("Ann")
    id = fitted(ann, "RY-GB")
    tab = lead().open_tab("/stock")
    expect tab.texts(css("tbody .color-name")) == ["Red", "Yellow", "Green", "Blue"]
    expect tab.texts(css("tbody tr:first-child .figure")) == ["0", "0", "0"]

    tab.click("Recount red")
    tab.type("Bands counted", "1")
    tab.click("Save the count")
    expect ann.send(undoing(id)) fails e
      and e.message.contains("The red bands have been recounted since")
    expect stock_of(ann, :red).in_stock == 1
  })
}

test "a count stays open when the last band goes, and a striking then adds nothing to it"
    with scenarios, test_tabs {
  play(() => {
    stock_one_red()
    (bo, bird, tab) = (worker("Bo"), entered("RY-GB"), lead().open_tab("/stock"))
    tab.click("Recount red")
    tab.type("Bands counted", "1")
    mistake = bo.send(sighting_of(bird, 1, "r???"))
    wait(10s)
    expect tab.has_text(css("dialog"), "The stock says 0.") and tab.value("Bands counted") == "1"

    tab.click("Save the count")
    expect tab.has_text(css("dialog"), "That wasn't saved, because this has changed")
    expect stock_of(bo, :red).in_stock == 0
    tab.click("Save the count")
    expect stock_of(bo, :red).in_stock == 1
    bo.send(Server.sighting_log.strike(bird, mistake))
    expect stock_of(bo, :red).in_stock == 1
  })
}

test "a color that's counted as 0 keeps its row through a restart, unless it was never stocked"
    with scenarios, test_tabs {
  play(() => {
    stock_up([(:red, 3)])
    for color in [Color.red, :white] { lead().send(counting(color, 0)) }
    kill()
    start([])
    tab = lead().open_tab("/stock")
    expect tab.texts(css("tbody .color-name")) == ["Red"]
    expect tab.texts(css(".stats dd"))[..3] == ["0", "0", "0 birds"]
  })
}

test "spares aren't offered in a color that has run out" with scenarios, test_tabs {
  play(() => {
    stock_one_red()
    ann = worker("Ann")
    _ = fitted(ann, "RY-GB")
    tab = ann.open_tab("/")
    tab.click("Reserve spares")
    expect tab.texts(css("dialog option")) == ["Yellow", "Green", "Blue"]
  })
}
