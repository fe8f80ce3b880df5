import test_tabs { css }
import server/scenarios { TestClient }
import ./account { worker }
import ./helpers { proposed, stock_four_colors, stock_up }
import ./main { play }
import ./reservations

with scenarios

test "proposals can be reserved as they are, until the bands run out" {
  play(() => {
    stock_up([(:red, 9), (:yellow, 6), (:blue, 6)])
    (ann, bo) = (worker("Ann"), worker("Bo"))
    expect ann.send(Server.proposals.room()) == Room { birds: 5, may_be_more: false }
    ann.send(Server.reservations.reserve(proposed(ann, 3)))

    rest = proposed(bo, 24)
    expect rest.size == 2
    bo.send(Server.reservations.reserve(rest))
    expect ann.send(Server.proposals.next(1)).is_empty()
  })
}

test "the room is counted up to a hundred birds" with test_tabs {
  play(() => {
    stock_up([(:red, 99), (:yellow, 99), (:green, 99), (:blue, 99), (:white, 99), (:black, 99)])
    ann = worker("Ann")
    expect ann.send(Server.proposals.room()) == Room { birds: 100, may_be_more: true }
    expect ann.open_tab("/stock").is_visible("100+ birds")
  })
}

test "twins come last, and each is marked with one of its twins" with test_tabs {
  play(() => {
    stock_up([(:red, 100), (:yellow, 100)])
    tab = worker("Ann").open_tab("/")
    expect tab.count(css(".twin")) == 0
    tab.type("How many to propose", "12 birds")
    expect tab.texts(css(".proposals li .code"))
      == ["RR-YY", "RY-RY", "YR-YR", "YY-RR", "RR-RR", "YY-YY", "RY-YR", "YR-RY"]
    expect tab.count(css(".twin")) == 2
    expect tab.texts(css("li:nth-child(n + 7) .twin"))
      == List.filled(2, "A slipped band could confuse it with RY-RY.")

    tab.click("Reserve all 8")
    expect tab.count(css(".kit-cards li")) == 8
  })
}

test "four plentiful colors give forty with no twins, and 64 in all" {
  play(() => {
    stock_four_colors(of_each: 500)
    ann = worker("Ann")
    expect proposed(ann, 3).map(it => it.code()) == ["RY-GB", "RG-YB", "RB-YG"]
    expect ann.send(Server.proposals.room()).birds == 64

    var issued = List<Combination>()
    while ann.send(Server.proposals.next(1)) is [proposal] {
      has_twin = issued.any(other => combinations.are_twins(proposal.combination, other))
      expect has_twin == (issued.size >= 40) and has_twin == (proposal.twin is not none)
      ann.send(Server.reservations.reserve([proposal.combination]))
      issued.push(proposal.combination)
    }

    expect issued.size == 64 and issued[40].code() == "RY-BG"
  })
}
