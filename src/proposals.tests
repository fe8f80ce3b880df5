import test_tabs
import server/scenarios
import ./account { worker }
import ./main { play }
import ./stock { stock_up }
import ./reservations

with scenarios

test "proposals can be reserved as they are, until the bands run out" {
  play(() => {
    stock_up([(:red, 9), (:yellow, 6), (:blue, 6)])
    (ann, bo) = (worker("Ann"), worker("Bo"))
    expect ann.send(Server.proposals.room()) == Room { birds: 5, may_be_more: false }
    ann.send(Server.reservations.reserve(ann.send(Server.proposals.next(3))))

    rest = bo.send(Server.proposals.next(24))
    expect rest.size == 2
    bo.send(Server.reservations.reserve(rest))
    expect ann.send(Server.proposals.next(1)).is_empty()
  })
}

test "the room is counted up to a hundred birds" with test_tabs {
  play(() => {
    stock_up([(:red, 99), (:yellow, 99), (:green, 99), (:blue, 99), (:white, 99), (:black, 99)])
    ann = worker("Ann")
    expect ann.send(Server.proposals.room()) == Room { birds: 100, may_be_more: true }
    expect ann.open_tab("/stock").is_visible("100+ birds")
  })
}
