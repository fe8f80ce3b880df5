import server/scenarios { TestClient, anonymous }
import ./account { lead, worker }
import ./fitting { fitted }
import ./main { play }
import ./reservations { reserved, reserving, stock_four_colors }
import ./stock { ColorStock, stock_of }

with scenarios

pub fn seen_bird(id: Str) -> Seen<ShownBird> { Seen.of(lead().send(Server.birds.get(id)).bird) }

pub fn retire(id: Str) { lead().send(Server.birds.set_status(seen_bird(id), :dead)) }

test "only whoever fitted a bird, or the lead, corrects it or undoes the fitting" {
  play(() => {
    stock_four_colors()
    (ann, bo) = (worker("Ann"), worker("Bo"))
    id = fitted(ann, "RR-RB", Record { ring: "JH-1" })
    correct = Server.birds.correct(
      id,
      Edit.of(Record { ring: "JH-1" }, Record { ring: "JH-1", sex: :male }),
    )
    expect bo.send(correct) fails e and e.kind is :forbidden
    expect bo.send(Server.fitting.undo(seen_bird(id))) fails e and e.kind is :forbidden
    expect anonymous().send(Server.birds.get(id)) fails e and e.kind is :signed_out

    editor = each(copy ann, lead())
    expect editor.send(correct).sex == :male
    editor.send(Server.fitting.undo(seen_bird(id)))
    expect ann.send(Server.reservations.mine()).size == 1
      and ann.send(Server.birds.list()).is_empty()
    expect stock_of(ann, :red) == ColorStock { color: :red, in_stock: 20, reserved: 3, free: 17 }
  })
}

test "a screen that's out of date can't correct, undo or retire a bird" {
  play(() => {
    stock_four_colors()
    id = fitted(worker("Ann"), "RR-RB")
    stale = seen_bird(id)
    _ = lead().send(Server.birds.correct(id, Edit.of(Record {}, Record { remarks: "Limps" })))
    expect lead().send(Server.birds.correct(id, Edit.of(Record {}, Record { sex: :male }))) fails e
      and e.code == "changed_elsewhere"
    expect lead().send(Server.fitting.undo(stale)) fails e and e.code == "changed_elsewhere"
    expect lead().send(Server.birds.set_status(stale, :dead)) fails e
      and e.code == "changed_elsewhere"
  })
}

test "only the lead retires a bird, which frees its combination but not its bands" {
  play(() => {
    stock_four_colors()
    ann = worker("Ann")
    id = fitted(ann, "RR-RB")
    expect ann.send(Server.birds.set_status(seen_bird(id), :dead)) fails e and e.kind is :forbidden
    retire(id)
    expect stock_of(ann, :red).in_stock == 17
    expect ann.send(Server.fitting.undo(seen_bird(id))) fails e and e.kind is :forbidden
    expect lead().send(Server.fitting.undo(seen_bird(id))) fails e and e.kind is :invalid
    ann.send(reserving(["RR-RB"]))
  })
}

test "a retired bird can't come back while a look-alike is reserved, and is marked once it has" {
  play(() => {
    stock_four_colors()
    ann = worker("Ann")
    first = fitted(ann, "RR-RB")
    retire(first)
    second = reserved(ann, "RR-RG")
    bring_back = Server.birds.set_status(seen_bird(first), :active)
    expect lead().send(bring_back) fails e and e.message.contains("RR-RG, which Ann has reserved")

    ann.send(Server.fitting.fit(second, Record {}))
    _ = fitted(ann, "GG-YY")
    expect ann.send(Server.birds.list()).map(row => row.has_look_alike) == [false, false, false]
    lead().send(bring_back)
    expect ann.send(Server.birds.list()).map(row => row.has_look_alike) == [false, true, true]

    // Undoing would now make a reservation that's too much like a bird.
    expect ann.send(Server.fitting.undo(seen_bird(second))) fails e
      and e.message.contains("too much like RR-RB")
  })
}
