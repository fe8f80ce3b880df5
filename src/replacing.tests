import tasks
import server/scenarios { kill, start }
import ./account { lead }
import ./helpers {
  counting, entered, first_bird, levels, reserving, returning, sighting_of, sightings_of,
  spares_held, stock_of, undoing,
}
import ./main { play }
import ./sighting_log
import ./spares
import ./stock { ColorStock }

with scenarios

fn recount(color: Color, count: Int) { lead().send(counting(color, count)) }

test "a replacement takes its observer's spare, or else a free band, and is struck back as free" {
  play(() => {
    (ann, bo, bird) = first_bird()
    bo.send(Server.spares.reserve(:blue, 2))
    expect stock_of(bo, :blue) == ColorStock { color: :blue, in_stock: 4, reserved: 2, free: 2 }
    id = bo.send(sighting_of(bird, 12, "???r"))
    expect stock_of(bo, :blue) == ColorStock { color: :blue, in_stock: 3, reserved: 1, free: 2 }
    _ = ann.send(sighting_of(bird, 14, "???r"))
    expect stock_of(bo, :blue) == ColorStock { color: :blue, in_stock: 2, reserved: 1, free: 1 }
    bo.send(Server.sighting_log.strike(bird, id))
    expect stock_of(bo, :blue) == ColorStock { color: :blue, in_stock: 3, reserved: 1, free: 2 }
  })
}

test "a replacement never takes someone else's spare, and then saves nothing" {
  play(() => {
    (ann, bo, bird) = first_bird()
    bo.send(Server.spares.reserve(:blue, 4))
    expect each(copy ann, lead()).send(sighting_of(bird, 12, "r??r")) fails e
      and e.message.starts_with("There aren't enough blue bands")
    expect levels().in_stock == [4, 4, 4, 4] and sightings_of(bird).is_empty()

    lead().send(returning(bo, :blue, 1))
    _ = ann.send(sighting_of(bird, 12, "r??r"))
    expect levels().in_stock == [3, 4, 4, 3] and spares_held() == ["Bo 3 blue"]
  })
}

test "a replacement never takes a band that's reserved for a combination, even its observer's" {
  play(() => {
    (ann, _, bird) = first_bird()
    ann.send(reserving(["RR-BB", "BB-RR"]))
    expect ann.send(sighting_of(bird, 12, "rr?r")) fails e
      and e.message.starts_with("There aren't enough red or blue bands")
  })
}

test "a striking puts back its bands once, except for a color that has been recounted since" {
  play(() => {
    (ann, bo, bird) = first_bird()
    recount(:blue, 4)  // This is from before the sighting, so it makes no difference.
    strike = Server.sighting_log.strike(bird, ann.send(sighting_of(bird, 12, "r??r")))
    expect levels().in_stock == [3, 4, 4, 3]
    kill()
    start([])
    recount(:red, 4)
    expect bo.send(strike) fails e and e.kind is :forbidden
    for _ in 0..2 {
      ann.send(strike)
      expect levels().in_stock == [4, 4, 4, 4]
      expect sightings_of(bird).map(it => it.is_struck) == [true]
      expect bo.send(Server.history.of_spares()).map(it => it.what) == [
        "Put back from a struck sighting: blue",
        "Replaced on RY-GB: left upper red, right lower blue",
      ]
      expect bo.send(Server.history.of_bird(bird)).map(it => it.what)[..3] == [
        "Struck out a sighting of 2026-06-12",
        "Replaced on RY-GB: left upper red, right lower blue",
        "Marked as fitted",
      ]
    }
  })
}

test "striking a replacement out and then undoing the fitting leaves the stock as it began" {
  play(() => {
    (ann, _, bird) = first_bird()
    ann.send(Server.sighting_log.strike(bird, ann.send(sighting_of(bird, 12, "rrrr"))))
    ann.send(undoing(bird))
    expect levels().in_stock == [5, 5, 5, 5]
  })
}

test "four bands of one color take a spare and three free ones, if there are that many" {
  play(() => {
    (ann, bo, _) = first_bird()
    replacing = sighting_of(entered("GG-GG"), 12, "rrrr")
    bo.send(Server.spares.reserve(:green, 1))
    ann.send(Server.spares.reserve(:green, 1))
    expect bo.send(replacing) fails e and e.message.contains("enough green")
    expect spares_held().sorted() == ["Ann 1 green", "Bo 1 green"]

    ann.send(returning(ann, :green, 1))
    _ = bo.send(replacing)
    expect levels().in_stock == [4, 4, 0, 4]
    expect spares_held().is_empty()
  })
}

test "if a replacement and a reservation race for the last band, exactly one gets it" {
  play(() => {
    (ann, bo, bird) = first_bird()
    recount(:blue, 1)
    simulate(only: [], () => {
      statuses = tasks.map_index(2, i => {
        if i == 0 { return ann.post_call(sighting_of(bird, 12, "???r")).status() }
        bo.post_call(reserving(["BR-YY"])).status()
      })

      expect statuses.sorted() == [200, 400]
    })
  })
}

test "if its observer and the lead strike a replacement out at once, its band comes back once" {
  play(() => {
    (ann, _, bird) = first_bird()
    callers = [copy ann, lead()]
    strike = Server.sighting_log.strike(bird, ann.send(sighting_of(bird, 12, "???r")))
    simulate(only: [], () => {
      expect tasks.map_index(2, i => callers[i].post_call(strike).status()) == [200, 200]
      expect stock_of(ann, :blue).in_stock == 4
    })
  })
}

test "a replacement is saved once, even if the server crashes or its disk fails" {
  play(() => {
    (ann, _, bird) = first_bird()
    same_call = ann.with_header("idempotency-key", "notebook")
    _ = simulate(() => same_call.post_call(sighting_of(bird, 12, "???r")))
    _ = same_call.send(sighting_of(bird, 12, "???r"))
    expect sightings_of(bird).size == 1 and levels().in_stock == [4, 4, 4, 3]
  })
}
