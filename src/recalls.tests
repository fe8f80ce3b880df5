import test_tabs { css }
import server/scenarios { becomes_true, wait }
import ./account { lead, signed_in, worker }
import ./helpers { first_call_back, levels, reserved, reserving, stock_four_colors, stock_up }
import ./main { play }
import ./proposals
import ./reservations

test "a holder is warned of what the lead released, until they dismiss that"
    with scenarios, test_tabs {
  play(() => {
    stock_four_colors()
    (ann, bo) = (worker("Ann"), worker("Bo"))
    ann.send(Server.reservations.release(reserved(ann, "GG-RR")))
    id = reserved(ann, "RY-GB")
    tab = ann.open_tab("/")
    lead().send(Server.reservations.release(id))
    expect becomes_true(10s, () => tab.texts(css(".held-back strong")) == ["Don't fit RY-GB."])
    expect tab.has_text(
      css(".held-back"),
      "until they've entered that bird and recounted its colors",
    )

    bo.send(Server.recalls.dismiss(id))
    expect bo.send(Server.recalls.mine()).is_empty() and ann.send(Server.recalls.mine()).size == 1
    tab.click("Dismiss the warning about RY-GB")
    expect tab.count(css(".held-back")) == 0
  })
}

test "what the lead released isn't proposed until its holder knows, or thirty days have passed"
    with scenarios {
  play(() => {
    stock_up([(:red, 4)])
    ann = worker("Ann")
    id = reserved(ann, "RR-RR")
    lead().send(Server.reservations.release(id))
    wait(719h)
    expect lead().send(Server.proposals.next(1)).is_empty()
    if each(true, false) { signed_in("Ann").send(Server.recalls.dismiss(id)) } else { wait(1h) }
    expect lead().send(Server.proposals.next(1)).size == 1
  })
}

test "nor can it be chosen by hand until then, and nor can a look-alike" with scenarios {
  play(() => {
    (ann, bo, id) = first_call_back()
    lead().send(Server.reservations.release(id))
    expect levels().free == [2, 2, 2, 2]
    expect ann.send(Server.recalls.mine()).map(warning => warning.id) == [id]

    why = "A lead released it, and Ann hasn't answered yet, so it may be on a bird."
    expect bo.send(reserving(["RY-GB"])) fails e and e.message == "RY-GB is held back. {why}"
    wait(719h)
    expect signed_in("Bo").send(reserving(["RY-GG"])) fails e
      and e.message == "RY-GG is too much like RY-GB, which is held back. {why}"

    if each(true, false) { signed_in("Ann").send(Server.recalls.dismiss(id)) } else { wait(1h) }
    signed_in("Bo").send(reserving([each("RY-GB", "RY-GG")]))
  })
}
