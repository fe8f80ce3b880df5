import calls { ExportCall }
import test_tabs { css }
import server/scenarios
import ./account { lead }
import ./birds
import ./helpers {
  counting, entered, first_bird, reserved, retire, seen_bird, sighting_of, undoing,
}
import ./main { play }
import ./reservations
import ./sighting_log

with scenarios

test "who is asking counts first, then a stale screen, then the record, and last a recount" {
  play(() => {
    (ann, bo, id) = first_bird()
    (stale, sighting) = (undoing(id), bo.send(sighting_of(id, 10, "ssss")))
    lead().send(counting(:red, 4))
    _ = entered("RY-GK")
    retire(id)
    expect each(copy ann, copy bo).send(stale) fails e
      and e.message == "Only a lead can change a bird that's someone else's, or is retired."
    expect lead().send(stale) fails e and e.code == "changed_elsewhere"
    expect lead().send(undoing(id)) fails e and e.message == "This bird has been retired."

    also_stale = undoing(id)
    lead().send(Server.birds.set_status(seen_bird(id), :active))
    expect ann.send(also_stale) fails e and e.kind is :forbidden and e.message.starts_with("Ask a")
    expect lead().send(undoing(id)) fails e and e.message.contains("has a sighting that stands")

    bo.send(Server.sighting_log.strike(id, sighting))
    expect lead().send(undoing(id)) fails e and e.message.contains("red bands have been recounted")
  })
}

test "a bird that was entered has no fitting, whatever else is so of it" with test_tabs {
  play(() => {
    (_, bo, _) = first_bird()
    id = entered("GG-GG")
    _ = bo.send(sighting_of(id, 10, "ssss"))
    if each(false, true) { retire(id) }
    expect lead().send(undoing(id)) fails e and e.message.contains("never reserved here")
    expect each(copy bo, lead()).open_tab("/birds/{id}").count(css(".ask-a-lead, .was-seen")) == 0
  })
}

test "a look-alike stops an ordinary fitting from being undone, unless it's only held back" {
  play(() => {
    (ann, bo, id) = first_bird()
    retire(id)
    lead().send(Server.reservations.release(reserved(bo, "RY-GG")))
    lead().send(Server.birds.set_status(seen_bird(id), :active))
    look_alike = entered("RY-GK")
    expect lead().send(undoing(id)) fails e
      and e.message == "RY-GB is too much like RY-GK, which is on a bird."

    retire(look_alike)
    lead().send(undoing(id))
    expect ann.send(Server.reservations.mine()).size == 1
  })
}

test "a bird's page still offers an undoing that a recount will stop" with test_tabs {
  play(() => {
    (ann, _, id) = first_bird()
    lead().send(counting(:red, 4))
    tab = ann.open_tab("/birds/{id}")
    expect tab.count(css(".ask-a-lead, .was-seen")) == 0
    tab.click("Not fitted after all")
    tab.click("Undo the fitting")
    expect tab.screen().contains("The red bands have been recounted since")
  })
}
