import calls { Edit }
import test_tabs { css }
import server/scenarios
import ../share/records { Record }
import ./account { lead, worker }
import ./birds { retire, seen_bird }
import ./fitting { fitted }
import ./main { play }
import ./reservations { stock_four_colors }
import ./stock { counting, stock_up }

with scenarios

test "a bird's page says who did what to it, newest first" with test_tabs {
  play(() => {
    stock_four_colors()
    ann = worker("Ann")
    id = fitted(ann, "RY-GB")
    _ = fitted(ann, "GG-RR")
    ann.send(Server.fitting.undo(seen_bird(id)))
    lead().send(Server.fitting.fit(id, Record {}))
    _ = ann.send(Server.birds.correct(id, Edit.of(Record {}, Record { sex: :male })))
    retire(id)

    tab = ann.open_tab("/birds/{id}")
    expect tab.texts(css(".history .what")) == [
      "Retired: found dead",
      "Record corrected",
      "Marked as fitted",
      "Fitting undone",
      "Marked as fitted",
      "Reserved RY-GB",
    ]
    expect tab.texts(css(".history small"))
      == ["Study lead", "Ann", "Study lead", "Ann", "Ann", "Ann"]
  })
}

test "a save that changes nothing isn't in a bird's history" {
  play(() => {
    stock_four_colors()
    ann = worker("Ann")
    id = fitted(ann, "RY-GB")
    lead().send(Server.birds.set_status(seen_bird(id), :active))
    _ = ann.send(Server.birds.correct(id, Edit.of(Record {}, Record {})))
    expect ann.send(Server.history.of_bird(id)).map(told => told.what)
      == ["Marked as fitted", "Reserved RY-GB"]
  })
}

test "the stock's page lists its deliveries and recounts" with test_tabs {
  play(() => {
    stock_up([(:red, 20), (:red, 5)])
    lead().send(counting(:red, 23))
    expect lead().open_tab("/stock").texts(css(".history .what"))
      == ["Recounted red, from 25 to 23", "Added 5 red", "Added 20 red"]
  })
}
