import calls { Edit }
import test_tabs { css }
import server/scenarios
import ../share/records { Record }
import ./account { lead, worker }
import ./birds
import ./fitting
import ./helpers {
  counting, entered, fitted, retire, seen_bird, stock_four_colors, stock_up, undoing,
}
import ./main { play }

with scenarios

test "a bird's page says who did what to it, newest first" with test_tabs {
  play(() => {
    stock_four_colors()
    ann = worker("Ann")
    id = fitted(ann, "RY-GB")
    _ = fitted(ann, "GG-RR")
    ann.send(undoing(id))
    lead().send(Server.fitting.fit(id, Record {}))
    _ = ann.send(Server.birds.correct(id, Edit.of(Record {}, Record { sex: :male })))
    retire(id)

    tab = ann.open_tab("/birds/{id}")
    expect tab.texts(css(".history .what")) == [
      "Retired: found dead",
      "Record corrected",
      "Marked as fitted",
      "Fitting undone",
      "Marked as fitted",
      "Reserved RY-GB",
    ]
    expect tab.texts(css(".history small"))
      == ["Study lead", "Ann", "Study lead", "Ann", "Ann", "Ann"]
  })
}

test "a save that changes nothing isn't in a bird's history" {
  play(() => {
    stock_four_colors()
    ann = worker("Ann")
    id = fitted(ann, "RY-GB")
    lead().send(Server.birds.set_status(seen_bird(id), :active))
    _ = ann.send(Server.birds.correct(id, Edit.of(Record {}, Record {})))
    expect ann.send(Server.history.of_bird(id)).map(told => told.what)
      == ["Marked as fitted", "Reserved RY-GB"]
  })
}

test "the stock's page lists its deliveries and recounts" with test_tabs {
  play(() => {
    stock_up([(:red, 20), (:red, 5)])
    lead().send(counting(:red, 23))
    expect lead().open_tab("/stock").texts(css(".history .what"))
      == ["Recounted red, from 25 to 23", "Added 5 red", "Added 20 red"]
  })
}

test "the stock's page lists just its latest 20 deliveries" with test_tabs {
  play(() => {
    for count in 1..=21 { stock_up([(:red, count)]) }
    tab = lead().open_tab("/stock")
    expect tab.texts(css("td.in-stock .figure")) == ["231"]
    expect tab.texts(css(".history .what")) == List.filled_by(20, at => "Added {21 - at} red")
  })
}

test "a bird's page lists just its latest 200 events" with test_tabs {
  set_time_limit(2m)
  play(() => {
    id = entered("RY-GB")
    for _ in 0..100 {
      retire(id)
      lead().send(Server.birds.set_status(seen_bird(id), :active))
    }

    expect lead().open_tab("/birds/{id}").texts(css(".history .what"))
      == List.filled_by(200, at => Text(["Made active again", "Retired: found dead"][at % 2]))
  })
}
