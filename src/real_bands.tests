// The proofs keep the reservations within the stock's figure. This keeps track of the real red
// bands, and checks that a team that counts them correctly never gets a figure that's too high.
import random
import test_tabs { BrowserTab }
import server/scenarios { TestClient, wait }
import ../share/colors { BandCount, Color }
import ../share/combinations { bands }
import ./account { lead, worker }
import ./helpers { entered, fitted, proposed, sighting_of, stock_of, stock_up, undoing }
import ./main { play }
import ./reservations
import ./sighting_log

// How many red bands a season starts with, and how many come in a delivery.
table Season | red: BandCount | delivery: BandCount {
  ample      | 60             | 5
  scarce     | 1              | 1
}

// How often each step is drawn in each season, as shares of that column.
table Step           | ample: Size | scarce: Size {
  deliver            | 1           | 0
  fit                | 1           | 1
  replace            | 1           | 1
  fit_by_mistake     | 1           | 4
  replace_by_mistake | 1           | 4
  undo               | 1           | 2
  strike             | 1           | 2
  count              | 4           | 6
}

type Camp {
  season: Season,
  ann: TestClient,
  office: BrowserTab,
  old_bird: Text,                    // Its left upper band is red.
  red_bands: Int,                    // Those that aren't on a bird.
  mistakes: List<Text> = [],         // The ids of birds that were marked as fitted, but never were.
  false_sightings: List<Text> = [],  // The ids of those whose replacement never happened.

  // What the lead found, while their form is open, and whether the figure has changed since.
  counted: Int? = none,
  is_count_stale: Bool = false,
}

fn Camp.new(season: Season, red: BandCount) -> Camp {
  stock_up([(:red, red)])
  Camp {
    season,
    ann: worker("Ann"),
    office: lead().open_tab("/stock"),
    old_bird: entered("RK-KK"),
    red_bands: red,
  }
}

const plentiful = [Color.yellow, Color.green, Color.blue, Color.white, Color.pink]

test "the stock never shows more bands than there are, and the lead can count a color that's run out"
    with scenarios, test_tabs {
  set_time_limit(5m)
  (season, seed) = (each(Season.ample, :scarce), u32(each(0..30)))
  play(() => {
    others: List<Color> = if season == :ample { [:green, :blue] } else { plentiful }
    stock_up(others.map(color => (color, 40)))
    var rng = random.new(seed), camp = Camp(season, season.red)
    steps = Step.all.flat_map(
      step => List.filled(if season == :ample { step.ample } else { step.scarce }, step)
    )
    for turn in 0..24 {
      was = camp.shown()
      camp.take_step(steps[rng.below(steps.size)], turn)
      camp.check_after_step(was)
    }
  })
}

fn Camp.check_after_step(edit self, shown_before: Int) {
  wait(10s)
  if @counted is not none and @shown() != shown_before { @is_count_stale = true }
  expect @shown() <= @red_bands
}

fn Camp.shown(self) -> Int { stock_of(@ann, :red).in_stock }

fn Camp.take_step(edit self, step: Step, turn: Int) {
  has_red = stock_of(@ann, :red).free > 0
  match step {
    :deliver => @deliver()
    :fit | :replace if not has_red => @deliver()
    :fit => @red_bands -= @mark_one_fitted(turn).1
    :replace => {
      _ = @mark_one_replaced()
      @red_bands -= 1
    }
    :fit_by_mistake => if has_red { @mistakes.push(@mark_one_fitted(turn).0) }
    :replace_by_mistake => if has_red { @false_sightings.push(@mark_one_replaced()) }
    :undo => if @mistakes.pop() is some(id) {
      is_undone = @ann.post_call(undoing(id)).status() == 200

      // The only red band would otherwise stay reserved.
      if is_undone and @season == :scarce { @ann.send(Server.reservations.release(id)) }
    }
    :strike => if @false_sightings.pop() is some(id) {
      @ann.send(Server.sighting_log.strike(@old_bird, id))
    }
    :count => if @counted is some(count) { @save_count(count) } else { @begin_count() }
  }
}

fn Camp.deliver(edit self) {
  stock_up([(:red, @season.delivery)])
  @red_bands += @season.delivery
}

// Returns the bird's id, and how many of its bands are red.
fn Camp.mark_one_fitted(self, turn: Int) -> (Text, Int) {
  // The proposals would spare a scarce color, so Ann then chooses by hand. Each turn's combination
  // is apart from the others.
  code = match @season {
    :ample => proposed(@ann, 1)[0].code()
    :scarce => "R" + [turn / 5, turn, turn / 5 + turn].map(it => plentiful[it % 5].letter).join("")
  }

  (fitted(@ann, code), bands(code).needs(:red))
}

fn Camp.mark_one_replaced(self) -> Text { @ann.send(sighting_of(@old_bird, 1, "r???")) }

fn Camp.begin_count(edit self) {
  @office.click("Recount red")
  (@counted, @is_count_stale) = (@red_bands, false)
}

// A lead who is stopped gives up on that count.
fn Camp.save_count(edit self, count: Int) {
  @office.type("Bands counted", "{count}")
  @office.click("Save the count")
  if not @is_count_stale {
    expect @shown() == count and not @office.is_visible("Cancel")
  }

  if @office.is_visible("Cancel") { @office.click("Cancel") }
  @counted = none
}

test "a count is stopped if a replacement and a striking have left the figure as it was"
    with scenarios, test_tabs {
  play(() => {
    var camp = Camp(:ample, 10)
    mistake = camp.mark_one_replaced()
    wait(10s)
    camp.begin_count()
    camp.office.set_network(each(:ok, :offline))
    _ = camp.mark_one_replaced()
    wait(10s)
    camp.ann.send(Server.sighting_log.strike(camp.old_bird, mistake))
    camp.office.set_network(:ok)
    wait(2m)
    camp.is_count_stale = true
    camp.save_count(10)
    expect camp.shown() == 9

    camp.begin_count()
    camp.save_count(8)
  })
}
