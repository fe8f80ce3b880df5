// The proofs keep the reservations within the stock's figure. This keeps track of the real red
// bands, and checks that a team that counts them correctly never gets a figure that's too high.
import random { Rng }
import test_tabs { BrowserTab }
import server/scenarios { TestClient, wait }
import ../share/colors { Color }
import ../share/records { Record }
import ./account { lead, worker }
import ./fitting
import ./helpers { entered, fitted, proposed, sighting_of, stock_of, stock_up, undoing }
import ./main { play }
import ./reservations
import ./sighting_log

type Camp {
  ann: TestClient,
  office: BrowserTab,
  old_bird: Text,                    // Its left upper band is red.
  red_bands: Int,                    // Those that aren't on a bird.
  mistakes: List<Text> = [],         // The ids of birds that were marked as fitted, but never were.
  false_sightings: List<Text> = [],  // The ids of those whose replacement never happened.

  // What the lead found, while their form is open, and whether the figure has changed since.
  counted: Int? = none,
  is_count_stale: Bool = false,
}

test "the stock never shows more bands than there are" with scenarios, test_tabs {
  set_time_limit(5m)
  seed = u32(each(0..30))
  play(() => {
    var rng = random.new(seed)
    stock_up([(:red, 60), (:green, 40), (:blue, 40)])
    var camp = Camp {
      ann: worker("Ann"),
      office: lead().open_tab("/stock"),
      old_bird: entered("RK-KK"),
      red_bands: 60,
    }

    for _ in 0..24 {
      was = camp.shown()
      camp.take_step(edit rng)
      camp.check_after_step(was)
    }
  })
}

test "nor does it when a color keeps running out, and the lead can always count that color"
    with scenarios, test_tabs {
  set_time_limit(5m)
  seed = u32(each(0..30))
  play(() => {
    var rng = random.new(seed)
    stock_up([(:red, 1)])
    stock_up(plentiful.map(color => (color, 40)))
    var camp = Camp {
      ann: worker("Ann"),
      office: lead().open_tab("/stock"),
      old_bird: entered("RK-KK"),
      red_bands: 1,
    }

    for turn in 0..24 {
      was = camp.shown()
      camp.take_scarce_step(edit rng, turn)
      camp.check_after_step(was)
    }
  })
}

fn Camp.check_after_step(edit self, shown_before: Int) {
  wait(10s)
  if @counted is not none and @shown() != shown_before { @is_count_stale = true }
  expect @shown() <= @red_bands
}

fn Camp.shown(self) -> Int { stock_of(@ann, :red).in_stock }

fn Camp.take_step(edit self, edit rng: Rng) {
  match rng.below(11) {
    0 => @red_bands -= @mark_one_fitted().1
    1 => {
      stock_up([(:red, 5)])
      @red_bands += 5
    }
    2 => @mistakes.push(@mark_one_fitted().0)
    3 => if @mistakes.pop() is some(id) { _ = @ann.post_call(undoing(id)) }
    4 => {
      _ = @mark_one_replaced()
      @red_bands -= 1
    }
    5 => @false_sightings.push(@mark_one_replaced())
    6 => if @false_sightings.pop() is some(id) {
      @ann.send(Server.sighting_log.strike(@old_bird, id))
    }
    else => if @counted is some(count) { @save_count(count) } else { @begin_count() }
  }
}

const plentiful = [Color.yellow, Color.green, Color.blue, Color.white, Color.pink]

// Red only comes one band at a time. The proposals would spare it, so Ann chooses by hand, and each
// turn's combination is apart from the others.
fn Camp.take_scarce_step(edit self, edit rng: Rng, turn: Int) {
  has_red = stock_of(@ann, :red).free > 0
  code = "R" + [turn / 5, turn, turn / 5 + turn].map(it => plentiful[it % 5].letter).join("")
  match rng.below(10) {
    0 => if has_red {
      _ = if rng.below(2) == 0 { fitted(@ann, code) } else { @mark_one_replaced() }
      @red_bands -= 1
    } else {
      stock_up([(:red, 1)])
      @red_bands += 1
    }
    1 | 2 => if has_red { @mistakes.push(fitted(@ann, code)) }
    3 => if @mistakes.pop() is some(id) {
      is_undone = @ann.post_call(undoing(id)).status() == 200
      if is_undone { @ann.send(Server.reservations.release(id)) }
    }
    4 | 5 => if has_red { @false_sightings.push(@mark_one_replaced()) }
    6 => if @false_sightings.pop() is some(id) {
      @ann.send(Server.sighting_log.strike(@old_bird, id))
    }
    else => if @counted is some(count) { @save_count(count) } else { @begin_count() }
  }
}

// Returns the bird's id, and how many of its bands are red.
fn Camp.mark_one_fitted(self) -> (Text, Int) {
  @ann.send(Server.reservations.reserve(proposed(@ann, 1)))
  held = copy (@ann.send(Server.reservations.mine()).last() else panic("it was just made"))
  @ann.send(Server.fitting.fit(held.id, Record {}))
  (held.id, held.combination.needs(:red))
}

fn Camp.mark_one_replaced(self) -> Text { @ann.send(sighting_of(@old_bird, 1, "r???")) }

fn Camp.begin_count(edit self) {
  @office.click("Recount red")
  (@counted, @is_count_stale) = (@red_bands, false)
}

// A lead who is stopped gives up on that count.
fn Camp.save_count(edit self, count: Int) {
  @office.type("Bands counted", "{count}")
  @office.click("Save the count")
  if not @is_count_stale {
    expect @shown() == count and not @office.is_visible("Cancel")
  }

  if @office.is_visible("Cancel") { @office.click("Cancel") }
  @counted = none
}

test "a count is stopped if a replacement and a striking have left the figure as it was"
    with scenarios, test_tabs {
  play(() => {
    stock_up([(:red, 10)])
    var camp = Camp {
      ann: worker("Ann"),
      office: lead().open_tab("/stock"),
      old_bird: entered("RK-KK"),
      red_bands: 10,
    }

    mistake = camp.mark_one_replaced()
    wait(10s)
    camp.begin_count()
    camp.office.set_network(each(:ok, :offline))
    _ = camp.mark_one_replaced()
    wait(10s)
    camp.ann.send(Server.sighting_log.strike(camp.old_bird, mistake))
    camp.office.set_network(:ok)
    wait(2m)
    camp.is_count_stale = true
    camp.save_count(10)
    expect camp.shown() == 9

    camp.begin_count()
    camp.save_count(8)
  })
}
