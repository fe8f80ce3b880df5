// What stands in the way of issuing a combination, and how that's put to someone.
import ../share/combinations { Combination }
import ./account
import ./state { State }

pub type Use = reserved(holder_id: Text) | worn | held_back(holder_id: Text)

// `other` is within a band of the combination that's `wanted`, and may be the same one.
pub data Obstacle { wanted: Combination, other: Combination, use: Use }

// Looks among the reservations, then the active birds, and last what's held back.
pub fn find(db: State, wanted: Combination, now: Moment) -> Obstacle? {
  claim (result is none) == (db.is_clear(wanted) and db.is_clear_of_held_back(wanted, now))
  claim if result is some(found) { found.is_only_held_back() == db.is_clear(wanted) }

  if db.reservation_like(wanted) is some(held) {
    return Obstacle { wanted, other: held.combination, use: :reserved(held.holder_id) }
  }

  if db.bird_like(wanted) is some(bird) {
    return Obstacle { wanted, other: bird.combination, use: :worn }
  }

  (other, holder_id) = try db.held_back_like(wanted, now)
  Obstacle { wanted, other, use: :held_back(holder_id) }
}

// Whether no reservation or bird is in the way too.
pub fn Obstacle.is_only_held_back(self) -> Bool { @use is :held_back(_) }

// For someone who is reserving, and may want to know whom to ask.
pub fn Obstacle.in_full(self, db: State) -> Text {
  match @use {
    :reserved(holder_id) => {
      holder = account.name_of(db, holder_id)
      if @other == @wanted { return "{holder} has reserved {@wanted}." }
      "{@wanted} is too much like {@other}, which {holder} has reserved."
    }
    :worn => if @other == @wanted { "A bird already wears {@wanted}." } else { @says("on a bird") }
    :held_back(holder_id) => {
      holder = account.name_of(db, holder_id)
      why = "A lead released it, and {holder} hasn't answered yet, so it may be on a bird."
      "{@says("held back")} {why}"
    }
  }
}

// For part of a longer message, about bands that went on in another order.
pub fn Obstacle.in_brief(self) -> Text {
  match @use {
    :reserved(_) => @says("reserved")
    :worn => @says("on a bird")
    :held_back(_) => @says("held back after a lead's release")
  }
}

fn Obstacle.says(self, use: Str) -> Text {
  if @other == @wanted { return "{@wanted} is {use}." }
  "{@wanted} is too much like {@other}, which is {use}."
}
