// Whether a fitting can be undone. A bird's page is told of a `Bar`, and the two checks after that
// are only made when someone tries.
import calls
import ./access
import ./obstacles
import ./state { Bird, State }

pub type Bar = not_theirs | needs_a_lead | never_reserved | retired | sighting_stands

// Returns the first that applies.
pub fn bar_to(user_id: Str, rank: Int, db: State, id: Text, bird: Bird, now: Moment) -> Bar? {
  if not access.may_edit(user_id, rank, bird) { return :not_theirs }
  if not access.may_erase(user_id, rank, db, id, now) { return :needs_a_lead }
  if bird.holder_id is none { return :never_reserved }
  if bird.status != :active { return :retired }
  if db.has_standing_sighting(id) { return :sighting_stands }
  none
}

// Whether it's about who is asking. The others stop a lead too.
pub fn Bar.is_about_user(self) -> Bool { self is :not_theirs | :needs_a_lead }

pub table Bar.why(self) -> Str {
  :not_theirs      => access.why_not_editable
  :needs_a_lead    => "Ask a lead to undo this fitting. It was saved over 48 hours ago, or someone else has worked on its record."
  :never_reserved  => "This bird's bands were never reserved here."
  :retired         => "This bird has been retired."
  :sighting_stands => "This bird has a sighting that stands. Strike that out first, if it's wrong."
}

// Bands that were never fitted were there to be counted, so the stock may have them already.
pub fn check_not_recounted(db: State, id: Text, bird: Bird) {
  for color in db.recounted_since_fitting(id) {
    if bird.combination.needs(color) > 0 {
      fail calls.invalid(
        "The {color.name} bands have been recounted since, so this could count some twice. A lead can retire this bird as entered by mistake."
      )
    }
  }
}

// Its bands need no check, since they're the four that it gives back.
pub fn check_can_reserve_again(db: State, bird: Bird, now: Moment) {
  reserved = bird.reserved_order()
  obstacle = obstacles.find(db, reserved, now) else return

  // The reserved order was freed when another went on, so it's as good as newly issued.
  if bird.reserved_as is not none {
    fail calls.invalid("Undoing this would reserve {reserved} again, but {obstacle.in_brief()}")
  }

  // An ordinary fitting issues nothing new when it's undone, so what's held back is no bar.
  if not obstacle.is_only_held_back() { fail calls.invalid(obstacle.in_full(db)) }
}
