// Puts four bands in another order. They only trade places, so they stay the same four.
import icons { Icon }
import ../../share/combinations { Combination, Position }
import ./band_views { Band }

pub view Arranger(edit order: Combination) {
  var picked: Position? = none

  fn pick(position: Position) {
    if @picked is some(first) {
      @order = @order.with_swapped(first, position)
      @picked = none
    } else {
      @picked = position
    }
  }

  fn swap_legs() {
    @order = @order.with_swapped(:left_upper, :right_upper).with_swapped(:left_lower, :right_lower)
    @picked = none
  }

  <div class="arranger" role="group" aria-label="The order on the bird">
    <p class="muted">"Tap two bands to swap them. Left and right are the bird's own."</p>
    <div class="positions">
      for position in Position.all {
        <button
          type="button"
          aria-label="{position.label}: {@order.at(position).name}"
          aria-pressed={@picked == position}
          on.click={pick(position)}
        >
          <Band color={@order.at(position)}/>{position.label}
        </button>
      }
    </div>
    <button type="button" on.click={swap_legs()}>
      <Icon name={icons.arrow_left_right}/>"Swap the legs"
    </button>
  </div>
}
