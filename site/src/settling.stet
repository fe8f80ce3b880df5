// The buttons that end a reservation. One never changes, so its id says what the person saw.
import widgets/dialog
import widgets/toasts
import ../../src/reservations { Listed }

pub view SettleButtons(listed: Listed) {
  live verb = if listed.is_mine { "Return" } else { "Release" }

  <div class="settle">
    <button
      class="small ghost"
      aria-label="{@verb} {listed.combination}"
      on.click={await release(listed, @verb)}
    >
      {@verb}
    </button>
  </div>
}

fn release(listed: Listed, verb: Str) {
  detail: Text = if listed.is_mine {
    "Only do this if it isn't on a bird. Someone else may be given it next."
  } else {
    "Make sure that {listed.holder} hasn't put it on a bird. Someone else may be given it next."
  }

  if await dialog.confirm("{verb} {listed.combination}?", detail, accept: "{verb} it") {
    await Server.reservations.release(listed.id)
    toasts.show("{listed.combination} and its bands are free again.")
  }
}
