// The buttons that end a reservation. One never changes, so its id says what the person saw.
import editing { Draft }
import widgets/dialog
import widgets/toasts
import ../../share/island
import ../../share/records { Record }
import ../../src/fitting
import ../../src/reservations { Listed }
import ./finch { Legs }
import ./record_fields { RecordFields }

// Birds tend to come from one net in a row, so each form starts with the last one's place.
var last_place: records.Place = ""

pub view SettleButtons(listed: Listed) {
  live verb = if listed.is_mine { "Return" } else { "Release" }
  var is_fitting = false

  <div class="settle">
    <button
      class="small"
      aria-label="Mark {listed.combination} as fitted"
      on.click={@is_fitting = true}
    >
      "Fitted"
    </button>
    <button
      class="small ghost"
      aria-label="{@verb} {listed.combination}"
      on.click={await release(listed, @verb)}
    >
      {@verb}
    </button>
  </div>
  if @is_fitting {
    <FitDialog listed={listed} on.close={@is_fitting = false}/>
  }
}

view FitDialog(listed: Listed, on.close) {
  var today = island.date_at(Clock.now())
  var draft = Draft<Record>.blank()
    .preset((edit new) => { new.set(Record { banded_on: @today, place: @last_place }) })

  <dialog.Dialog aria-label="Mark as fitted" on.close={on.close()}>
    <form edits={edit @draft} key={listed.id} on.submit={await fit(listed, form)}>
      <div class="fit-heading">
        <Legs combination={listed.combination}/>
        <hgroup>
          <h2>"{listed.combination} is on a bird"</h2>
          <p>"Its four bands will be taken from the stock."</p>
        </hgroup>
      </div>
      <RecordFields record={edit @draft}/>
      <footer>
        <button type="button" on.click={on.close()}>"Cancel"</button>
        <button class="primary">"Save the bird"</button>
      </footer>
    </form>
  </dialog.Dialog>
}

// The dialog then goes with its reservation.
fn fit(listed: Listed, record: Record) {
  await Server.fitting.fit(listed.id, record)
  @last_place = record.place
  toasts.show("{listed.combination} has been saved as fitted.", kind: :success)
}

fn release(listed: Listed, verb: Str) {
  detail: Text = if listed.is_mine {
    "Only do this if it isn't on a bird. Someone else may be given it next."
  } else {
    "Make sure that {listed.holder} hasn't put it on a bird. Someone else may be given it next."
  }

  if await dialog.confirm("{verb} {listed.combination}?", detail, accept: "{verb} it") {
    await Server.reservations.release(listed.id)
    toasts.show(
      if listed.is_mine {
        "{listed.combination} and its bands are free again."
      } else {
        "Its bands are free. {listed.combination} is held back until {listed.holder} answers, or for thirty days."
      }
    )
  }
}
