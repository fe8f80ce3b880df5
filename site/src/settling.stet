// The buttons that end a reservation, or ask for it back. Its colors and holder never change, so
// its id says what the person saw.
import editing { Draft }
import widgets/dialog
import widgets/toasts
import ../../share/combinations { Combination }
import ../../share/island
import ../../share/records { Record }
import ../../src/fitting
import ../../src/reservations { Listed }
import ./arranging { Arranger }
import ./finch { Legs }
import ./form_dialogs { FormDialog, FormFooter }
import ./record_fields { RecordFields }

// Birds tend to come from one net in a row, so each form starts with the last one's place.
var last_place: records.Place = ""

pub view SettleButtons(listed: Listed) {
  var is_fitting = false

  <div class="settle">
    <button
      class="small"
      aria-label="Mark {listed.combination} as fitted"
      on.click={@is_fitting = true}
    >
      "Fitted"
    </button>
    if listed.may_call_back {
      <button
        class="small"
        aria-label="Call back {listed.combination}"
        disabled={listed.is_called_back}
        on.click={await call_back(listed)}
      >
        "Call back"
      </button>
    }
    if listed.is_mine {
      <button
        class="small ghost"
        aria-label="Return {listed.combination}"
        on.click={await give_back(listed)}
      >
        "Return"
      </button>
    } else {
      <button
        class="small ghost"
        aria-label="Release {listed.combination} now"
        on.click={await release_now(listed)}
      >
        "Release now"
      </button>
    }
  </div>
  if @is_fitting {
    <FitDialog listed={listed} on.close={@is_fitting = false}/>
  }
}

view FitDialog(listed: Listed, on.close) {
  var today = island.date_at(Clock.now())
  var draft = Draft<Record>.blank()
    .preset((edit new) => { new.set(Record { banded_on: @today, place: @last_place }) })
  var is_rearranged = false
  var arranged = listed.combination
  live worn = if @is_rearranged { @arranged } else { listed.combination }

  <FormDialog aria-label="Mark as fitted" on.close={on.close()}>
    <form edits={edit @draft} key={listed.id} on.submit={await fit(listed, @worn, form)}>
      <div class="fit-heading">
        <Legs combination={@worn}/>
        <hgroup>
          <h2 aria-live="polite">"{@worn} is on a bird"</h2>
          <p>"Its four bands will be taken from the stock."</p>
        </hgroup>
      </div>
      <label>
        <input type="checkbox" checked={edit @is_rearranged}/>"The bands went on in another order"
      </label>
      if @is_rearranged { <Arranger order={edit @arranged}/> }
      <RecordFields record={edit @draft}/>
      <FormFooter save_label="Save the bird" on.cancel={on.close()}/>
    </form>
  </FormDialog>
}

// The dialog then goes with its reservation.
fn fit(listed: Listed, worn: Combination, record: Record) {
  await Server.fitting.fit(listed.id, record, worn)
  @last_place = record.place
  toasts.show("{worn} has been saved as fitted.", kind: :success)
}

fn call_back(listed: Listed) {
  await Server.reservations.call_back(listed.id)
  toasts.show("{listed.holder} is asked not to fit {listed.combination}.")
}

fn give_back(listed: Listed) {
  detail = "Only do this if it isn't on a bird. Someone else may be given it next."
  if await dialog.confirm("Return {listed.combination}?", detail, accept: "Return it") {
    await Server.reservations.release(listed.id)
    toasts.show("{listed.combination} and its bands are free again.")
  }
}

fn release_now(listed: Listed) {
  Listed { id, combination, holder, .. } = listed
  detail = "Only do this if you know that {holder} hasn't put it on a bird. Otherwise call it back, and wait for the answer."
  if await dialog.confirm("Release {combination} now?", detail, accept: "It isn't on a bird") {
    await Server.reservations.release(id)
    toasts.show(
      "Its bands are free. {combination} is held back until {holder} answers, or for thirty days."
    )
  }
}
