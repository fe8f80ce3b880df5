// Recording a sighting, from a bird's page or from a lookup.
import icons { Icon }
import widgets/toasts
import ../../share/colors { Color }
import ../../share/combinations { Combination, Position }
import ../../share/island
import ../../share/sightings { BandState, BandStates, Report }
import ../../src/sighting_log
import ./band_views { Band }
import ./form_dialogs { FormDialog, FormFooter }
import ./layout { Field }

// `start` is how the form's bands begin.
pub view SightingButton(bird_id: Text, combination: Combination, start: BandStates, ...button) {
  var is_recording = false

  <button aria-label="Record a sighting of {combination}" on.click={@is_recording = true} ...>
    <Icon name={icons.binoculars}/>"Record a sighting"
  </button>
  if @is_recording {
    <SightingDialog
      bird_id={bird_id}
      combination={combination}
      start={start}
      on.close={@is_recording = false}
    />
  }
}

view SightingDialog(bird_id: Text, combination: Combination, start: BandStates, on.close) {
  var today = island.date_at(Clock.now())
  var shown = combination  // The colors mustn't move under the choices that have been made.

  fn save(report: Report) {
    _ = await Server.sighting_log.record(bird_id, report, @shown)
    toasts.show("Your sighting of {@shown} has been saved.", kind: :success)
    await on.close()
  }

  <FormDialog class="sighting-form" aria-label="New sighting" on.close={on.close()}>
    // allow(unchecked-edit): it only adds, and its fields start from today and from the lookup
    <form key={bird_id} on.submit={await save(form)}>
      <h2>"A sighting of {@shown}"</h2>
      <Field label="Date" type="date" name="seen_on" value={@today} required/>
      for position in Position.all {
        <BandChoices position={position} color={@shown.at(position)} start={start.at(position)}/>
      }
      <p class="muted">
        "Each replaced band is taken from your spares, or else from the free ones."
      </p>
      <Field label="Place" name="place"/>
      <label>"Remarks" <textarea name="remarks"></textarea></label>
      <p class="muted">"The place and the remarks are optional, and only the team sees them."</p>
      <FormFooter save_label="Save the sighting" on.cancel={on.close()}/>
    </form>
  </FormDialog>
}

view BandChoices(position: Position, color: Color, start: BandState) {
  live band = "{position.label} {color.name}"

  <fieldset class="band-choices">
    <legend><Band color={color}/>" {@band}"</legend>
    for state in BandState.all {
      <label>
        <input
          type="radio"
          name="bands.{position.name}"
          value={state.name}
          checked={state == start}
          aria-label="{@band}: {state.label.lower_ascii()}"
        />
        {state.label}
      </label>
    }
  </fieldset>
}
