// What the forms that open over a screen share.
import widgets/dialog
import ../../share/colors { Color }
import ./layout { Field }

// Goes around a form. Escape closes it, but a tap outside doesn't, since that's often a slip.
pub view FormDialog(on.close, children: view(), ...dialog) {
  <dialog.AlertDialog role="dialog" on.close={on.close()} ...>children()</dialog.AlertDialog>
}

// Ends such a form. It goes inside the form, so that Cancel can't be pressed while that's saving.
pub view FormFooter(save_label: Str, on.cancel) {
  <footer>
    <button type="button" on.click={on.cancel()}>"Cancel"</button>
    <button class="primary">{save_label}</button>
  </footer>
}

// Asks for a `color` and a `count`, which the caller's `on.submit` reads from `form`.
pub view BandsDialog(title: Str, colors: List<Color>, save_label: Str, on.close, ...form) {
  <FormDialog aria-label={title} on.close={on.close()}>
    <form ...>
      <h2>{title}</h2>
      <label>
        "Color"
        <select name="color">
          for color in colors { <option value={color.name}>{color.label}</option> }
        </select>
      </label>
      <Field label="How many" name="count" inputmode="numeric" required/>
      <FormFooter save_label={save_label} on.cancel={on.close()}/>
    </form>
  </FormDialog>
}
