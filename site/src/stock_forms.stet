// The lead's two ways to change the stock.
import calls
import ../../share/colors { Color }
import ../../src/stock { ColorStock, Tally }
import ./layout { Field, FormDialog }

pub view AddBandsDialog(on.close) {
  <FormDialog aria-label="Add bands" on.close={on.close()}>
    <form
      on.submit={
        await Server.stock.add(form)
        on.close()
      }
    >
      <h2>"Add bands"</h2>
      <label>
        "Color"
        <select name="color">
          for color in Color.all {
            <option value={color.name}>{color.label}</option>
          }
        </select>
      </label>
      <Field label="How many" name="count" inputmode="numeric" required/>
      <footer>
        <button type="button" on.click={on.close()}>"Cancel"</button>
        <button class="primary">"Add to the stock"</button>
      </footer>
    </form>
  </FormDialog>
}

pub view RecountDialog(row: ColorStock, tally: Tally, on.close) {
  // Counting takes a while, so a change matters even if it comes before anything is typed.
  live decision = calls.deciding_on(tally)

  <FormDialog aria-label="Recount" on.close={on.close()}>
    <form
      key={row.color}
      on.submit={
        await Server.stock.recount(@decision.seen, form)
        on.close()
      }
    >
      <h2>"Recount {row.color.name}"</h2>
      <p class="muted">
        "The stock says {row.in_stock}. Count every band that isn't on a bird, including the {row.reserved} reserved, wherever they are."
      </p>
      <Field label="Bands counted" name="counted" inputmode="numeric" required autofocus/>
      <footer>
        <button type="button" on.click={on.close()}>"Cancel"</button>
        <button class="primary">"Save the count"</button>
      </footer>
    </form>
  </FormDialog>
}
