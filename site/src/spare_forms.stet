// Reserving spares, and returning them.
import calls
import ../../share/colors { Color }
import ../../src/spares { Holding, SpareRow }
import ./band_views { NamedBand }
import ./layout { Field, FormDialog }

// `in_stock` has the colors that can be asked for.
pub view MySpares(rows: List<SpareRow>, in_stock: List<Color>) {
  var is_reserving = false

  <section class="spares">
    <header>
      <h2>"Your spares"</h2>
      <button class="small" disabled={in_stock.is_empty()} on.click={@is_reserving = true}>
        "Reserve spares"
      </button>
    </header>
    if rows.is_empty() {
      <p class="muted">"Take some loose bands, in case you catch a bird that has lost one."</p>
    } else {
      <ul class="list">
        for row in rows {
          <li>
            <div><NamedBand color={row.color}/> " " <strong>"× {row.count}"</strong></div>
            <ReturnSparesButton row={row}/>
          </li>
        }
      </ul>
    }
  </section>
  if @is_reserving {
    <ReserveDialog in_stock={in_stock} on.close={@is_reserving = false}/>
  }
}

view ReserveDialog(in_stock: List<Color>, on.close) {
  <FormDialog aria-label="Spares to reserve" on.close={on.close()}>
    <form
      on.submit={
        await Server.spares.reserve(form)
        on.close()
      }
    >
      <h2>"Spares to reserve"</h2>
      <label>
        "Color"
        <select name="color">
          for color in in_stock { <option value={color.name}>{color.label}</option> }
        </select>
      </label>
      <Field label="How many" name="count" inputmode="numeric" required/>
      <footer>
        <button type="button" on.click={on.close()}>"Cancel"</button>
        <button class="primary">"Reserve them"</button>
      </footer>
    </form>
  </FormDialog>
}

pub view ReturnSparesButton(row: SpareRow) {
  live decision =
    calls.deciding_on(Holding { holder_id: row.holder_id, color: row.color, count: row.count })
  live whose = if row.is_mine { "your" } else { "{row.holder}'s" }
  live title = "Return {@whose} {row.color.name} spares"
  var is_returning = false

  <button class="small ghost" aria-label={@title} on.click={@is_returning = true}>"Return"</button>
  if @is_returning {
    <FormDialog aria-label="Spares to return" on.close={@is_returning = false}>
      <form
        key={row.id}
        on.submit={
          await Server.spares.give_back(@decision.seen, form)
          @is_returning = false
        }
      >
        <h2>{@title}</h2>
        <p class="muted">"Of the {row.count} held, only return those that aren't on a bird."</p>
        <Field label="How many" name="count" inputmode="numeric" value={row.count} required/>
        <footer>
          <button type="button" on.click={@is_returning = false}>"Cancel"</button>
          <button class="primary">"Return them"</button>
        </footer>
      </form>
    </FormDialog>
  }
}
