// Reserving spares, and returning them.
import calls { Seen }
import ../../share/colors { Color }
import ../../src/spares { Holding, SpareRow }
import ./band_views { NamedBand }
import ./form_dialogs { BandsDialog, FormDialog, FormFooter }
import ./layout { Field }

// `in_stock` has the colors that can be asked for.
pub view MySpares(rows: List<SpareRow>, in_stock: List<Color>) {
  var is_reserving = false

  <section class="spares">
    <header>
      <h2>"Your spares"</h2>
      <button class="small" disabled={in_stock.is_empty()} on.click={@is_reserving = true}>
        "Reserve spares"
      </button>
    </header>
    if rows.is_empty() {
      <p class="muted">"Take some loose bands, in case you catch a bird that has lost one."</p>
    } else {
      <ul class="list">
        for row in rows {
          <li>
            <div><NamedBand color={row.color}/> " " <strong>"× {row.count}"</strong></div>
            <ReturnSparesButton row={row}/>
          </li>
        }
      </ul>
    }
  </section>
  if @is_reserving {
    // allow(unchecked-edit): it only adds, and the stock just says which colors to offer
    <BandsDialog
      title="Spares to reserve"
      colors={in_stock}
      save_label="Reserve them"
      on.submit={
        await Server.spares.reserve(form)
        @is_reserving = false
      }
      on.close={@is_reserving = false}
    />
  }
}

pub view ReturnSparesButton(row: SpareRow) {
  // This is here and not in the dialog, so that a change from before that opened counts too.
  live decision =
    calls.deciding_on(Holding { holder_id: row.holder_id, color: row.color, count: row.count })
  live whose = if row.is_mine { "your" } else { "{row.holder}'s" }
  live title = "Return {@whose} {row.color.name} spares"
  var is_returning = false

  <button class="small ghost" aria-label={@title} on.click={@is_returning = true}>"Return"</button>
  if @is_returning {
    <ReturnSparesDialog
      row={row}
      title={@title}
      seen={@decision.seen}
      on.close={@is_returning = false}
    />
  }
}

view ReturnSparesDialog(row: SpareRow, title: Str, seen: Seen<Holding>, on.close) {
  <FormDialog aria-label="Spares to return" on.close={on.close()}>
    <form
      key={row.id}
      on.submit={
        await Server.spares.give_back(seen, form)
        on.close()
      }
    >
      <h2>{title}</h2>
      <p class="muted">"Of the {row.count} held, only return those that aren't on a bird."</p>
      <Field label="How many" name="count" inputmode="numeric" value={row.count} required/>
      <FormFooter save_label="Return them" on.cancel={on.close()}/>
    </form>
  </FormDialog>
}
