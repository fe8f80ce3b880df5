// The lead's two ways to change the stock.
import calls
import ../../share/colors { Color }
import ../../src/stock { ColorStock, Tally }
import ./form_dialogs { BandsDialog, FormDialog, FormFooter }
import ./layout { Field }

pub view AddBandsDialog(on.close) {
  <BandsDialog
    title="Add bands"
    colors={Color.all}
    save_label="Add to the stock"
    on.submit={
      await Server.stock.add(form)
      on.close()
    }
    on.close={on.close()}
  />
}

pub view RecountDialog(row: ColorStock, tally: Tally, on.close) {
  // Counting takes a while, so a change matters even if it comes before anything is typed.
  live decision = calls.deciding_on(tally)

  <FormDialog aria-label="Recount" on.close={on.close()}>
    <form
      key={row.color}
      on.submit={
        await Server.stock.recount(@decision.seen, form)
        on.close()
      }
    >
      <h2>"Recount {row.color.name}"</h2>
      <p class="muted">
        "The stock says {row.in_stock}. Count every band that isn't on a bird, including the {row.reserved} reserved, wherever they are."
      </p>
      <Field label="Bands counted" name="counted" inputmode="numeric" required autofocus/>
      <FormFooter save_label="Save the count" on.cancel={on.close()}/>
    </form>
  </FormDialog>
}
