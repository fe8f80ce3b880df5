// The stock of each color.
import icons { Icon }
import extra/data_table
import ../../share/colors { Color }
import ../../src/account
import ../../src/stock { ColorStock }
import ./band_views { NamedBand }
import ./layout { TeamLayout }
import ./stock_forms { AddBandsDialog, RecountDialog }

view StockScreen() at "/stock" in TeamLayout {
  live me = await Server.account.me()
  live rows = await Server.stock.list()
  var is_adding = false
  var recounting: Color? = none

  <title>"Stock"</title>
  <header>
    <hgroup><h1>"Stock"</h1><p>"The bands that aren't on a bird yet."</p></hgroup>
    if @me.is_lead {
      <button class="primary" on.click={@is_adding = true}>
        <Icon name={icons.plus}/>"Add bands"
      </button>
    }
  </header>
  if @rows.is_empty() {
    <p class="empty">"There are no bands yet."</p>
  } else {
    <StockTable rows={@rows} may_recount={@me.is_lead} on.recount={@recounting = value}/>
  }

  if @is_adding { <AddBandsDialog on.close={@is_adding = false}/> }
  if @rows.first_where(row => row.color == @recounting) is some(row) {
    <RecountDialog row={row} on.close={@recounting = none}/>
  }
}

view StockTable(rows: List<ColorStock>, may_recount: Bool, on.recount: Color) {
  live columns = [
    data_table.column("color", "Color", cell_class: "card-top"),
    data_table.column("in_stock", "In stock", cell_class: "in-stock"),
    data_table.actions_column("Recount", width: 110),
  ]
  live table = data_table.table(rows, row => row.color.name, @columns)

  <data_table.Table table={@table} label="Stock">
    view cell(row, field) {
      match field {
        "color" => <NamedBand color={row.color}/>
        "actions" => if may_recount {
          <button
            class="small"
            aria-label="Recount {row.color.name}"
            on.click={on.recount(row.color)}
          >
            "Recount"
          </button>
        }
        else => <span class="figure">{@table.cell_text(row, field)}</span>
      }
    }
  </data_table.Table>
}
