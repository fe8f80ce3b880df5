// The stock of each color.
import icons { Icon }
import extra/data_table
import ../../share/colors { Color }
import ../../src/account
import ../../src/history
import ../../src/proposals { Room }
import ../../src/stock { ColorStock }
import ./band_views { NamedBand }
import ./history_list { HistoryList }
import ./layout { TeamLayout }
import ./stock_forms { AddBandsDialog, RecountDialog }

view StockScreen() at "/stock" in TeamLayout {
  live me = await Server.account.me()
  live rows = await Server.stock.list()
  live tallies = await Server.stock.tallies()
  live room = await Server.proposals.room()
  live events = await Server.history.of_stock()
  live spare_events = await Server.history.of_spares()
  var is_adding = false
  var recounting: Color? = none

  <title>"Stock"</title>
  <header>
    <hgroup><h1>"Stock"</h1><p>"The bands that aren't on a bird yet."</p></hgroup>
    if @me.is_lead {
      <button class="primary" on.click={@is_adding = true}>
        <Icon name={icons.plus}/>"Add bands"
      </button>
    }
  </header>
  if @rows.is_empty() {
    <p class="empty">"There are no bands yet."</p>
  } else {
    <Totals rows={@rows} room={@room}/>
    <StockTable rows={@rows} may_recount={@me.is_lead} on.recount={@recounting = value}/>
  }
  <HistoryList title="Latest deliveries and recounts" events={@events}/>
  <HistoryList title="Latest spares and replacements" events={@spare_events}/>

  if @is_adding { <AddBandsDialog on.close={@is_adding = false}/> }
  if @rows.first_where(row => row.color == @recounting) is some(row) {
    <RecountDialog row={row} tally={@tallies[Int(row.color)]} on.close={@recounting = none}/>
  }
}

view Totals(rows: List<ColorStock>, room: Room) {
  <dl class="stats">
    <div><dt>"Free bands"</dt><dd>{rows.sum(row => row.free).with_commas()}</dd></div>
    <div><dt>"Reserved bands"</dt><dd>{rows.sum(row => row.reserved).with_commas()}</dd></div>
    <div>
      <dt>"Enough for"</dt>
      <dd>
        if room.may_be_more {
          "{room.birds}+ birds"
        } else {
          {room.birds.with_noun("bird", "birds")}
        }
      </dd>
      <dd class="muted">"beyond what's reserved"</dd>
    </div>
  </dl>
}

view StockTable(rows: List<ColorStock>, may_recount: Bool, on.recount: Color) {
  live most = rows.map(row => row.in_stock).max() else 0
  live columns = [
    data_table.column("color", "Color", cell_class: "card-top"),
    data_table.column("level", "Level", width: 360, cell_class: "wide-only", has_data: false),
    data_table.column("free", "Free", cell_class: "free"),
    data_table.column("reserved", "Reserved", cell_class: "reserved"),
    data_table.column("in_stock", "In stock", cell_class: "in-stock"),
    data_table.actions_column("Recount", width: 110),
  ]
  live table = data_table.table(rows, row => row.color.name, @columns)

  <data_table.Table table={@table} label="Stock">
    view cell(row, field) {
      match field {
        "color" => <NamedBand color={row.color}/>
        "level" => <Level row={row} most={@most}/>
        "actions" => if may_recount {
          <button
            class="small"
            aria-label="Recount {row.color.name}"
            on.click={on.recount(row.color)}
          >
            "Recount"
          </button>
        }
        else => <span class="figure">{@table.cell_text(row, field)}</span>
      }
    }
  </data_table.Table>
}

// A bar for the free bands, and then a hatched one for those that are reserved. Every color is
// drawn to the same scale, on which `most` is the full width.
view Level(row: ColorStock, most: Int) {
  fn percent(count: Int) -> Int { count * 100 / max(most, 1) }

  <span class="level color-{row.color.name}" aria-hidden="true">
    if row.free > 0 { <span style.width="{max(1, percent(row.free))}%"></span> }
    if row.reserved > 0 {
      <span class="set-aside" style.width="{max(1, percent(row.reserved))}%"></span>
    }
  </span>
}
