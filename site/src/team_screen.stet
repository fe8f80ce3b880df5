// Everything that's reserved, and by whom.
import extra/data_table { DataTable }
import widgets/relative_time { RelativeTime }
import ../../src/reservations { Listed }
import ../../src/spares { SpareRow }
import ./band_views { BandRow, NamedBand }
import ./layout { TeamLayout }
import ./settling { SettleButtons }
import ./spare_forms { ReturnSparesButton }

view TeamScreen() at "/reserved" in TeamLayout {
  live everything = await Server.reservations.list()
  live all_spares = await Server.spares.list()
  live columns = [
    data_table.column("combination", "Bands", cell_class: "card-top"),
    data_table.column("holder", "Held by", filter: true),
    data_table.column("reserved_at", "Reserved"),
    data_table.actions_column("Settle", width: 310),
  ]
  live table = data_table.table(@everything, listed => listed.id, @columns)

  <title>"In the field"</title>
  <header>
    <hgroup>
      <h1>"In the field"</h1>
      <p>"Everything that's reserved, and hasn't been fitted or returned yet."</p>
    </hgroup>
  </header>
  <DataTable table={@table} label="Reservations" empty="Nobody has anything reserved.">
    view cell(listed, field) {
      match field {
        "combination" => <span class="row">
          <BandRow combination={listed.combination}/>
          if listed.is_called_back { <span class="badge warning">"Called back"</span> }
        </span>
        "reserved_at" => <RelativeTime at={listed.reserved_at} is_past={true}/>
        "actions" => if listed.may_settle { <SettleButtons listed={listed}/> }
        else => <span class="holder">{listed.holder}</span>
      }
    }
  </DataTable>
  if not @all_spares.is_empty() { <SparesTable rows={@all_spares}/> }
}

view SparesTable(rows: List<SpareRow>) {
  live columns = [
    data_table.column("color", "Color", cell_class: "card-top"),
    data_table.column("holder", "Held by"),
    data_table.column("count", "Spares"),
    data_table.actions_column("Return", width: 110),
  ]
  live table = data_table.table(rows, row => row.id, @columns)

  <section class="spares">
    <h2>"Spares"</h2>
    <data_table.Table table={@table} label="Spares">
      view cell(row, field) {
        match field {
          "color" => <NamedBand color={row.color}/>
          "actions" => if row.may_return { <ReturnSparesButton row={row}/> }
          else => <span class="fact">{@table.cell_text(row, field)}</span>
        }
      }
    </data_table.Table>
    <data_table.Footer table={@table}/>
  </section>
}
