// Everything that's reserved, and by whom.
import extra/data_table { DataTable }
import widgets/relative_time { RelativeTime }
import ../../src/reservations { Listed }
import ./band_views { BandRow }
import ./layout { TeamLayout }
import ./settling { SettleButtons }

view TeamScreen() at "/reserved" in TeamLayout {
  live everything = await Server.reservations.list()
  live columns = [
    data_table.column("combination", "Bands", cell_class: "card-top"),
    data_table.column("holder", "Held by", filter: true),
    data_table.column("reserved_at", "Reserved"),
    data_table.actions_column("Settle", width: 310),
  ]
  live table = data_table.table(@everything, listed => listed.id, @columns)

  <title>"In the field"</title>
  <header>
    <hgroup>
      <h1>"In the field"</h1>
      <p>"Everything that's reserved, and hasn't been fitted or returned yet."</p>
    </hgroup>
  </header>
  <DataTable table={@table} label="Reservations" empty="Nobody has anything reserved.">
    view cell(listed, field) {
      match field {
        "combination" => <span class="row">
          <BandRow combination={listed.combination}/>
          if listed.is_called_back { <span class="badge warning">"Called back"</span> }
        </span>
        "reserved_at" => <RelativeTime at={listed.reserved_at} is_past={true}/>
        "actions" => if listed.may_settle { <SettleButtons listed={listed}/> }
        else => <span class="holder">{listed.holder}</span>
      }
    }
  </DataTable>
}
