// A bird's sightings, on its page.
import locale
import extra/data_table
import widgets/dialog
import ../../share/combinations { Combination, Position }
import ../../share/sightings { BandState, BandStates }
import ../../src/sighting_log { SightingRow }

pub view SightingTable(bird_id: Text, combination: Combination, rows: List<SightingRow>) {
  live columns = [
    data_table.column("seen_on", "Date", cell_class: "card-top"),
    data_table.column("bands", "Bands", cell_class: "wrap", has_data: false),
    data_table.column("observer", "Observer"),
    data_table.column("place", "Place", cell_class: "wrap"),
    data_table.column("remarks", "Remarks", sortable: false, cell_class: "wrap"),
    data_table.actions_column("Strike out", width: 120),
  ]
  live table = data_table.table(rows, row => row.id, @columns)

  if rows.is_empty() {
    <p class="muted">"Nobody has recorded one yet."</p>
    return
  }

  <data_table.Table table={@table} label="Sightings">
    view cell(row, field) {
      match field {
        "seen_on" => <span class="fact">{locale.date(row.seen_on)}</span>
        "bands" => <span class="fact">{summary(combination, row.bands)}</span>
        "actions" => if row.is_struck {
          <span class="badge warning struck">"Struck out"</span>
        } else if row.may_strike {
          <button
            class="small ghost"
            aria-label="Strike out {row.observer}'s sighting of {locale.date(row.seen_on)}"
            on.click={await strike(bird_id, row)}
          >
            "Strike out"
          </button>
        }
        else => if not @table.cell_text(row, field).is_empty() {
          <span class="fact">{@table.cell_text(row, field)}</span>
        }
      }
    }
  </data_table.Table>
  <data_table.Footer table={@table}/>
}

// A line for each thing that was noted, as in "Gone: right lower blue".
fn summary(combination: Combination, bands: BandStates) -> Text {
  lines = BandState.all.filter_map(state => {
    positions = Position.all.filter(position => bands.at(position) == state)
    if positions.size == 4 { return "{state.label}: all four" }
    if positions.is_empty() or state == :not_read { return none }
    "{state.label}: {sightings.name_bands(combination, positions)}"
  })

  lines.join("\n")
}

fn strike(bird_id: Text, row: SightingRow) {
  var detail = "It stays listed, but counts for nothing. This can't be taken back."
  if Position.all.any(position => row.bands.at(position) == :replaced) {
    detail += " What it replaced goes back into the stock as free bands, except for a color that has been recounted since."
  }

  question = "Strike out the sighting of {locale.date(row.seen_on)}?"
  if await dialog.confirm(question, detail, accept: "Strike it out", is_destructive: true) {
    await Server.sighting_log.strike(bird_id, row.id)
  }
}
