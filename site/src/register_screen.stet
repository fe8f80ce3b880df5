// Every bird that the study has banded.
import browser
import icons { Icon }
import locale
import extra/data_table { DataTable, Query }
import ../../share/records { Status }
import ../../src/account
import ../../src/birds { RegisterRow }
import ../../src/sighting_log
import ./band_views { BandRow }
import ./layout { TeamLayout }

// The search and the order are in the address, so that they're still there after a look at a bird.
view RegisterScreen(
  edit search: Text = "",
  edit filter: Text = "",
  edit sort: Text = "",
  edit page: Int = 1,
  edit page_size: Int = 25,
) at "/birds" in TeamLayout {
  live me = await Server.account.me()
  live rows = await Server.birds.list()
  live query = Query {
    search: @search,
    filter: @filter,
    sort: @sort,
    page: @page,
    page_size: @page_size,
  }

  <title>"Birds"</title>
  <header>
    <hgroup><h1>"Birds"</h1><p>{summary(@rows)}</p></hgroup>
    <a class="button" href="/birds/needs-a-band">"Needs a band"</a>
    <button on.click={await download()}>
      <Icon name={icons.download}/>"Download"
    </button>
    <button on.click={await download_sightings()}>
      <Icon name={icons.download}/>"Download sightings"
    </button>
    if @me.is_lead {
      <a class="button primary" href="/birds/enter">"Enter banded birds"</a>
    }
  </header>
  <Register
    rows={@rows}
    query={@query}
    on.query={(@search, @filter, @sort, @page, @page_size) = value.parts()}
  />
}

fn download() {
  sheet = await Server.birds.spreadsheet()
  Files.download(File([sheet], "birds.csv"))
}

fn download_sightings() {
  sheet = await Server.sighting_log.spreadsheet()
  Files.download(File([sheet], "sightings.csv"))
}

fn summary(rows: [RegisterRow]) -> Text {
  active = rows.count(row => row.status == Status.active.label)
  alike = rows.count(row => row.has_look_alike)
  var parts: List<Text> = ["{active.with_commas()} active"]
  if active < rows.size { parts.push("{rows.size - active} retired") }
  if alike > 0 { parts.push("{alike} with a look-alike") }
  parts.join(" · ")
}

view Register(rows: List<RegisterRow>, query: Query, on.query: Query) {
  live columns = [
    data_table.column("combination", "Bands", cell_class: "card-top"),
    data_table.column("ring", "Ring"),
    data_table.column("species", "Species", filter: true),
    data_table.column("sex", "Sex", filter: true, cell_class: "wide-only"),
    data_table.column("banded_on", "Banded"),
    data_table.column("last_seen", "Last seen"),
    data_table.column("missing", "Missing", cell_class: "wrap"),
    data_table.column("place", "Place", cell_class: "wrap"),
    data_table.column("fitted_by", "Fitted by", cell_class: "wide-only"),
    data_table.column("status", "Status", filter: true, cell_class: "card-top"),
  ]
  live table = data_table.table(rows, row => row.id, @columns, query, on.query: on.query(value))

  <DataTable table={@table} label="Birds" empty="There are no birds yet.">
    view cell(row, field) {
      match field {
        "combination" => <a
          class="row-link"
          href="/birds/{row.id}"
          aria-label={row.combination.code()}
        >
          <BandRow combination={row.combination}/>
        </a>
        "banded_on" => "{row.banded_on.map(day => locale.date(day)) else ""}"
        "last_seen" => "{row.last_seen.map(day => locale.date(day)) else ""}"
        "status" => <StatusCell row={row}/>
        else => "{@table.cell_text(row, field)}"
      }
    }
  </DataTable>
}

view StatusCell(row: RegisterRow) {
  if row.has_look_alike {
    <span class="badge warning">"Has a look-alike"</span>
  } else if row.status == Status.active.label {
    <span class="status success">{row.status}</span>
  } else {
    <span class="badge">{row.status}</span>
  }
}
