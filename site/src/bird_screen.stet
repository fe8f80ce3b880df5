// One bird's record.
import calls
import editing { Draft }
import locale
import router
import widgets/dialog
import widgets/menus
import ../../share/records { Status }
import ../../share/glimpses { Glimpse }
import ../../share/sightings { BandStates }
import ../../src/birds { BirdPage, LookAlike, ShownBird }
import ../../src/fitting
import ../../src/history
import ../../src/sighting_log
import ../../src/undoing { Bar }
import ./band_views { BandRow, MissingBands, describe }
import ./finch { Finch }
import ./form_dialogs { FormDialog, FormFooter }
import ./history_list { HistoryList }
import ./layout { TeamLayout }
import ./record_fields { RecordFields }
import ./sighting_form { SightingButton }
import ./sighting_list { SightingTable }

view BirdScreen(id: Text) at "/birds/{id}" in TeamLayout {
  live page = await Server.birds.get(id)
  live events = await Server.history.of_bird(id)
  live sighting_rows = await Server.sighting_log.of_bird(id)
  live bird = @page.bird
  live missing = @page.condition.missing
  live glimpse = Glimpse.of(@bird.combination)

  <title>{@bird.combination.code()}</title>
  <header>
    <hgroup>
      <h1 class="code">{@bird.combination.code()}</h1><p>{describe(@glimpse)}</p>
      <MissingBands combination={@bird.combination} missing={@missing}/>
    </hgroup>
    if @bird.status == :active {
      <SightingButton
        bird_id={id}
        combination={@bird.combination}
        start={BandStates {}}
        class="primary"
      />
    }
    if @page.may_edit { <BirdButtons page={@page}/> }
  </header>
  if @bird.status != :active {
    <p class="alert">
      "Retired: {@bird.status.label.lower_ascii()}. Its combination may be issued again."
    </p>
  }
  if not @page.look_alikes.is_empty() { <LookAlikes others={@page.look_alikes}/> }
  <div class="bird">
    <div class="portrait"><Finch glimpse={@glimpse} missing={@missing}/></div>
    <Facts page={@page}/>
  </div>
  <section class="sightings">
    <h2>"Sightings"</h2>
    <SightingTable bird_id={id} combination={@bird.combination} rows={@sighting_rows}/>
  </section>
  <HistoryList title="History" events={@events}>
    <WhyNotUndoable bar={@page.bar_to_undoing}/>
  </HistoryList>
}

view WhyNotUndoable(bar: Bar?) {
  match bar {
    some(:needs_a_lead) => <p class="muted ask-a-lead">
      "Not fitted after all? Ask a lead to undo it. It was saved over 48 hours ago, or someone else has worked on its record."
    </p>
    some(:sighting_stands) => <p class="muted was-seen">
      "Its fitting can't be undone while it has a sighting that stands."
    </p>
    else => {}
  }
}

view LookAlikes(others: List<LookAlike>) {
  <div class="alert warning">
    <div class="row look-alikes">
      "If one band fell off, it could be mistaken for"
      for other in others {
        <a href="/birds/{other.id}"><BandRow combination={other.combination}/></a>
      }
    </div>
  </div>
}

view Facts(page: BirdPage) {
  live record = page.bird.record

  <dl class="facts">
    <dt>"Species"</dt>
    <dd>"{@record.species.label} " <i class="muted">{@record.species.scientific}</i></dd>
    <Fact label="Sex" text={@record.sex.label}/>
    <Fact label="Metal ring" text={@record.ring else ""}/>
    <Fact label="Banded on" text={@record.banded_on.map(day => locale.date(day)) else ""}/>
    <Fact label="Fitted by" text={page.fitted_by else "Entered as already banded"}/>
    <Fact label="Place" text={@record.place}/>
    <Fact label="Remarks" text={@record.remarks}/>
    <Fact label="Last seen" text={page.condition.last_seen.map(day => locale.date(day)) else ""}/>
  </dl>
}

view Fact(label: Str, text: Str) {
  <dt>{label}</dt>
  <dd>
    if text.is_blank() { <span class="muted">"Not recorded"</span> } else { {text} }
  </dd>
}

view BirdButtons(page: BirdPage) {
  live decision = calls.deciding_on(page.bird)
  live is_active = page.bird.status == :active
  var is_editing = false

  action undo() {
    skip if running

    order = page.reserved_as.map(reserved => " as {reserved}") else ""
    detail = "It goes back to being reserved{order}, and what's recorded about the bird is erased."
    if await dialog.confirm(
      "Was it never fitted?",
      detail,
      accept: "Undo the fitting",
      is_destructive: true,
    ) {
      await Server.fitting.undo(@decision.seen)
      router.replace("/reserved")
    }
  }

  action retire(status: Status) {
    skip if running

    detail = "Lookups will leave it out, and its combination may be given to another bird."
    if await dialog.confirm("Retire {page.bird.combination}?", detail, accept: "Retire it") {
      await Server.birds.set_status(@decision.seen, status)
    }
  }

  <div class="row">
    if page.bar_to_undoing is none {
      <button class="ghost" on.click={undo()}>"Not fitted after all"</button>
    }
    if page.may_retire and @is_active {
      <menus.Menu class="ghost">
        view label() { "Retire" }
        for status in Status.all if status != :active {
          <menus.MenuItem on.click={retire(status)}>{status.label}</menus.MenuItem>
        }
      </menus.Menu>
    } else if page.may_retire {
      <button class="ghost" on.click={await Server.birds.set_status(@decision.seen, :active)}>
        "Make it active again"
      </button>
    }
    <button on.click={@is_editing = true}>"Edit"</button>
  </div>
  if @is_editing {
    <EditDialog bird={page.bird} on.close={@is_editing = false}/>
  }
}

view EditDialog(bird: ShownBird, on.close) {
  var draft = Draft.of(bird.record)

  <FormDialog aria-label="Edit the record" on.close={on.close()}>
    <form
      edits={edit @draft}
      key={bird.id}
      on.submit={
        await Server.birds.correct(bird.id, form)
        on.close()
      }
    >
      <h2>"Edit {bird.combination}"</h2>
      <RecordFields record={edit @draft}/>
      <FormFooter save_label="Save" on.cancel={on.close()}/>
    </form>
  </FormDialog>
}
