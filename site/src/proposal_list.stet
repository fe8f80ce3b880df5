// The combinations that the server proposes. They change as soon as anyone else reserves.
import calls
import widgets/dialog
import ../../share/combinations { BatchSize, Combination }
import ../../src/proposals { Proposal }
import ../../src/reservations
import ./band_views { BandRow }
import ./layout { Field }

var count: BatchSize = 6

pub view ProposalList() {
  live latest = Server.proposals.next(@count)
  live shown = calls.keep_previous(@latest)

  <section class="proposals">
    <header>
      <h2>"Proposed next"</h2>
      <select aria-label="How many to propose" value={edit @count}>
        for choice in [1, 3, 6, 12, combinations.max_batch] {
          <option value={choice}>{choice.with_noun("bird", "birds")}</option>
        }
      </select>
    </header>
    if @shown.value is some(proposed) {
      <Proposals proposed={proposed} is_short={proposed.size < @count and not @shown.is_stale}/>
    }
    <OwnChoiceForm/>
  </section>
}

view OwnChoiceForm() {
  <details>
    <summary>"Choose your own"</summary>
    <form on.submit={if await choose(form) { form.reset() }}>
      <Field
        label="Code"
        name="combination"
        class="code"
        placeholder="RY-GB"
        autocomplete="off"
        required
      />
      <button>"Reserve this one"</button>
    </form>
  </details>
}

// Returns false if they thought better of it.
fn choose(combination: Combination) -> Bool {
  twin = await Server.reservations.twin_of(combination)
  if twin is some(other) {
    question = "Reserve {combination}?"
    if not await dialog.confirm(question, twin_warning(other), accept: "Reserve it anyway") {
      return false
    }
  }

  await reserve([Proposal { combination, twin }])
  true
}

view Proposals(proposed: List<Proposal>, is_short: Bool) {
  if proposed.is_empty() {
    <p class="empty">
      "There's nothing to propose. The lead needs to add more bands, or another color, to the "
      <a href="/stock">"stock"</a>
      "."
    </p>
    return
  }

  <ul class="list" tabindex="-1">
    for proposal in proposed key proposal.combination.code() { <ProposalRow proposal={proposal}/> }
  </ul>
  if is_short {
    <p class="alert warning">"The free bands and combinations only stretch to {proposed.size}."</p>
  }
  if proposed.size > 1 {
    <button class="primary" on.click={await reserve(proposed)}>
      "Reserve all {proposed.size}"
    </button>
  }
  <p class="muted">
    "Each differs from all the others in at least two positions. Those that a slipped band couldn't confuse come first, and then plentiful colors."
  </p>
}

view ProposalRow(proposal: Proposal) {
  live combination = proposal.combination

  <li>
    <BandRow combination={@combination}/>
    <div class="code">{@combination.code()}</div>
    <button class="small" aria-label="Reserve {@combination}" on.click={await reserve([proposal])}>
      "Reserve"
    </button>
    if proposal.twin is some(twin) { <span class="twin warning">{twin_warning(twin)}</span> }
  </li>
}

fn twin_warning(twin: Combination) -> Text { "A slipped band could confuse it with {twin}." }

fn reserve(shown: [Proposal]) {
  twinless = shown.filter(it => it.twin is none).map(it => it.combination)
  await Server.reservations.reserve(shown.map(it => it.combination), twinless)
}
