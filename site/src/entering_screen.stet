// Where a lead types or pastes the birds that already wear bands, and checks them before saving.
import router
import widgets/toasts
import ../../share/bird_lists { Line, NewBird, max_birds }
import ../../share/colors { Color }
import ../../src/account
import ../../src/entering { Verdict }
import ./band_views { BandRow, NamedBand }
import ./layout { TeamLayout }
import ./record_fields { details }

view EnteringScreen() at "/birds/enter" in TeamLayout {
  live me = await Server.account.me()

  <title>"Enter banded birds"</title>
  <header>
    <hgroup>
      <h1>"Enter banded birds"</h1>
      <p>
        "Nothing like their combinations will be issued. Their bands aren't taken from the stock."
      </p>
    </hgroup>
  </header>
  if @me.is_lead { <ListForm/> } else { <p class="empty">"Only a lead can enter birds."</p> }
}

view ListForm() {
  var text = ""
  live lines = bird_lists.read(@text)
  live newcomers = @lines.filter_map(line => bird_on(line))
  live verdicts = Server.entering.preview(if @newcomers.size > max_birds { [] } else { @newcomers })
  live problems = @lines.size - @newcomers.size + (@verdicts?.count(it => it is :refused(_)) else 0)

  action enter() {
    skip if running

    count = @newcomers.size
    sent = Set.of(@text.lines().map(line => Text(line)))
    await Server.entering.enter(@newcomers)
    toasts.show("Entered {count.with_noun("bird", "birds")}.", kind: :success)

    // On a slow link, they may have gone on typing.
    @text = @text.lines().filter(line => not line.is_blank() and not sent.has(line)).join("\n")
    if @text.is_empty() { router.push("/birds") }
  }

  <div class="columns entering-columns">
    <form class="entering" on.submit={enter()}>
      <label>
        "One bird to a line"
        <textarea
          class="code"
          value={edit @text}
          placeholder={example}
          spellcheck="false"
          wrap="off"
        ></textarea>
      </label>
      if @newcomers.size > max_birds {
        <p class="alert danger">"Enter up to {max_birds} birds at a time."</p>
      } else if @problems > 0 {
        <p class="alert danger">
          "Correct or remove {@problems.with_noun("line", "lines")} first."
        </p>
      }
      <button class="primary" disabled={not 1 <= @lines.size <= max_birds or @problems > 0}>
        "Enter {@newcomers.size.with_noun("bird", "birds")}"
      </button>
      <Help/>
    </form>
    <Preview lines={@lines[..min(@lines.size, max_birds)]} verdicts={@verdicts else []}/>
  </div>
}

const example = "RY-GB\nGG-WR, JH-1042, fortis, F, 2026-03-14, Crater rim"

fn bird_on(line: Line) -> NewBird? {
  if line.reading is :bird(bird) { copy bird } else { none }
}

view Help() {
  <p class="muted">
    "A code is the left leg from the top down, and then the right. After it, you can give the ring, species, sex, date, place and remarks, with commas between. Or paste those columns from a spreadsheet."
  </p>
  <div class="row">
    for color in Color.all { <NamedBand color={color}/> }
  </div>
}

// There's a verdict for each line that could be read, once the server has answered.
view Preview(lines: [Line], verdicts: List<Verdict>) {
  <div>
    if lines.is_empty() {
      <p class="empty">"Each bird is checked here as you type."</p>
    }
    <ul class="list preview">
      for i, line in lines {
        birds_above = lines[..i].count(it => it.reading is :bird(_))
        <PreviewRow line={line} verdict={verdicts.get(birds_above)}/>
      }
    </ul>
  </div>
}

view PreviewRow(line: Line, verdict: Verdict?) {
  <li>
    <span class="muted number">{line.number}</span>
    match line.reading {
      :problem(why) => <div class="danger verdict">{why}</div>
      :bird(bird) => {
        <BandRow combination={bird.combination}/>
        <div>
          record = bird.record
          {record.species.label}
          <small>{details(record.sex, record.ring, record.banded_on, record.place)}</small>
          match verdict {
            some(:refused(why)) => <small class="danger verdict">{why}</small>
            some(:looks_like(other)) => <small class="warning verdict">
              "It's one band away from {other}, so both will be marked."
            </small>
            else => {}
          }
        </div>
      }
    }
  </li>
}
