// Anyone picks the bands that they saw, and is told which bird that is.
import ../../share/colors { Color }
import ../../share/combinations { Position }
import ../../share/glimpses { Glimpse }
import ../../src/account
import ../../src/lookup
import ./finch { Finch }
import ./findings { FindingsList }
import ./layout { OpenLayout }

// The code is in the address, so that a glimpse can be sent to someone as a link.
view LookupScreen(edit bands: Text = "") at "/lookup" in OpenLayout {
  live me = await Server.account.me_or_visitor()
  live in_use = await Server.lookup.colors_in_use()
  live typed = glimpses.parse(@bands)
  live glimpse = @typed else Glimpse {}

  <title>"Look up a bird"</title>
  <header>
    <hgroup>
      <h1>"Look up a bird"</h1>
      <p>"Any three bands are enough. Left and right are the bird's own."</p>
    </hgroup>
  </header>
  <div class="lookup">
    <div class="portrait"><Finch glimpse={@glimpse}/></div>
    <div class="pickers">
      for position in Position.all {
        <BandPicker
          position={position}
          colors={@in_use}
          chosen={@glimpse.at(position)}
          on.pick={@bands = @glimpse.with_band(position, value).code()}
        />
      }
      <div class="row typed-code">
        <label>
          "Or type the code"
          <input
            class="code"
            value={edit @bands}
            placeholder="R?-GB"
            autocomplete="off"
            autocapitalize="characters"
            spellcheck="false"
          />
        </label>
        <button class="ghost" on.click={@bands = ""}>"Clear"</button>
      </div>
    </div>
    <div class="findings" aria-live="polite">
      if @typed is none {
        <p class="empty">"A code has four color letters. Put ? for a band that's unknown."</p>
      } else if @glimpse.unknowns() > 1 {
        <p class="empty">
          "Pick {(@glimpse.unknowns() - 1).with_noun("more band", "more bands")} to see who it is."
        </p>
      } else {
        <FindingsList glimpse={@glimpse} is_member={@me is not none}/>
      }
    </div>
  </div>
}

view BandPicker(position: Position, colors: List<Color>, chosen: Color?, on.pick: Color?) {
  <div class="picker" role="group" aria-label={position.label}>
    <span>{position.label}</span>
    for color in Color.all if colors.has(color) or color == chosen {
      <button
        class="band color-{color.name}"
        title={color.label}
        aria-label="{position.label}: {color.name}"
        aria-pressed={color == chosen}
        on.click={on.pick(color)}
      >
        {color.letter}
      </button>
    }
    <button
      class="band color-unknown"
      title="Unknown"
      aria-label="{position.label}: unknown"
      aria-pressed={chosen is none}
      on.click={on.pick(none)}
    >
      "?"
    </button>
  </div>
}
