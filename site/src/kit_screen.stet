// The first screen has what this person has reserved, and what they might reserve next.
import icons { Icon }
import widgets/relative_time { RelativeTime }
import ../../share/colors { Color }
import ../../src/recalls { Warning }
import ../../src/reservations { Listed }
import ./band_views { NamedBand }
import ./finch { Legs }
import ./layout { TeamLayout }
import ./proposal_list { ProposalList }
import ./settling { SettleButtons }

view KitScreen() at "/" in TeamLayout {
  live mine = await Server.reservations.mine()
  live warnings = await Server.recalls.mine()

  <title>"My kit"</title>
  <header>
    <hgroup>
      <h1>"My kit"</h1>
      <p>"Reserve before you go out. Afterward, mark each one as fitted or returned."</p>
    </hgroup>
    if not @mine.is_empty() {
      <button class="ghost" on.click={Window.print()}>
        <Icon name={icons.printer}/>"Print field sheet"
      </button>
    }
  </header>
  for warning in @warnings { <RecallAlert warning={warning}/> }
  <div class="columns kit">
    <section class="wide">
      <h2>"Reserved for you " <span class="badge">{@mine.size}</span></h2>
      if @mine.is_empty() {
        <p class="empty">"You have nothing reserved. Take some of the proposals."</p>
      } else {
        <PackingList kit={@mine}/>
        <ul class="kit-cards">
          for listed in @mine { <KitCard listed={listed}/> }
        </ul>
      }
    </section>
    <ProposalList/>
  </div>
}

view RecallAlert(warning: Warning) {
  <div class="alert warning recall" role="alert">
    <p>
      <strong>"Don't fit {warning.combination}."</strong>
      " {warning.lead} released it "
      <RelativeTime at={warning.at} is_past={true}/>
      ". If it's on a bird already, ask them to enter that bird."
    </p>
    <button
      class="small"
      aria-label="Dismiss the warning about {warning.combination}"
      on.click={await Server.recalls.dismiss(warning.id)}
    >
      "Dismiss"
    </button>
  </div>
}

view PackingList(kit: List<Listed>) {
  <div class="packing">
    <h3>"Bands to pack"</h3>
    <ul>
      for color in Color.all {
        count = kit.sum(listed => listed.combination.needs(color))
        if count > 0 {
          <li><NamedBand color={color}/><strong>"× {count}"</strong></li>
        }
      }
    </ul>
  </div>
}

view KitCard(listed: Listed) {
  <li class="card" tabindex="-1">
    <Legs combination={listed.combination}/>
    <div>
      <strong class="code">{listed.combination.code()}</strong>
      <small class="muted">
        "Reserved " <RelativeTime at={listed.reserved_at} is_past={true}/>
      </small>
    </div>
    <SettleButtons listed={listed}/>
    <div class="blanks">
      for label in ["Ring", "Species", "Sex", "Date", "Place"] { <span>{label}</span> }
    </div>
  </li>
}
