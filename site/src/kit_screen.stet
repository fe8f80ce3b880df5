// The first screen has what this person has reserved, and what they might reserve next.
import icons { Icon }
import locale
import widgets/relative_time { RelativeTime }
import ../../share/colors { Color }
import ../../src/account
import ../../src/lost_bands
import ../../src/recalls { HeldBackRow }
import ../../src/reservations { Listed }
import ../../src/spares { SpareRow }
import ../../src/stock
import ./band_views { NamedBand }
import ./finch { Legs }
import ./layout { TeamLayout }
import ./needs_screen { NeedyList }
import ./proposal_list { ProposalList }
import ./settling { SettleButtons }
import ./spare_forms { MySpares }

view KitScreen() at "/" in TeamLayout {
  live me = await Server.account.me()
  live stock_rows = await Server.stock.list()
  live mine = await Server.reservations.mine()
  live held_back = await Server.recalls.mine()
  live my_spares = await Server.spares.mine()
  live needy = await Server.lost_bands.list()
  live colors = @stock_rows.filter(row => row.in_stock > 0).map(row => row.color)
  live kit = @mine.filter(listed => not listed.is_called_back)
  live has_bands_to_pack = not @kit.is_empty() or not @my_spares.is_empty()

  <title>"My kit"</title>
  <header>
    <hgroup>
      <h1>"My kit"</h1>
      <p>"Reserve before you go out. Afterward, mark each one as fitted or returned."</p>
    </hgroup>
    if @has_bands_to_pack or not @needy.is_empty() {
      <button class="ghost wide-only" on.click={Window.print()}>
        <Icon name={icons.printer}/>"Print field sheet"
      </button>
    }
  </header>
  if @me.is_lead and @colors.is_empty() { <FirstSteps/> }
  for row in @held_back { <HeldBackAlert row={row}/> }
  for listed in @mine if listed.is_called_back { <CallBackAlert listed={listed}/> }
  <div class="columns kit">
    <section class="wide">
      <h2>"Reserved for you " <span class="badge">{@mine.size}</span></h2>
      if @has_bands_to_pack { <PackingList kit={@kit} loose={@my_spares}/> }
      if @mine.is_empty() {
        <p class="empty">"You have no combinations reserved. Take some of the proposals."</p>
      } else {
        <ul class="kit-cards">
          for listed in @mine { <KitCard listed={listed}/> }
        </ul>
      }
      <MySpares rows={@my_spares} in_stock={@colors}/>
    </section>
    <ProposalList/>
  </div>
  if not @needy.is_empty() {
    <section><h2>"Needs a band"</h2><NeedyList birds={@needy}/></section>
  }
}

view FirstSteps() {
  <div class="card stack first-steps">
    <h2>"Set up the study"</h2>
    <ol>
      <li>
        <a href="/birds/enter">"Enter the birds that are already banded"</a>
        ", so that nothing like them is issued."
      </li>
      <li><a href="/people">"Invite the field workers"</a> "."</li>
      <li><a href="/stock">"Add the bands that you have"</a> ", and the proposals will begin."</li>
    </ol>
  </div>
}

view HeldBackAlert(row: HeldBackRow) {
  <div class="alert warning held-back" role="alert">
    <p>
      <strong>"Don't fit {row.combination}."</strong>
      " {row.lead} released it on {locale.moment_date(row.at)}."
      " If it's on a bird already, keep this until they've entered that bird and recounted its colors."
    </p>
    <button
      class="small"
      aria-label="Dismiss the warning about {row.combination}"
      on.click={await Server.recalls.dismiss(row.id)}
    >
      "Dismiss"
    </button>
  </div>
}

view CallBackAlert(listed: Listed) {
  <div class="alert warning call-back" role="alert">
    <p>
      <strong>"Don't fit {listed.combination}."</strong>
      " A lead has called it back. Return it, or mark it as fitted if it's on a bird already."
    </p>
  </div>
}

view PackingList(kit: List<Listed>, loose: List<SpareRow>) {
  <div class="packing">
    <h3>"Bands to pack"</h3>
    <ul>
      for color in Color.all {
        count = kit.sum(listed => listed.combination.needs(color))
          + loose.filter(row => row.color == color).sum(row => row.count)
        if count > 0 {
          <li><NamedBand color={color}/><strong>"× {count}"</strong></li>
        }
      }
    </ul>
  </div>
}

view KitCard(listed: Listed) {
  <li class="card" class.called-back={listed.is_called_back} tabindex="-1">
    <Legs combination={listed.combination}/>
    <div>
      <strong class="code">{listed.combination.code()}</strong>
      if listed.is_called_back {
        <span class="badge warning">"Called back"</span>
      } else {
        <small class="muted">
          "Reserved " <RelativeTime at={listed.reserved_at} is_past={true}/>
        </small>
      }
    </div>
    <SettleButtons listed={listed}/>
    <div class="blanks">
      for label in ["Ring", "Species", "Sex", "Date", "Place"] { <span>{label}</span> }
    </div>
  </li>
}
