// The birds that need a band, on their own screen and on the field sheet.
import locale
import ../../src/lost_bands { NeedyBird }
import ./band_views { BandRow, MissingBands }
import ./layout { TeamLayout }

view NeedsScreen() at "/birds/needs-a-band" in TeamLayout {
  live needy = await Server.lost_bands.list()

  <title>"Needs a band"</title>
  <header>
    <hgroup>
      <h1>"Needs a band"</h1>
      <p>"Those that are missing the most come first, and then the latest seen."</p>
    </hgroup>
  </header>
  if @needy.is_empty() {
    <p class="empty">"No bird is known to be missing a band."</p>
  } else {
    <NeedyList birds={@needy}/>
  }
}

// This isn't a data table, since a printout has to have every row.
pub view NeedyList(birds: List<NeedyBird>) {
  <ul class="list needy">
    for bird in birds {
      <li>
        <a href="/birds/{bird.id}" aria-label="Record of {bird.combination}">
          <BandRow combination={bird.combination} missing={bird.missing}/>
        </a>
        <div>
          <MissingBands combination={bird.combination} missing={bird.missing}/>
          <small>"Last seen {locale.date(bird.last_seen)}"</small>
        </div>
      </li>
    }
  </ul>
}
