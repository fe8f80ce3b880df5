// The answer to a lookup.
import locale
import ../../share/glimpses { Glimpse }
import ../../share/sightings { BandStates }
import ../../src/lookup { Found }
import ./band_views { BandRow, MissingBands }
import ./record_fields { details }
import ./sighting_form { SightingButton }

pub view FindingsList(glimpse: Glimpse, is_member: Bool) {
  live answer = Server.lookup.find(glimpse)

  findings = @answer else return

  match findings.matches.size {
    0 => <h2>"No bird in the study fits {glimpse}"</h2>
    1 => <h2>"One match"</h2>
    else => <h2>"{findings.matches.size} birds fit. The fourth band would tell them apart."</h2>
  }
  <div class="stack matches">
    for found in findings.matches {
      <FoundCard found={found} glimpse={glimpse} is_member={is_member}/>
    }
  </div>
  if not findings.near_misses.is_empty() {
    <h3>
      if glimpse.unknowns() == 0 {
        "If one color was misread"
      } else {
        "If the band that's alone on its leg has slipped"
      }
    </h3>
    <div class="stack near-misses">
      for found in findings.near_misses {
        <FoundCard found={found} glimpse={glimpse} is_member={is_member}/>
      }
    </div>
  }
}

view FoundCard(found: Found, glimpse: Glimpse, is_member: Bool) {
  live missing = if found.wearer is :bird(bird) { copy bird.condition.missing } else { [] }

  <article class="card found">
    <div class="row">
      <BandRow combination={found.combination} missing={@missing}/>
      <span class="code">{found.combination.code()}</span>
      if is_member and found.wearer is :bird(_) {
        <a class="end" href="/birds/{found.id}" aria-label="Bird's page for {found.combination}">
          "Bird's page"
        </a>
      }
    </div>
    match found.wearer {
      :bird(bird) => {
        <p>
          <strong>{bird.species.label}</strong> " " <i class="muted">{bird.species.scientific}</i>
        </p>
        <p class="muted details">{details(bird.sex, bird.ring, bird.banded_on, bird.place)}</p>
        if bird.condition.last_seen is some(day) {
          <p class="last-seen">"Last seen {locale.date(day)}"</p>
        }
        <MissingBands combination={found.combination} missing={@missing}/>
        if is_member {
          <SightingButton
            bird_id={found.id}
            combination={found.combination}
            start={BandStates.matching(glimpse, found.combination)}
          />
        }
      }
      :reserved(holder) => {
        <p>
          <strong>
            if holder is some(name) { "Reserved by {name}" } else { "Reserved" }
          </strong>
        </p>
        <p class="muted details">"It may have been fitted, and not recorded yet."</p>
      }
    }
  </article>
}
