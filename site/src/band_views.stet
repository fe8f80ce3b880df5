// How bands are drawn.
import ../../share/colors { Color }
import ../../share/combinations { Combination, Position }
import ../../share/glimpses { Glimpse }
import ../../share/sightings { name_bands }

// One band, with its letter. Its color's name has to be beside it, or in a label around it.
pub view Band(color: Color, is_missing: Bool = false) {
  <span class="band color-{color.name}" class.missing={is_missing} aria-hidden="true">
    {color.letter}
  </span>
}

pub view NamedBand(color: Color) {
  <span class="named-band"><Band color={color}/><span class="color-name">{color.label}</span></span>
}

// A combination on one line, in the order of its code. What's `missing` has to be named beside it
// too.
pub view BandRow(combination: Combination, missing: List<Position> = []) {
  <span
    class="band-row"
    role="img"
    aria-label={combination.code()}
    title={describe(Glimpse.of(combination))}
  >
    for position in Position.all {
      <Band color={combination.at(position)} is_missing={missing.has(position)}/>
    }
  </span>
}

pub view MissingBands(combination: Combination, missing: List<Position>) {
  if missing.is_empty() { return }

  <p class="missing-bands warning">"Missing: {name_bands(combination, missing)}"</p>
}

pub fn describe(glimpse: Glimpse) -> Text {
  names = Position.all.map(position => glimpse.at(position)?.name else "unknown")
  "Left: {names[0]} over {names[1]}. Right: {names[2]} over {names[3]}."
}
