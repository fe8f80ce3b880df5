// How bands are drawn.
import ../../share/colors { Color }
import ../../share/combinations { Combination, Position }

// One band, with its letter. Its color's name has to be beside it, or in a label around it.
pub view Band(color: Color) {
  <span class="band color-{color.name}" aria-hidden="true">{color.letter}</span>
}

pub view NamedBand(color: Color) {
  <span class="named-band"><Band color={color}/><span class="color-name">{color.label}</span></span>
}

// A combination on one line, in the order of its code.
pub view BandRow(combination: Combination) {
  <span class="band-row" role="img" aria-label={combination.code()} title={describe(combination)}>
    for position in Position.all { <Band color={combination.at(position)}/> }
  </span>
}

pub fn describe(combination: Combination) -> Text {
  [left_upper, left_lower, right_upper, right_lower] =
    combination.colors().map(it => it.name) else never
  "Left: {left_upper} over {left_lower}. Right: {right_upper} over {right_lower}."
}
