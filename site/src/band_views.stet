// How bands are drawn.
import ../../share/colors { Color }

// One band, with its letter. Its color's name has to be beside it, or in a label around it.
pub view Band(color: Color) {
  <span class="band color-{color.name}" aria-hidden="true">{color.letter}</span>
}

pub view NamedBand(color: Color) {
  <span class="named-band"><Band color={color}/><span class="color-name">{color.label}</span></span>
}
