// Drawings of a banded finch. The bird's left leg is on the left, as it is in a code.
import ../../share/colors { Color }
import ../../share/combinations { Combination, Position }
import ../../share/glimpses { Glimpse }
import ./band_views { describe }

pub view Finch(glimpse: Glimpse, missing: List<Position> = []) {
  <svg class="finch" viewBox="0 0 200 224" role="img" aria-label={describe(glimpse)}>
    <BothLegs glimpse={glimpse} missing={missing}/>
    <Body/>
  </svg>
}

// Just the legs, for a card.
pub view Legs(combination: Combination) {
  live glimpse = Glimpse.of(combination)

  <svg class="legs" viewBox="56 112 94 112" role="img" aria-label={describe(@glimpse)}>
    <BothLegs glimpse={@glimpse}/>
  </svg>
}

view BothLegs(glimpse: Glimpse, missing: List<Position> = []) {
  <Leg x={80} side="left">
    <LegBand y={126} color={glimpse.left_upper} is_missing={missing.has(:left_upper)}/>
    <LegBand y={156} color={glimpse.left_lower} is_missing={missing.has(:left_lower)}/>
  </Leg>
  <Leg x={126} side="right">
    <LegBand y={126} color={glimpse.right_upper} is_missing={missing.has(:right_upper)}/>
    <LegBand y={156} color={glimpse.right_lower} is_missing={missing.has(:right_lower)}/>
  </Leg>
}

view Body() {
  <path
    class="plumage"
    d="M8 50L54 56C68 40 90 32 112 31C116 13 132 4 147 6C160 8 167 16 169 26L167 48C171 92 143 119 104 119C78 119 60 104 50 84L12 68Z"
  />
  <path class="wing" d="M46 66C72 48 108 42 128 54C140 64 134 84 114 90C90 96 64 84 46 66Z"/>
  <path class="beak" d="M163 14C177 15 190 25 196 36C188 45 175 51 163 49C157 38 157 25 163 14Z"/>
  <path class="gape" d="M160 35C172 32 184 33 195 36"/>
  <circle class="eye" cx="146" cy="26" r="3.5"/>
}

view Leg(x: Int, side: Str, children: view()) {
  <g transform="translate({x} 0)">
    <path class="leg" d="M0 115V194M0 194L-16 203M0 194L3 206M0 194L18 202"/>
    children()
    <text class="side" y="221">{side}</text>
  </g>
}

view LegBand(y: Int, color: Color?, is_missing: Bool) {
  <g class="leg-band color-{color?.name else "unknown"}" class.missing={is_missing}>
    <rect x="-16" y={y} width="32" height="27" rx="5"/>
    <text y={y + 19}>{color?.letter else "?"}</text>
  </g>
}
