// What's written down about a bird. A form shows the message that follows each `where`.
import time

pub table Species | label: Str                  | scientific: Str {
  unknown         | "Species not recorded"      | ""
  small_ground    | "Small ground finch"        | "Geospiza fuliginosa"
  medium_ground   | "Medium ground finch"       | "Geospiza fortis"
  large_ground    | "Large ground finch"        | "Geospiza magnirostris"
  sharp_beaked    | "Sharp-beaked ground finch" | "Geospiza difficilis"
  vampire         | "Vampire ground finch"      | "Geospiza septentrionalis"
  cactus          | "Common cactus finch"       | "Geospiza scandens"
  large_cactus    | "Large cactus finch"        | "Geospiza conirostris"
  small_tree      | "Small tree finch"          | "Camarhynchus parvulus"
  medium_tree     | "Medium tree finch"         | "Camarhynchus pauper"
  large_tree      | "Large tree finch"          | "Camarhynchus psittacula"
  woodpecker      | "Woodpecker finch"          | "Camarhynchus pallidus"
  mangrove        | "Mangrove finch"            | "Camarhynchus heliobates"
  vegetarian      | "Vegetarian finch"          | "Platyspiza crassirostris"
  green_warbler   | "Green warbler finch"       | "Certhidea olivacea"
  gray_warbler    | "Gray warbler finch"        | "Certhidea fusca"
  other           | "Hybrid or other"           | ""
}

pub table Sex | label: Str {
  unknown     | "Unknown"
  female      | "Female"
  male        | "Male"
}

// The number on its metal ring.
pub type Ring = Text
  where not it.is_blank() and it.char_count() <= 20, "A ring number has up to 20 characters."

pub type Place = Text where it.char_count() <= 80, "Keep the place to 80 characters."
pub type Remarks = Text where it.char_count() <= 1_000, "Keep the remarks to 1,000 characters."

// All that a form says about a bird.
pub data Record {
  species: Species = :unknown,
  sex: Sex = :unknown,
  ring: Ring? = none,
  banded_on: time.Date? = none,
  place: Place = "",
  remarks: Remarks = "",
}

// A bird that's retired keeps its record, but its combination may be issued again.
pub table Status | label: Str {
  active         | "Active"
  dead           | "Found dead"
  rebanded       | "Given other bands"
  mistaken       | "Entered by mistake"
}
