// What the server saves. Rows are held in memory, and each change is synced to a log on disk before
// the reply is sent.
part availability
part history_search
part observed
part rules
part rules/birds, rules/held_back, rules/history, rules/reservations, rules/sightings, rules/stock
part stock_changes

import time
import unicode
import server/members
import server/private_rows { Private }
import server/saved_state
import server/store
import ../share/colors { Color }
import ../share/combinations { Combination, Position, are_apart, are_twins, have_same_colors }
import ../share/island
import ../share/records { Place, Remarks, Ring, Sex, Species, Status }
import ../share/sightings { Condition, Observation, condition }
import ./roles { Role }

// A form shows the message that follows each `where`.
pub type UserName = Text
  where not it.is_blank() and it.char_count() <= 100, "Enter a name of up to 100 characters."

pub data Reservation {
  combination: Combination,
  holder_id: Text,
  reserved_at: Moment,
  is_called_back: Bool = false,  // A lead has asked for it. It's still reserved in every way.
}

// What anyone who looks a bird up may see.
pub data Profile { species: Species, sex: Sex, ring: Ring?, banded_on: time.Date? }

// What only the team may see, since it could lead someone to a nest.
pub data FieldNotes { place: Place, remarks: Remarks }

// `holder_id` is whoever had reserved its bands. It's none if a lead entered it as already banded.
pub data Bird {
  combination: Combination,
  holder_id: Text?,
  profile: Profile,
  status: Status = :active,
  reserved_as: Combination? = none,  // It's none unless the bands went on in another order.
}
  where reserved_as is none
    or (reserved_as is some(reserved)
      and reserved != combination
      and have_same_colors(reserved, combination))

// What its holder had reserved, and gets back if the fitting is undone.
pub fn Bird.reserved_order(self) -> Combination { @reserved_as else @combination }

// These leave out retired birds.
pub data BirdIndexes { code: store.Index<Text>, ring: store.Index<Text> }

pub BirdIndexes is store.Indexes<Text, Bird> {
  fn add_keys(edit self, _id: Text, bird: Bird) {
    if bird.status != :active { return }
    @code.add_unique(bird.combination.code())
    if bird.profile.ring is some(ring) { @ring.add_unique(ring_key(ring)) }
  }
}

// Two ways of typing a ring's number have the same key.
pub fn ring_key(ring: Str) -> Text {
  var key = ""
  for character in unicode.name_key(ring).chars {
    if not is_space_or_hyphen(character) { key.push_char(character) }
  }

  key
}

// A number that's pasted from a document may have a no-break space, a dash or a soft hyphen.
fn is_space_or_hyphen(character: Char) -> Bool {
  character.is_space()
    or character == '\u{2212}'  // a minus sign
    or unicode.category(character) is :space_separator | :dash_punctuation | :format
}

// `combination` is its bird's.
pub data Sighting {
  combination: Combination,
  observation: Observation,
  observer_id: Text,
  notes: Private<FieldNotes>,
  is_struck: Bool = false,
}

// A reservation that a lead released, which its holder may not know of yet, and so may still fit.
// It's kept until they dismiss its warning, but only holds its combination back for thirty days.
pub data HeldBack { combination: Combination, lead_id: Text, at: Moment }

pub type Happening =
  | reserved(Combination)
  | released
  | fitted
  | fitting_undone
  | entered
  | corrected
  | status_set(Status)
  | added(color: Color, count: Int)
  | recounted(color: Color, was: Int, now: Int)
  | called_back
  | spares_reserved(color: Color, count: Int)
  | spares_returned(holder_id: Text, color: Color, count: Int)
  | replaced(sighting_key: (Text, Text), combination: Combination, positions: List<Position>)
  | struck(sighting_id: Text, seen_on: time.Date)
  | put_back(List<Color>)
  | fitted_in_another_order(reserved: Combination, worn: Combination)

pub fn Happening.is_fitting(self) -> Bool { self is :fitted | :fitted_in_another_order(_, _) }

pub data Event { happening: Happening, user_id: Text, at: Moment }

// The subject of an event about loose bands. Any other event's is a reservation's or a bird's id.
pub const the_stock = "stock"

pub type State {
  // By user id. Others are shown these, and not email addresses.
  pub names: store.Table<Text, UserName> = store.Table(),

  // The bands that aren't on a bird, including those that are set aside for a reservation or as
  // spares. It has each color that was ever stocked, even at 0.
  pub stock: Map<Color, Size> = Map(),

  // How often each color's figure has changed, since it can change and then change back.
  pub stock_revisions: Map<Color, Size> = Map(),

  pub spares: store.Table<Text, Map<Color, Size>> = store.Table(),  // by holder

  // The combinations that are neither fitted nor returned yet, by id.
  pub reservations: store.Table<Text, Reservation> = store.Table(),

  // By id. A bird that was fitted has the id that its reservation had.
  pub birds: store.Table<Text, Bird, store.InMemory, BirdIndexes> = store.Table(),
  pub field_notes: store.Table<Text, Private<FieldNotes>> = store.Table(),  // by the bird's id
  pub sightings: store.Table<(Text, Text), Sighting> = store.Table(),  // by bird, and then as saved

  pub held_back: store.Table<(Text, Text), HeldBack> = store.Table(),  // by holder and reservation
  pub history: store.Table<(Text, Text), Event> = store.Table(),  // by subject, and then in order
}

// A table keeps the name that it was first saved under, so that older data opens as it is.
pub State is store.Tables { held_back as "recalls" }

pub const database = saved_state.Database<State>.new()

// Users sign in with an email address that they've shown is theirs. Their session is in a cookie.
pub const store_options: saved_state.Options = saved_state.Options {
  members: members.Options {
    token_transport: :cookie,
    names: :confirmed_emails,
    top_role: Role.lead.rank(),  // so that a lead who leaves can be removed by another
  },
}
