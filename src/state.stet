// What the server saves. Rows are held in memory, and each change is synced to a log on disk before
// the reply is sent.
part availability
part rules

import server/members
import server/saved_state
import server/store
import ../share/colors { Color }
import ../share/combinations { Combination, are_apart }
import ./roles { Role }

// A form shows the message that follows each `where`.
pub type UserName = Text
  where not it.is_blank() and it.char_count() <= 100, "Enter a name of up to 100 characters."

pub data Reservation { combination: Combination, holder_id: Text, reserved_at: Moment }

pub type State {
  // By user id. Others are shown these, and not email addresses.
  pub names: store.Table<Text, UserName> = store.Table(),

  // The bands that aren't on a bird, including those that are set aside for a reservation.
  pub stock: Map<Color, Size> = Map(),

  // The combinations that are neither fitted nor returned yet, by id.
  pub reservations: store.Table<Text, Reservation> = store.Table(),
}

pub State is store.Tables

pub const database = saved_state.Database<State>.new()

// Users sign in with an email address that they've shown is theirs. Their session is in a cookie.
pub const store_options: saved_state.Options = saved_state.Options {
  members: members.Options {
    token_transport: :cookie,
    names: :confirmed_emails,
    top_role: Role.lead.rank(),  // so that a lead who leaves can be removed by another
  },
}
