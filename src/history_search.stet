// Questions that only the history can answer.
part of state

// ## A worker's 48 hours

// Whether this user marked the bird as fitted up to 48 hours ago, and nobody else has changed it
// since. What came before that fitting was about a record that has been erased.
pub fn State.is_fresh_fitting_by(self, user_id: Str, id: Text, now: Moment) -> Bool {
  claim result == any key: (Text, Text) {
    key.0 == id
      and @history.row(key) is some(fitting)
      and fitting.happening.is_fitting()
      and fitting.user_id == user_id
      and now <= fitting.at + 24h * 2
      and every later: (Text, Text) {
        if later.0 == id and later > key and @history.row(later) is some(event) {
          event.user_id == user_id and not event.happening.is_fitting()
        }
      }
  }

  for row in @history.all().under(id).reversed() {
    event = row.value()
    if event.user_id != user_id { return false }
    if event.happening.is_fitting() { return now <= event.at + 48h }
  }

  false
}

// ## Birds that were made active again

pub spec fn State.was_brought_back(self, id: Str) -> Bool {
  any key: (Text, Text) {
    key.0 == id and @history.row(key)?.happening == :status_set(:active)
  }
}

// ## Recounts

// The colors that a lead has counted since this bird was last marked as fitted.
pub fn State.recounted_since_fitting(self, id: Str) -> List<Color> {
  events = @history.all().under(id).to_list()
  (fitting, _) = events.last_where(((_, event)) => event.happening.is_fitting())
    else panic("each fitting is in the history")

  @recounted_since(fitting.1)
}

// The colors that a lead has counted since this id was made. An id sorts after every earlier one,
// whatever they're for.
pub fn State.recounted_since(self, id: Text) -> List<Color> {
  claim every color: Color { result.has(color) == @was_recounted_since(id, color) }

  Color.all.filter(color => @finds_count_since(id, color))
}

pub spec fn State.was_recounted_since(self, id: Text, color: Color) -> Bool {
  any key: (Text, Text) {
    key.0 == the_stock
      and key > (the_stock, id)
      and @history.row(key) is some(event)
      and event.is_count_of(color)
  }
}

fn State.finds_count_since(self, id: Text, color: Color) -> Bool {
  claim result == @was_recounted_since(id, color)

  for row in @history.all().under(the_stock).reversed() {
    if row.key() <= (the_stock, id) { return false }
    if row.value().is_count_of(color) { return true }
  }

  false
}

fn Event.is_count_of(self, color: Color) -> Bool {
  @happening is :recounted(counted, _, _) and counted == color
}
