// A lead enters the birds that already wear bands. That takes nothing from the stock.
import calls
import server/backend { Now, Staff, Tx }
import ../share/bird_lists { NewBird, max_birds }
import ../share/combinations { Combination }
import ./history
import ./recording
import ./state { Bird, State }

// Enters all of them, or else none.
export mutation enter(_lead: Staff, edit db: State, edit tx: Tx, newcomers: List<NewBird>) {
  check_size(newcomers)
  for newcomer in newcomers {
    invariant db.has_told_changes_since(old db)
    invariant db.has_told_truly_since(old db, tx.user_id, tx.now)
    invariant every id: Text {
      if (old db).birds.row(id) is not none { db.birds.row(id) is not none }
    }

    id = tx.new_id()
    add(edit db, id, newcomer, tx.now)
    history.add(edit db, edit tx, id, :entered)
  }
}

pub type Verdict = fine | looks_like(Combination) | refused(Text)

// Says what `enter` would make of each, by trying them on a copy of the data.
export query preview(_lead: Staff, db: State, now: Now, newcomers: List<NewBird>) -> List<Verdict> {
  check_size(newcomers)
  var trial = copy db, verdicts = List<Verdict>()
  for number, newcomer in newcomers {
    look_alike = trial.bird_like(newcomer.combination)

    // allow(lost-edit): a preview saves nothing
    add(edit trial, "trial {number}", newcomer, now) catch refusal {
      verdicts.push(:refused(refusal.message))
      continue
    }

    verdicts.push(if look_alike is some(bird) { :looks_like(bird.combination) } else { :fine })
  }

  verdicts
}

fn check_size(newcomers: [NewBird]) {
  if newcomers.size > max_birds {
    fail calls.invalid("Enter up to {max_birds} birds at a time.")
  }
}

fn add(edit db: State, id: Str, newcomer: NewBird, now: Moment) {
  NewBird { combination, record } = newcomer
  bird = Bird { combination, holder_id: none, profile: recording.profile_of(record) }
  recording.check_banding_date(record, now)
  recording.check_can_add(db, id, bird)
  db.birds.insert(id, bird)
  recording.save_notes(edit db, id, record)
}
