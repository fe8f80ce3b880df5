// What a bird's sightings add up to.
part of state

pub fn Sighting.struck(self) -> Sighting { Sighting { ..self, is_struck: true } }

pub fn Sighting.replaced(self) -> List<Position> {
  Position.all.filter(position => @observation.bands.at(position) == :replaced)
}

// How many bands of this color were replaced.
pub fn Sighting.uses(self, color: Color) -> Int {
  Position.all.count(position => {
    @observation.bands.at(position) == :replaced and @combination.at(position) == color
  })
}

// Whether a sighting of this bird that hasn't been struck out says that.
pub spec fn State.stands(self, bird_id: Text, observation: Observation) -> Bool {
  any key: (Text, Text) {
    key.0 == bird_id
      and @sightings.row(key) is some(sighting)
      and not sighting.is_struck
      and sighting.observation == observation
  }
}

pub fn State.standing(self, bird_id: Text) -> List<Observation> {
  claim every observation in result { @stands(bird_id, observation) }
  claim every key: (Text, Text) {
    if key.0 == bird_id and @sightings.row(key) is some(sighting) and not sighting.is_struck {
      result.has(sighting.observation)
    }
  }

  var found = List<Observation>()
  for row in @sightings.all().under(bird_id) {
    invariant every observation in found { @stands(bird_id, observation) }
    invariant every key: (Text, Text) {
      if key.0 == bird_id and @sightings.row(key) is some(sighting) and not sighting.is_struck {
        _rest.rows_left().has(key) or found.has(sighting.observation)
      }
    }

    // This doesn't copy the remarks, which matters when every bird is listed.
    if not row.read(it => it.is_struck) { found.push(row.read(it => it.observation)) }
  }

  found
}

pub fn State.has_standing_sighting(self, bird_id: Text) -> Bool {
  claim result == any key: (Text, Text) {
    key.0 == bird_id and @sightings.row(key) is some(sighting) and not sighting.is_struck
  }

  for row in @sightings.all().under(bird_id) {
    if not row.read(it => it.is_struck) { return true }
  }

  false
}

pub fn State.condition_of(self, bird_id: Text) -> Condition { condition(@standing(bird_id)) }

// Whether it has no sighting by anyone else, even one that's struck out.
pub fn State.is_only_sighted_by(self, user_id: Str, bird_id: Text) -> Bool {
  claim result == every key: (Text, Text) {
    if key.0 == bird_id and @sightings.row(key) is some(sighting) {
      sighting.observer_id == user_id
    }
  }

  @sightings.all().under(bird_id).values().all(sighting => sighting.observer_id == user_id)
}

pub fn State.erase_sightings(edit self, bird_id: Text) {
  claim every key: (Text, Text) {
    @sightings.row(key) == if key.0 == bird_id { none } else { (old self).sightings.row(key) }
  }

  claim @sightings.count_in(:under(bird_id)) == 0
  claim if every observation: Observation { not (old self).stands(bird_id, observation) } {
    every color: Color { @replaced_since(old self, color) == 0 }
  }

  keys = @sightings.keys_in(:under(bird_id))
  for done, erased in keys {
    invariant every key: (Text, Text) {
      @sightings.row(key)
        == if keys[..done].has(key) { none } else { (old self).sightings.row(key) }
    }

    invariant if every observation: Observation { not (old self).stands(bird_id, observation) } {
      every color: Color { @replaced_since(old self, color) == 0 }
    }

    @sightings.remove(erased)
  }
}

// Ids, the order of saving, repeats and struck sightings make no difference to a bird's condition.
pub proof fn only_what_stands_counts(db: State, id: Text, other: State, other_id: Text) {
  require every observation: Observation {
    db.stands(id, observation) == other.stands(other_id, observation)
  }

  claim if db.condition_of(id) returns one {
    if other.condition_of(other_id) returns another { one == another }
  }

  if db.standing(id) returns these {
    if other.standing(other_id) returns those {
      prove every it in these { those.has(it) }
      prove every it in those { these.has(it) }
      sightings.order_is_irrelevant(these, those)
    }
  }
}
