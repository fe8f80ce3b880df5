// What a bird's sightings add up to.
part of state

pub fn Sighting.struck(self) -> Sighting { Sighting { ..self, is_struck: true } }

pub fn Sighting.replaced(self) -> List<Position> {
  Position.all.filter(position => @observation.bands.at(position) == :replaced)
}

// How many bands of this color were replaced.
pub fn Sighting.uses(self, color: Color) -> Int {
  Position.all.count(position => {
    @observation.bands.at(position) == :replaced and @combination.at(position) == color
  })
}

// Whether a sighting of this bird that hasn't been struck out says that.
pub spec fn State.stands(self, bird_id: Text, observation: Observation) -> Bool {
  any key: (Text, Text) {
    key.0 == bird_id
      and @sightings.row(key) is some(sighting)
      and not sighting.is_struck
      and sighting.observation == observation
  }
}

pub fn State.standing(self, bird_id: Text) -> List<Observation> {
  claim every observation: Observation { result.has(observation) == @stands(bird_id, observation) }

  var found = List<Observation>()
  for row in @sightings.all().under(bird_id) {
    // This doesn't copy the remarks, which matters when every bird is listed.
    if not row.read(it => it.is_struck) { found.push(row.read(it => it.observation)) }
  }

  found
}

pub fn State.condition_of(self, bird_id: Text) -> Condition { condition(@standing(bird_id)) }

// Whether it has no sighting by anyone else, even one that's struck out.
pub fn State.is_only_sighted_by(self, user_id: Str, bird_id: Text) -> Bool {
  claim result == every key: (Text, Text) {
    if key.0 == bird_id and @sightings.row(key) is some(sighting) {
      sighting.observer_id == user_id
    }
  }

  @sightings.all().under(bird_id).values().all(sighting => sighting.observer_id == user_id)
}
