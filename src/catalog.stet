// The freshest set for each satellite, and the rule for replacing one.
import ./element_set { ElementSet, Satellite }

// What didn't advance.
pub type Stale = epoch | number | both

pub type Catalog { sets: Map<Satellite, ElementSet> = Map() }
  // A station is never given another satellite's orbit.
  claim every satellite, set in @sets { set.satellite == satellite }
  // No satellite is ever dropped, or moved back to an older orbit.
  claim every method {
    every satellite: Satellite {
      if (old self).freshest(satellite) is some(was) {
        @freshest(satellite) is some(now)
          and (now == was or (now.epoch > was.epoch and now.number > was.number))
      }
    }
  }

pub fn Catalog.new() -> Catalog { Catalog {} }

pub fn Catalog.freshest(self, satellite: Satellite) -> read ElementSet? {
  claim if result is some(set) { set.satellite == satellite }

  @sets.get(satellite)
}

// Returns none if the set may be stored.
pub fn Catalog.staleness(self, offered: ElementSet) -> Stale? {
  claim if @freshest(offered.satellite) is some(held) {
    (result is some(:epoch | :both)) == (offered.epoch <= held.epoch)
      and (result is some(:number | :both)) == (offered.number <= held.number)
  } else {
    result is none
  }

  held = try @freshest(offered.satellite)
  match (offered.epoch > held.epoch, offered.number > held.number) {
    (true, true) => none
    (false, true) => :epoch
    (true, false) => :number
    (false, false) => :both
  }
}

pub fn Catalog.store(edit self, take set: ElementSet) {
  proved require @staleness(set) is none
  claim @freshest(old set.satellite) == old set
  claim every other: Satellite {
    other == old set.satellite or @freshest(other) == (old self).freshest(other)
  }

  @sets[set.satellite] = set
}
