// The freshest set for each satellite, and the rule for replacing one.
import ./element_set { ElementSet, Satellite }

// What didn't advance.
pub type Stale = epoch | number | both

pub type Catalog { sets: Map<Satellite, ElementSet> = Map() }

pub fn Catalog.new() -> Catalog { Catalog {} }

// Returns none if the set may be stored.
pub fn Catalog.staleness(self, offered: ElementSet) -> Stale? {
  held = try @sets.get(offered.satellite)
  match (offered.epoch > held.epoch, offered.number > held.number) {
    (true, true) => none
    (false, true) => :epoch
    (true, false) => :number
    (false, false) => :both
  }
}

pub fn Catalog.store(edit self, take set: ElementSet) {
  proved require @staleness(set) is none

  @sets[set.satellite] = set
}
