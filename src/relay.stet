// The catalog that all connections share. No method waits, so each runs without interruption.
import ./catalog { Catalog, Stale }
import ./element_set { ElementSet, Field, Satellite }

pub shared port Relay = State { push, pull }

pub type State { catalog: Catalog = Catalog.new() }

pub fn State.new() -> State { State {} }

pub type Refusal = invalid(Field) | stale(Stale)

// Returns none if the set was stored.
pub fn State.push(edit self, take set: ElementSet) -> Refusal? {
  if @catalog.staleness(set) is some(stale) { return :stale(stale) }
  @catalog.store(set)
  none
}

// The freshest set for each of these satellites, all as of one instant.
pub fn State.pull(self, satellites: [Satellite]) -> List<ElementSet?> {
  claim result.size == satellites.size
  claim every i in 0..satellites.size { result[i] == @catalog.freshest(satellites[i]) }

  satellites.map(satellite => copy @catalog.freshest(satellite))
}
