// The catalog that all connections share. No method waits, so each runs without interruption.
import ./catalog { Catalog, Stale }
import ./element_set { ElementSet, Field }

pub shared port Relay = State { push }

pub type State { catalog: Catalog = Catalog.new() }

pub fn State.new() -> State { State {} }

pub type Refusal = invalid(Field) | stale(Stale)

// Returns none if the set was stored.
pub fn State.push(edit self, take set: ElementSet) -> Refusal? {
  if @catalog.staleness(set) is some(stale) { return :stale(stale) }
  @catalog.store(set)
  none
}
