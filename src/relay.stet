// The catalog that all connections share. No method waits, so each runs without interruption.
import ./catalog { Catalog, Change, Page, PageSize, Point, Stale }
import ./element_set { ElementSet, Field, Satellite }

pub shared port Relay = State { push, pull, changes_after }

pub type State { catalog: Catalog = Catalog.new() }

pub fn State.new() -> State { State {} }

pub type Refusal = invalid(Field) | stale(Stale)

// Returns none if the set was stored.
pub fn State.push(edit self, take set: ElementSet) -> Refusal? {
  if @catalog.staleness(set) is some(stale) { return :stale(stale) }
  point = @catalog.latest.checked_add(1) else panic("2^63 sets have been stored")
  @catalog.store(Change { point, set })
  none
}

// The freshest set for each of these satellites, all as of one instant.
pub fn State.pull(self, satellites: [Satellite]) -> List<ElementSet?> {
  claim result.size == satellites.size
  claim every i in 0..satellites.size { result[i] == @catalog.freshest(satellites[i]) }

  satellites.map(satellite => copy @catalog.freshest(satellite))
}

// Returns none for a point that the catalog hasn't reached. It came from some other catalog, so
// the sets before it can't be taken as seen.
pub fn State.changes_after(self, since: Point, max_changes: PageSize) -> Page? {
  if since > @catalog.latest { return none }
  @catalog.changes_after(since, max_changes)
}
