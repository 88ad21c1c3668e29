// The catalog that all connections share. No method waits, so each runs without interruption.
// What a method returns may not be on disk yet, so pass any reply through `syncing.once_saved`.
import logging
import server/wal
import ./catalog { Catalog, Change, Page, PageSize, Point, Position, Run, RunId, Snapshot, Stale }
import ./element_set { ElementSet, Epoch, Field, Satellite }
import ./records
import ./scope { Scope }

pub shared port Relay = State {
  push,
  pull,
  adopt_sets_from_before_runs,
  news_since,
  has_sets,
  snapshot,
}

pub type State {
  catalog: Catalog,
  max_satellites: Size,
  run_id: RunId,
  // Every set that the relay started with, or that `push` has accepted since.
  accepted: ProofOnly<List<ElementSet>>,
}
  claim every set in @accepted { is_as_fresh(@catalog.freshest(set.satellite), set) }
  claim every method { (old @accepted).is_prefix_of(@accepted) }
  // A point that's known keeps its meaning. One from another run that isn't known never comes to
  // be.
  claim every method {
    @run_id == old @run_id and every point: Point {
      was = (old @catalog).position_of(point)
      @catalog.position_of(point) == was
        or (was is none and point is :after(run, _, _) | :partway(run, _, _) and run == @run_id)
    }
  }

// Whether this is the set itself, or a later one for its satellite.
spec fn is_as_fresh(found: ElementSet?, set: ElementSet) -> Bool {
  found is some(it)
    and it.satellite == set.satellite
    and (it == set or (it.epoch > set.epoch and it.number > set.number))
}

pub fn State.new(take catalog: Catalog, max_satellites: Size, run_id: RunId) -> State {
  claim identical(result.catalog, old catalog) and result.max_satellites == max_satellites
  claim result.run_id == run_id
  claim every _, change in (old catalog).held { result.accepted.has(change.set.value) }

  accepted: ProofOnly<List<ElementSet>> =
    proof_only(catalog.held.values().map(change => change.set.value))
  State { catalog, max_satellites, run_id, accepted }
}

const max_lead = 24h * 14

fn is_too_far_ahead(epoch: Epoch, now: Moment) -> Bool {
  limit = now.micros() + max_lead.micros()
  epoch > Epoch { seconds: limit.floor_div(1_000_000), micros: limit.floor_mod(1_000_000) }
}

// How far an epoch is ahead of the clock, which has no leap seconds. One of those counts as
// midnight.
spec fn lead_in_micros(epoch: Epoch, now: Moment) -> Int {
  epoch.seconds * 1_000_000 + min(epoch.micros, 1_000_000) - now.micros()
}

pub type Refusal = invalid(Field) | stale(Stale) | too_far_ahead | no_room | not_saved

// Returns none if the set was stored.
pub fn State.push(edit self, take set: ElementSet) -> Refusal? {
  claim (result is none) == (State.store returned _)
  claim State.store.calls.size <= 1
  claim if result is none {
    @catalog.freshest(old set.satellite) == old set and @accepted == old @accepted + [old set]
  } else if result == :not_saved {
    // The log may have taken the run's record, and then refused the set's.
    identical(@catalog.held, old @catalog.held)
      and @catalog.latest == old @catalog.latest
      and @accepted == old @accepted
  } else {
    identical(self, old self) and wal.write never called
  }

  // No set is stored that would hold its satellite's real sets off for over 14 days.
  claim before State.store(_, stored) {
    last Clock.now returned now and lead_in_micros(stored.epoch, now) <= 14 * 86_400_000_000
  }

  // A set is refused only for the reason given.
  claim match (old @catalog).staleness(old set) {
    some(stale) => result == :stale(stale)
    none => last Clock.now returned now
      and if lead_in_micros(old set.epoch, now) > 14 * 86_400_000_000 {
        result == :too_far_ahead
      } else {
        result is none or result == :no_room or (result == :not_saved and wal.write failed _)
      }
  }

  // Only a new satellite is refused for room, and exactly when the relay is full.
  claim result == :too_far_ahead
    or (result == :no_room)
      == (not (old @catalog).held.has(old set.satellite)
        and (old @catalog).held.size >= old @max_satellites)

  if @catalog.staleness(set) is some(stale) { return :stale(stale) }
  if is_too_far_ahead(set.epoch, Clock.now()) { return :too_far_ahead }
  if not @has_room_for(set.satellite) { return :no_room }

  {
    @begin_run()
    @store(set)
  } catch reason {
    logging.error("can't save a set", [("reason", "{reason}")])
    return :not_saved
  }

  none
}

fn State.store(edit self, take set: ElementSet) {
  proved require @catalog.staleness(set) is none
  proved require @catalog.run_at(@catalog.latest + 1) == @run_id

  // A set is stored only once the log has taken it, and the log takes no set that isn't stored.
  claim before Catalog.store(_, change) {
    last wal.write(record) returned _ and record == records.encode(:change(change))
  }

  claim succeeds == (wal.write returned _)
  claim wal.write.calls.size <= 1
  claim if fails { identical(self, old self) and wal.write failed _ }
  claim if succeeds {
    @catalog.freshest(old set.satellite) == old set and @accepted == old @accepted + [old set]
  }

  // The catalog changes by just what the record says, so replaying it makes the same change.
  claim every wal.write(record) returned _ {
    @catalog.held.get(old set.satellite) is some(change)
      and records.is_record_of(record, :change(change))
      and (old @catalog).may_store(change)
      and @catalog.is_after(old @catalog, change)
  }

  change = Change { position: @next_position(), set: Frozen.of(set) }
  _ = wal.write(records.encode(:change(change)))
  @accepted = proof_only(@accepted + [change.set.value])
  @catalog.store(change)
}

fn State.next_position(self) -> Position {
  @catalog.latest.checked_add(1) else panic("2^63 sets have been stored")
}

// Logs this run, unless that's been done. It isn't called until a set needs it, so that a start
// doesn't need room on the disk. The first run also takes any sets from before runs were saved.
fn State.begin_run(edit self) {
  claim if succeeds { @catalog.run_at(@catalog.latest + 1) == @run_id }

  // Here too, the catalog changes by just what the log has taken.
  claim wal.write.calls.size <= 1
  claim (wal.write returned _) or identical(self, old self)
  claim every wal.write(record) returned _ {
    @catalog.runs.last() is some(run)
      and records.is_record_of(record, :run(run))
      and @catalog.has_begun(old @catalog, run)
  }

  if @catalog.run_at(@next_position()) == @run_id { return }
  run = Run { id: @run_id, first: if @catalog.is_before_runs() { 1 } else { @next_position() } }
  _ = wal.write(records.encode(:run(run)))
  @catalog.begin(run)
}

fn State.has_room_for(self, satellite: Satellite) -> Bool {
  @catalog.held.has(satellite) or @catalog.held.size < @max_satellites
}

// The freshest set for each of these satellites, all as of one instant.
pub fn State.pull(self, satellites: [Satellite]) -> List<ElementSet?> {
  claim result.size == satellites.size
  claim every i in 0..satellites.size { result[i] == @catalog.freshest(satellites[i]) }

  // A station is never given an older set than one that was accepted, or told that there's none.
  claim every i in 0..satellites.size {
    every set in @accepted {
      if set.satellite == satellites[i] { is_as_fresh(result[i], set) }
    }
  }

  satellites.map(satellite => copy @catalog.freshest(satellite))
}

// Makes any such sets this run's, so that they can have points. If the log can't record that, they
// go without, since a point that was given then wouldn't last through a restart.
pub fn State.adopt_sets_from_before_runs(edit self) {
  if not @catalog.has_sets_without_a_run() { return }
  @begin_run() catch reason {
    logging.error("can't save the start of this run", [("reason", "{reason}")])
  }
}

// A page, and the point for its end.
pub data News { page: Page, next: Point }

// The sets are from before runs were saved, and the disk hasn't yet let this run adopt them.
pub data NoPointsYet {}

// Answers a SINCE, after trying the adoption again in case the disk was full at the start. These
// are two calls so that `news_since` only reads, since a panic in an edit would end the relay.
pub fn ask_for_news(since: Point, scope: Scope, max_changes: PageSize) -> News? {
  Relay.adopt_sets_from_before_runs()
  Relay.news_since(since, scope, max_changes)
}

// Returns none if the sets before the point can't be taken as seen, because it's from some other
// history or was given for some other list.
pub fn State.news_since(self, since: Point, scope: Scope, max_changes: PageSize) -> News?
    fails NoPointsYet {
  claim fails == @catalog.has_sets_without_a_run()
  claim if succeeds {
    (result is none) == match @catalog.position_of(since) {
      none => true
      some(position) => since.list_id() is some(given_for)
        and scope.list_id() != given_for
        and @catalog.would_skip_any(scope, position)
    }
  }

  claim if succeeds and result is some(news) {
    @catalog.position_of(since) is some(position)
      and news.page == match scope {
        :everything => @catalog.changes_after(position, max_changes)
        :only(listed) => @catalog.listed_changes_after(position, listed)
      }
      and @catalog.position_of(news.next) == news.page.until
  }

  // Whatever becomes of the data, the next point is known to exactly those catalogs that have all
  // that this one has stored. In any other, a set that's due later could be back before the point.
  claim if succeeds and result is some(news) {
    every other: Catalog {
      (other.position_of(news.next) is not none) == other.has_history_of(@catalog)
    }
  }

  // The next point is for just the satellites that were asked for.
  claim if succeeds and result is some(news) and news.page.until > 0 {
    news.next.list_id() == scope.list_id()
  }

  // A station misses nothing. A set that it follows is sent now, or comes after its next point, or
  // came before the point that it sent, and that was for all satellites or for a list with this id.
  claim if succeeds and result is some(news) and @catalog.position_of(since) is some(position) {
    every satellite, change in @catalog.held {
      not scope.has(satellite)
        or news.page.changes.has(change)
        or (change.position > news.page.until and news.page.has_more)
        or (change.position <= position
          and (since.list_id() is none or since.list_id() == scope.list_id()))
    }
  }

  // A station with a list pays for no other satellite, for none twice, and for no second page.
  claim if succeeds and result is some(news) and scope is :only(listed) {
    news.page.changes.all(change => listed.has(change.set.satellite))
      and news.page.changes.all_distinct(change => change.set.satellite)
      and not news.page.has_more
  }

  if @catalog.has_sets_without_a_run() { fail NoPointsYet {} }
  position = try @catalog.position_of(since)
  list_id = scope.list_id()
  is_for_other_list = since.list_id() is some(given_for) and list_id != given_for
  if is_for_other_list and @catalog.would_skip_any(scope, position) { return none }

  page = @catalog.page_for(scope, position, max_changes)
  next = @catalog.point_at(page.until, list_id)
  News { page, next }
}

pub fn State.has_sets(self) -> Bool { not @catalog.held.is_empty() }

pub fn State.snapshot(self) -> Snapshot {
  claim result.runs == @catalog.runs
  claim every _, change in @catalog.held { result.changes.has(change) }
  claim every change in result.changes { @catalog.held.get(change.set.satellite) == change }
  claim catalog.is_oldest_first(result.changes)

  @catalog.snapshot()
}
