// The freshest set for each satellite, the rule for replacing one, and the order they came in.
import sorted
import ./before_runs
import ./element_set { ElementSet, Satellite }
import ./scope { in_order, ListId, Scope }

// What didn't advance.
pub type Stale = epoch | number | both

// A place in the catalog's history, which is the number of sets that had been stored by then.
pub type Position = Int where it >= 0

// A set, and the position that storing it brought the catalog to. The set is shared, so that a
// checkpoint can hold every change without copying the lines.
pub data Change { position: Position, set: Frozen<ElementSet> }

// Drawn at random each time that the relay starts.
pub type RunId = Int where it >= 0

// One run of the relay, whose sets are those from `first` until the next run's. A run never goes
// back, so its id and a position stand for just one history, however the log is cut or copied.
pub data Run { id: RunId, first: Position }

// What a station is given to ask from next. It names the latest position, and the run that stored
// the set there. If the station sent a list, it has only seen those satellites, so the point has
// the list's id too. If it has more pages to read, the point also says how far it has got.
pub type Point =
  | start
  | after(RunId, Position, ListId?)
  | partway(RunId, latest: Position, reached: Position)

pub fn Point.list_id(self) -> ListId? {
  :after(_, _, list_id) = self else return none
  list_id
}

pub type Catalog {
  pub readonly held: Map<Satellite, Change> = Map(),
  pub readonly latest: Position = 0,
  pub readonly runs: List<Run> = [],  // oldest first
  by_position: sorted.SortedMap<Int, Satellite> = sorted.SortedMap.new(),
}
  // A station is never given another satellite's orbit.
  claim every satellite, change in @held { change.set.satellite == satellite }
  claim every _, change in @held { 0 < change.position <= @latest }
  // So a checkpoint of the held sets is enough to bring back the latest position.
  claim @latest == 0 or @by_position.has(@latest)
  // The index lists exactly the sets that are held.
  claim @by_position.is_valid()
  claim every satellite, change in @held { @by_position.get(change.position) == satellite }
  claim every entry in @by_position.entries() { @held.get(entry.value)?.position == entry.key }
  // No satellite is ever dropped, or moved back to an older orbit, except as a log from before
  // runs were saved is replayed. A push begins a run before it stores anything.
  claim every method {
    every satellite: Satellite {
      if (old self).freshest(satellite) is some(was) {
        @freshest(satellite) is some(now)
          and (now == was
            or (now.epoch > was.epoch and now.number > was.number)
            or ((old self).is_before_runs() and before_runs.could_replace(was, now)))
      }
    }
  }

pub fn Catalog.new() -> Catalog { Catalog {} }

// Whether no run has been saved yet. A push begins one before it stores anything, so any set that's
// held or replayed until then is from the age that before_runs.stet describes.
pub fn Catalog.is_before_runs(self) -> Bool {
  claim result == (@runs.size == 0)

  @runs.is_empty()
}

// Whether this is the earlier catalog with that change stored in it, and nothing else different.
pub spec fn Catalog.is_after(self, earlier: Catalog, change: Change) -> Bool {
  @latest == change.position and @runs == earlier.runs and every satellite: Satellite {
    @held.get(satellite)
      == if satellite == change.set.satellite { some(change) } else { earlier.held.get(satellite) }
  }
}

// The same, for a run.
pub spec fn Catalog.has_begun(self, earlier: Catalog, run: Run) -> Bool {
  @runs == earlier.runs + [run] and identical(@held, earlier.held) and @latest == earlier.latest
}

pub spec fn Catalog.may_store(self, change: Change) -> Bool {
  change.position > @latest
    and (@staleness(change.set) is none
      or (@is_before_runs()
        and @freshest(change.set.satellite) is some(held)
        and before_runs.could_replace(held, change.set)))
}

// Whether any build could have stored this next.
pub fn Catalog.can_replay(self, change: Change) -> Bool {
  claim result == @may_store(change)

  if change.position <= @latest { return false }
  stale = @staleness(change.set) else return true
  stale is :epoch
    and @is_before_runs()
    and @freshest(change.set.satellite) is some(held)
    and before_runs.seemed_later(change.set.epoch, held.epoch)
}

pub fn Catalog.freshest(self, satellite: Satellite) -> read ElementSet? {
  claim if result is some(set) { set.satellite == satellite }

  (try @held.get(satellite)).set
}

// Returns none if the set may be stored.
pub fn Catalog.staleness(self, offered: ElementSet) -> Stale? {
  claim if @freshest(offered.satellite) is some(held) {
    (result is some(:epoch | :both)) == (offered.epoch <= held.epoch)
      and (result is some(:number | :both)) == (offered.number <= held.number)
  } else {
    result is none
  }

  held = try @freshest(offered.satellite)
  match (offered.epoch > held.epoch, offered.number > held.number) {
    (true, true) => none
    (false, true) => :epoch
    (true, false) => :number
    (false, false) => :both
  }
}

pub fn Catalog.store(edit self, take change: Change) {
  // So the set advances, and comes after every point that a station has been given.
  proved require @may_store(change)

  claim @is_after(old self, old change)

  (satellite, position) = (change.set.satellite, change.position)
  if @held.put(satellite, change) is some(replaced) { _ = @by_position.remove(replaced.position) }
  _ = @by_position.put(position, satellite)
  @latest = position
}

pub fn Catalog.begin(edit self, run: Run) {
  claim @has_begun(old self, run)

  @runs.push(run)
}

// Returns none for sets that were saved before runs were.
pub fn Catalog.run_at(self, position: Int) -> RunId? {
  @runs.last_where(run => run.first <= position)?.id
}

// A point names the run that stored the latest set, so none can be given while this is true.
pub fn Catalog.has_sets_without_a_run(self) -> Bool { @latest > 0 and @run_at(@latest) is none }

// Whether every set that the other catalog has stored was stored in this one too, going by what a
// run and a position stand for.
pub spec fn Catalog.has_history_of(self, other: Catalog) -> Bool {
  other.latest == 0
    or (other.latest <= @latest and @run_at(other.latest) == other.run_at(other.latest))
}

// Where to go on from. Returns none unless this catalog's history has every change that had been
// made when the point was given.
pub fn Catalog.position_of(self, point: Point) -> Position? {
  (run, latest, reached) = match point {
    :start => return 0
    :after(run, latest, _) => (run, latest, latest)
    :partway(run, latest, reached) => (run, latest, reached)
  }

  if reached <= latest <= @latest and @run_at(latest) == run { reached } else { none }
}

pub fn Catalog.point_at(self, position: Position, list_id: ListId?) -> Point {
  proved require not @has_sets_without_a_run()

  // A list has only one page.
  proved require position == @latest or (position < @latest and list_id is none)

  claim never panics
  claim @position_of(result) == position
  claim if position > 0 { result.list_id() == list_id }

  if @latest == 0 { return :start }
  run = @run_at(@latest) else panic("the latest set has a run")
  if position < @latest { :partway(run, @latest, position) } else { :after(run, @latest, list_id) }
}

// The sets that changed after one position and up to `until`, which is where to ask from next.
pub data Page { changes: List<Change>, until: Position, has_more: Bool }

pub type PageSize = Int where it > 0

pub spec fn is_oldest_first(changes: [Change]) -> Bool {
  every i in 0..changes.size {
    every j in 0..i { changes[j].position < changes[i].position }
  }
}

// Lists the oldest changes first. A set that has been replaced isn't listed.
pub fn Catalog.changes_after(self, since: Position, max_changes: PageSize) -> Page {
  // A station that goes on from `until` misses nothing.
  claim every _, change in @held {
    if since < change.position <= result.until { result.changes.has(change) }
  }

  claim if result.has_more { since < result.until < @latest } else { result.until == @latest }
  claim if result.has_more { result.changes.size == max_changes }
  claim every change in result.changes {
    change.position > since and @held.get(change.set.satellite) == change
  }

  claim result.changes.size <= max_changes
  claim is_oldest_first(result.changes)

  // No set comes twice, in this page or in the one that begins at `until`.
  claim every i in 0..result.changes.size {
    every j in 0..i {
      result.changes[j].set.satellite != result.changes[i].set.satellite
    }
  }

  claim every change in result.changes { change.position <= result.until }

  var changes = List<Change>(), until = since
  for entry in @by_position.iter().greater_than(since) {
    // The entries that are left are those of the held sets after `until`, in order.
    invariant _rest.is_valid() and not _rest.is_reversed() and sorted.is_ascending(_rest.entries())
    invariant every left in _rest.entries() {
      until < left.key and @held.get(left.value)?.position == left.key
    }

    invariant every _, held in @held {
      if held.position > until {
        any left in _rest.entries() {
          left.key == held.position and left.value == held.set.satellite
        }
      }
    }

    // The page so far has all the held sets up to `until`.
    invariant every _, held in @held {
      if since < held.position <= until { changes.has(held) }
    }

    // It has no others.
    invariant every listed in changes {
      since < listed.position <= until and @held.get(listed.set.satellite) == listed
    }

    // They're in order, and fit in a page.
    invariant is_oldest_first(changes) and changes.size <= max_changes
    invariant since <= until and (changes.size == 0 or since < until <= @latest)

    if changes.size == max_changes { return Page { changes, until, has_more: true } }
    change = @held.get(entry.value) else panic("the index lists only sets that are held")
    changes.push(change)
    until = change.position
  }

  Page { changes, until: @latest, has_more: false }
}

// The same for just these satellites, in one page. It looks each of them up, so it takes no longer
// however many others have changed.
pub fn Catalog.listed_changes_after(self, since: Position, satellites: [Satellite]) -> Page {
  claim result.until == @latest and not result.has_more
  claim every satellite, change in @held {
    if satellites.has(satellite) and change.position > since { result.changes.has(change) }
  }

  claim every change in result.changes {
    satellites.has(change.set.satellite)
      and change.position > since
      and @held.get(change.set.satellite) == change
  }

  claim is_oldest_first(result.changes)
  claim result.changes.all_distinct(change => change.set.satellite)

  listed = in_order(satellites)
  var changes = List<Change>()
  for at, satellite in listed {
    // The changes so far are those of just the satellites that are done, once each.
    invariant every done in listed[..at] {
      if @held.get(done) is some(held) and held.position > since { changes.has(held) }
    }

    invariant every found in changes {
      listed[..at].has(found.set.satellite)
        and found.position > since
        and @held.get(found.set.satellite) == found
    }

    invariant changes.all_distinct(found => found.position)

    if @held.get(satellite) is some(change) and change.position > since { changes.push(change) }
  }

  changes.sort_by_int(change => change.position)
  prove changes.all_distinct(change => change.position)
  Page { changes, until: @latest, has_more: false }
}

pub fn Catalog.page_for(self, scope: Scope, since: Position, max_changes: PageSize) -> Page {
  match scope {
    :everything => @changes_after(since, max_changes)
    :only(satellites) => @listed_changes_after(since, satellites)
  }
}

// Whether a page from this position would leave out any held set of the scope's.
pub fn Catalog.would_skip_any(self, scope: Scope, since: Position) -> Bool {
  claim result
    == any satellite, change in @held { scope.has(satellite) and change.position <= since }

  // If any set would be left out then the oldest would, and a page from the start begins with that.
  first_page = @page_for(scope, since: 0, max_changes: 1)
  first_page.changes.first() is some(oldest) and oldest.position <= since
}

pub data Snapshot { runs: List<Run>, changes: List<Change> }

// Every run and every set that's held, oldest first. No set is ever removed, so the last has the
// latest position.
pub fn Catalog.snapshot(self) -> Snapshot {
  claim result.runs == @runs
  claim every _, change in @held { result.changes.has(change) }
  claim every change in result.changes { @held.get(change.set.satellite) == change }
  claim is_oldest_first(result.changes)
  claim (result.changes.last()?.position else 0) == @latest

  page = @changes_after(0, Int.max_value())
  Snapshot { runs: @runs, changes: take page.changes }
}
