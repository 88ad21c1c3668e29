// A log from before runs were saved has sets but no record of a run, and its points were plain
// numbers. That's the only age of data that needs code of its own, which is:
// - `records.RecordV1`, which is how its sets were saved.
// - `State.adopt_sets_from_before_runs`, which gives them a run, so that they can have points.
// - This module. Some builds of that age took a leap second for the second after it, so they could
//   store a set whose epoch isn't later by today's order. A replay has to keep those.
must not panic

import ./element_set { ElementSet, Epoch }

pub spec fn could_replace(was: ElementSet, now: ElementSet) -> Bool {
  now.number > was.number
    and (now.epoch.seconds - was.epoch.seconds) * 1_000_000 > was.epoch.micros - now.epoch.micros
}

// Whether those builds took this epoch to be later than the held one.
pub fn seemed_later(epoch: Epoch, held: Epoch) -> Bool {
  ignoring_leap_seconds(epoch) > ignoring_leap_seconds(held)
}

// In microseconds. A leap second has a million or more of those, which carry into the next second.
fn ignoring_leap_seconds(epoch: Epoch) -> i128 { i128(epoch.seconds) * 1_000_000 + epoch.micros }
