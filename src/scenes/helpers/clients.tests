// What trackers and stations send in a scene.
import server/scenarios { write_bytes }
import ../../samples { push_request, Sample, split_point, Tle }

with scenarios

// Sends text on the named connection, which stays open, and returns the reply.
pub fn send(connection: Str, text: Str) -> Text {
  write_bytes(connection, text, 40s).bytes().utf8_lossy()
}

// Like `send`, but closes the connection afterwards, so that the next call works after a restart.
pub fn call(connection: Str, request: Str) -> Text {
  reply = write_bytes(connection, request, 40s)
  if not reply.is_closed() { scenarios.close(connection) }
  reply.bytes().utf8_lossy()
}

pub fn push(sets: [Sample]) -> Text { call("tracker", push_request(sets)) }

pub fn push_standard(sets: [Tle]) -> Text {
  call("tracker", "PUSH {sets.size}\n{sets.map(set => set.lines()).join("")}")
}

// Pushes these in as few requests as it can, and expects each to be stored.
pub fn store(sets: [Sample]) {
  for batch in sets.chunks(1_000) {
    expect push(batch) == batch.map(set => "STORED {set.satellite}\n").join("")
  }
}

// Each is synced before the next is sent.
pub fn store_one_by_one(sets: [Sample]) {
  for set in sets { store([set]) }
}

// The form that a station asks for its sets in, and what that adds to the request's name.
pub table Form | suffix: Str {
  own          | ""
  tle          | "-TLE"
}

pub fn pull(satellites: Str, form: Form = :own) -> Text {
  call("station", "PULL{form.suffix} {satellites}\n")
}

// A reply to SINCE. Its text leaves out the point that was given, which no test can foresee.
pub data Answer { text: Text, given: Text? }

pub fn Answer.point(self) -> Text { copy @given else panic("no point was given") }

pub fn since(point_and_list: Str, form: Form = :own) -> Answer {
  (text, given) = split_point(call("station", "SINCE{form.suffix} {point_and_list}\n"))
  expect (given is not none) == (text.ends_with("END\n") or text.ends_with("MORE\n"))
  Answer { text, given }
}
