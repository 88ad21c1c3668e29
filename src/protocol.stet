// The words of requests and replies, which README.md describes.
import ./catalog { Point, Position, RunId }
import ./conversion
import ./element_set { ElementSet, Satellite }
import ./relay { News, Refusal }
import ./scope { ListId, Scope }
import ./tle

// The most sets in one request or one reply.
pub const max_sets = 1_000

pub type SetCount = Int where 1 <= it <= max_sets

// The form that a station asks for its sets in.
pub type Form = own | standard

// The first line of a request. A push goes on with two lines for each set. A SINCE has no point if
// its word isn't one.
pub type Request = push(SetCount) | pull(List<Satellite>, Form) | since(Point?, Scope, Form)

pub fn parse_request(line: Str) -> Request? {
  // A request is carried out for what the client wrote.
  claim if result is some(request) {
    written = line.bytes.word_list()
    match request {
      :push(count) => are_words_of(written, "PUSH", [count])
      :pull(satellites, :own) => are_words_of(written, "PULL", satellites)
      :pull(satellites, :standard) => are_words_of(written, "PULL-TLE", satellites)
      :since(point, scope, form) => written.size >= 2
        and written[0] == (if form == :own { "SINCE" } else { "SINCE-TLE" })
        and point == parse_point(written[1])
        and match scope {
          :everything => written.size == 2
          :only(satellites) => 1 <= satellites.size <= 1_000
            and written.size == 2 + satellites.size
            and every i, satellite in satellites { written[2 + i].parse_digits(10) == satellite }
        }
    }
  }

  words = line.words().list()
  match words {
    ["PUSH", count] => :push(try SetCount.of(try count.parse_digits(10)))
    ["PULL", _, ..] => :pull(try parse_satellites(words[1..]), :own)
    ["PULL-TLE", _, ..] => :pull(try parse_satellites(words[1..]), :standard)
    ["SINCE", point, ..] => :since(parse_point(point), try parse_scope(words[2..]), :own)
    ["SINCE-TLE", point, ..] => :since(parse_point(point), try parse_scope(words[2..]), :standard)
    else => none
  }
}

spec fn are_words_of(written: [[u8]], name: [u8], numbers: [Int]) -> Bool {
  written.size == 1 + numbers.size
    and written[0] == name
    and every i, number in numbers { written[1 + i].parse_digits(10) == number }
}

// No point but the start is a plain number, since those were given out before runs were saved.
fn point_word(point: Point) -> Text {
  claim parse_point(result) == point
  claim result.size <= 64 and every byte in result.bytes { '!' <= byte <= '~' }

  match point {
    :start => "0"
    :after(run, position, none) => "{run}-{position}"
    :after(run, position, some(list_id)) => "{run}-{position}-{list_id}"
    :partway(run, latest, reached) => "{run}-{latest}+{reached}"
  }
}

fn parse_point(word: [u8]) -> Point? {
  if word.parse_digits(10) == 0 { return :start }
  (first, rest) = word.cut('-')
  run = try RunId.of(try first.parse_digits(10))
  if (try rest).cut('+') is (latest, some(reached)) {
    return :partway(run, try parse_position(latest), try parse_position(reached))
  }

  (position, list_id) = (try rest).cut('-')
  :after(
    run,
    try parse_position(position),
    if list_id is some(digits) { some(try ListId.of(try digits.parse_digits(10))) } else { none },
  )
}

fn parse_position(word: [u8]) -> Position? { Position.of(try word.parse_digits(10)) }

fn parse_scope(words: [Str]) -> Scope? {
  if words.is_empty() { :everything } else { :only(try parse_satellites(words)) }
}

fn parse_satellites(words: [Str]) -> List<Satellite>? {
  if words.size > max_sets { return none }
  var satellites = List<Satellite>()
  for word in words { satellites.push(try element_set.parse_satellite(word)) }
  satellites
}

// What became of one set of a push. The satellite is none if it couldn't be read.
pub data Outcome { satellite: Satellite?, refusal: Refusal? }

pub fn Outcome.satellite_word(self) -> Text {
  if @satellite is some(satellite) { "{satellite}" } else { "?" }
}

// The field that failed, and what's wrong with it.
pub fn explain(refusal: Refusal) -> (Str, Str) {
  match refusal {
    :invalid(field) => (field.label, "invalid")
    :stale(:epoch) => ("epoch", "not-advanced")
    :stale(:number) => ("element-number", "not-advanced")
    :stale(:both) => ("epoch,element-number", "not-advanced")
    :too_far_ahead => ("epoch", "too-far-ahead")
    :no_room => ("satellite", "no-room")
    :not_saved => ("storage", "unavailable")
  }
}

pub fn push_reply(outcome: Outcome) -> Text {
  claim result.starts_with("STORED ") == (outcome.refusal is none)
  claim if outcome.satellite is some(satellite) {
    match outcome.refusal {
      none => result == "STORED {satellite}\n"
      some(:stale(:epoch)) => result == "REFUSED {satellite} epoch not-advanced\n"
      some(:stale(:number)) => result == "REFUSED {satellite} element-number not-advanced\n"
      some(:stale(:both)) => result == "REFUSED {satellite} epoch,element-number not-advanced\n"
      some(:invalid(field)) => result == "REFUSED {satellite} {field.label} invalid\n"
      some(:too_far_ahead) => result == "REFUSED {satellite} epoch too-far-ahead\n"
      some(:no_room) => result == "REFUSED {satellite} satellite no-room\n"
      some(:not_saved) => result == "REFUSED {satellite} storage unavailable\n"
    }
  }

  refusal = outcome.refusal else return "STORED {outcome.satellite_word()}\n"
  (field, problem) = explain(refusal)
  "REFUSED {outcome.satellite_word()} {field} {problem}\n"
}

// What a station that asked for this form is sent for a set.
spec fn as_sent(set: ElementSet, form: Form) -> [u8] {
  opaque
  as_pushed = set.line_1.bytes + "\n" + set.line_2.bytes + "\n"
  match (form, tle.is_marked_standard(set.line_1)) {
    (:own, false) | (:standard, true) => as_pushed
    (:own, true) => conversion.line_1_for(set) + "\n" + conversion.line_2_for(set) + "\n"
    (:standard, false) => "NO-TLE {set.satellite}\n"
  }
}

spec fn pull_entry(satellite: Satellite, found: ElementSet?, form: Form) -> [u8] {
  if found is some(set) { as_sent(set, form) } else { "NONE {satellite}\n" }
}

pub spec fn is_pull_reply(
  reply: [u8],
  satellites: [Satellite],
  sets: [ElementSet?],
  form: Form,
) -> Bool {
  sets.size == satellites.size
    and reply
      == range_list(0, sets.size).flat_map(i => pull_entry(satellites[i], sets[i], form)) + "END\n"
}

pub spec fn is_since_reply(reply: [u8], found: News?, form: Form) -> Bool {
  News { page, next } = found else return reply == "UNKNOWN-POINT\n"
  ending = if page.has_more { "MORE " } else { "END " }
  reply
    == page.changes.flat_map(change => as_sent(change.set, form))
      + ending
      + point_word(next).bytes
      + "\n"
}

pub fn pull_reply(satellites: [Satellite], sets: [ElementSet?], form: Form) -> Text {
  require sets.size == satellites.size
  claim is_pull_reply(result, satellites, sets, form)

  var reply = ""
  for i, found in sets {
    reply.add(if found is some(set) { lines_of(set, form) } else { "NONE {satellites[i]}\n" })
  }

  reply + "END\n"
}

pub fn since_reply(found: News?, form: Form) -> Text {
  claim is_since_reply(result, found, form)

  News { page, next } = found else return "UNKNOWN-POINT\n"
  var reply = ""
  for change in page.changes { reply.add(lines_of(change.set, form)) }
  reply + (if page.has_more { "MORE " } else { "END " }) + point_word(next) + "\n"
}

fn lines_of(set: ElementSet, form: Form) -> Text {
  claim result.bytes == as_sent(set, form)

  if form is :standard and not set.is_standard() { return "NO-TLE {set.satellite}\n" }
  if form is :own and set.is_standard() {
    (line_1, line_2) = conversion.convert(set)
    return "{line_1}\n{line_2}\n"
  }

  "{set.line_1}\n{set.line_2}\n"
}
