// A slow, obvious relay, written from SPEC.md and README.md. It calls none of the real one's code.
import ./samples { set_b, split_point, with_check_digit }

// With so few values, generated requests often name the same satellite, or tie.
pub type Satellite = Int where 1 <= it <= 2

// A later epoch has a higher rank. Their spellings would sort in another order. A scene begins on
// 1 March 2027, so only the last two are more than 14 days ahead. `day` is how a standard set
// writes an epoch, and is empty for those that are only pushed in the relay's own form.
pub table Epoch | spelling: Str                 | day: Str         | rank: Int {
  before_1970   | "1969-12-31T23:59:59.999999Z" | ""               | 0
  standard_1999 | "1999-12-31T18:00:00.000000Z" | "99365.75000000" | 1
  morning       | "2027-01-08T00:30:00+13:00"   | ""               | 2
  noon          | "2027-01-07T12:00:00Z"        | ""               | 3
  noon_in_paris | "2027-01-07T13:00:00+0100"    | ""               | 3
  standard_noon | "2027-01-07T12:00:00.000000Z" | "27007.50000000" | 3
  just_after    | "2027-01-07T12:00:00.000001Z" | ""               | 4
  standard_next | "2027-01-07T12:00:00.000864Z" | "27  7.50000001" | 5
  afternoon     | "2027-01-06T23:30:00-13"      | ""               | 6
  next_week     | "2027-03-08T00:00:00Z"        | ""               | 7
  standard_last | "2056-12-31T00:00:00.000000Z" | "56366.00000000" | 8
  last          | "9999-12-31T23:59:59Z"        | ""               | 9
}

pub table Number | spelling: Str         | rank: Int {
  zero           | "0"                   | 0
  nine           | "9"                   | 1
  ten            | "10"                  | 2
  padded_ten     | "010"                 | 2
  huge           | "9223372036854775806" | 3
  highest        | "9223372036854775807" | 4
}

pub data Orbit { satellite: Int, epoch: Epoch, number: Number }

// An orbit is pushed as a standard set if its epoch and its number can be written in one.
fn Orbit.is_standard(self) -> Bool { @epoch.day != "" and @number.spelling.size <= 4 }

fn Orbit.as_pushed(self) -> (Text, Text) {
  if not @is_standard() {
    return (
      with_check_digit("1 {@satellite} {@epoch.spelling} {@number.spelling}"),
      with_check_digit("2 {@satellite} -0.{@epoch.rank} {@number.name}"),
    )
  }

  set = set_b.with_satellite(@satellite.zero_pad(5))
    .with_epoch(@epoch.day)
    .with_number(@number.spelling.pad_start(4))
  (set.line_1, set.line_2)
}

pub fn Orbit.lines(self) -> Text {
  (line_1, line_2) = @as_pushed()
  "{line_1}\n{line_2}\n"
}

fn Orbit.as_served(self, wants_standard: Bool) -> Text {
  if wants_standard == @is_standard() { return @lines() }
  if wants_standard { return "NO-TLE {@satellite}\n" }
  number = @number.spelling.to_int() else panic("it's a number")
  elements = "0.0412 75.1000 0001500 9.0000 360.0000 1.00270000 12 .00000000 00000+0 00000+0"
  with_check_digit("1 {@satellite} {@epoch.spelling} {number}")
    + "\n"
    + with_check_digit("2 {@satellite} {elements}")
    + "\n"
}

pub type Line = first | second

// One set of a push, which may have a wrong check digit on one of its lines.
pub data Offer { satellite: Satellite, epoch: Epoch, number: Number, damaged: Line? }

pub fn offer(satellite: Satellite, epoch: Epoch, number: Number, damaged: Line? = none) -> Offer {
  Offer { satellite, epoch, number, damaged }
}

fn Offer.orbit(self) -> Orbit {
  Orbit { satellite: @satellite, epoch: @epoch, number: @number }
}

fn Offer.lines(self) -> Text {
  (line_1, line_2) = @orbit().as_pushed()
  match @damaged {
    none => "{line_1}\n{line_2}\n"
    some(:first) => "{with_wrong_digit(line_1)}\n{line_2}\n"
    some(:second) => "{line_1}\n{with_wrong_digit(line_2)}\n"
  }
}

fn with_wrong_digit(line: Str) -> Text {
  "{line[..line.size - 1]}{if line.ends_with("0") { "1" } else { "0" }}"
}

pub type Offers = List<Offer> where 1 <= it.size <= 3
pub type Few = Int where 0 <= it <= 4

// The lists that a station may send. Only a relay with more than a page of sets holds 1,002.
pub table Listing | spelling: Str {
  one             | "1"
  two             | "2"
  both            | "1 2"
  both_respelled  | "2 001 2"
  two_and_last    | "1002 2"
}

fn Listing.satellites(self) -> List<Int> {
  Set.of(@spelling.words().map(word => word.to_int() else panic("it's a number"))).keys().sorted()
}

pub type Request =
  | push_one(Satellite, Epoch, Number)
  | push(Offers)
  | pull_both
  | since(Few)   // One of the points that the client has, of which the first is 0.
  | follow       // The point that it was given last.
  | since_stray  // A point that it was never given.
  | pull_tle
  | since_tle(Few)
  | follow_tle
  | since_listed(Few, Listing)
  | follow_listed(Listing)
  | follow_listed_tle(Listing)

// A request, and the point that it hands back if it's a SINCE.
pub data Sent { request: Request, point: Text = "" }

pub fn Request.sent_with(self, points: [Text]) -> Sent {
  point = match self {
    :push_one(_, _, _) | :push(_) | :pull_both | :pull_tle => ""
    :since(i) | :since_tle(i) | :since_listed(i, _) => points[i % points.size]
    :follow | :follow_tle | :follow_listed(_) | :follow_listed_tle(_) => points[points.size - 1]
    :since_stray => "1"
  }

  Sent { request: self, point }
}

// What a station that sent this would send with the point that it got.
pub fn Request.next_time(self) -> Request {
  match self {
    :since_listed(_, list) | :follow_listed(list) | :follow_listed_tle(list) => :follow_listed(list)
    else => :follow
  }
}

pub fn Sent.text(self) -> Text {
  match @request {
    :push_one(satellite, epoch, number) => "PUSH 1\n{offer(satellite, epoch, number).lines()}"
    :push(offers) => "PUSH {offers.size}\n{offers.map(each => each.lines()).join("")}"
    :pull_both => "PULL 1 2\n"
    :since(_) | :follow | :since_stray => "SINCE {@point}\n"
    :pull_tle => "PULL-TLE 1 2\n"
    :since_tle(_) | :follow_tle => "SINCE-TLE {@point}\n"
    :since_listed(_, list) | :follow_listed(list) => "SINCE {@point} {list.spelling}\n"
    :follow_listed_tle(list) => "SINCE-TLE {@point} {list.spelling}\n"
  }
}

// How many stored sets a point comes after, and the list that it was given for, if any.
pub data Seen { count: Int = 0, list: List<Int>? = none }

pub data Model {
  history: List<Orbit> = [],  // every set that was stored, oldest first
  covered: Map<Text, Seen> = Map.of_pairs([("0", Seen {})]),
}

// Carries out the request, and returns whether that's a right reply to it.
pub fn Model.explains(edit self, sent: Sent, reply: Str) -> Bool {
  match sent.request {
    :push_one(satellite, epoch, number) => reply == @push(offer(satellite, epoch, number))
    :push(offers) => reply == offers.map(each => @push(each)).join("")
    :pull_both => reply == @pull_both(wants_standard: false)
    :pull_tle => reply == @pull_both(wants_standard: true)
    :since(_) | :follow | :since_stray => @explains_page(sent.point, reply, wants_standard: false)
    :since_tle(_) | :follow_tle => @explains_page(sent.point, reply, wants_standard: true)
    :since_listed(_, list) | :follow_listed(list) =>
      @explains_page(sent.point, reply, wants_standard: false, list: list.satellites())
    :follow_listed_tle(list) =>
      @explains_page(sent.point, reply, wants_standard: true, list: list.satellites())
  }
}

fn Model.push(edit self, set: Offer) -> Text {
  if set.damaged == :first { return "REFUSED {set.satellite} check-digit-1 invalid\n" }
  if set.damaged == :second { return "REFUSED {set.satellite} check-digit-2 invalid\n" }

  earlier = @history.filter(each => each.satellite == set.satellite)
  var failed = List<Text>()
  if earlier.any(each => each.epoch.rank >= set.epoch.rank) { failed.push("epoch") }
  if earlier.any(each => each.number.rank >= set.number.rank) { failed.push("element-number") }
  if not failed.is_empty() {
    return "REFUSED {set.satellite} {failed.join(",")} not-advanced\n"
  }

  if set.epoch is :standard_last | :last { return "REFUSED {set.satellite} epoch too-far-ahead\n" }
  @history.push(set.orbit())
  "STORED {set.satellite}\n"
}

fn Model.pull_both(self, wants_standard: Bool) -> Text {
  "{@pull(1, wants_standard)}{@pull(2, wants_standard)}END\n"
}

fn Model.pull(self, satellite: Int, wants_standard: Bool) -> Text {
  set = @history.last_where(each => each.satellite == satellite) else return "NONE {satellite}\n"
  set.as_served(wants_standard)
}

// The relay may give any word as a point, so long as one word always means the same.
fn Model.explains_page(
  edit self,
  point: Str,
  reply: Str,
  wants_standard: Bool,
  list: List<Int>? = none,
) -> Bool {
  seen = @covered.get(point) else return reply == "UNKNOWN-POINT\n"
  var last_place = Map<Int, Int>()
  for i, set in @history {
    if list is some(satellites) and not satellites.has(set.satellite) { continue }
    last_place[set.satellite] = i
  }

  changed = last_place.values().filter(i => i >= seen.count).sorted()
  if seen.list is not none and seen.list != list and changed.size < last_place.size {
    return reply == "UNKNOWN-POINT\n"
  }

  sets = changed.first_items(1_000).map(i => @history[i].as_served(wants_standard)).join("")
  (ending, until) = if changed.size > 1_000 {
    ("MORE", changed[999] + 1)
  } else {
    ("END", @history.size)
  }

  now_seen = if until == 0 { Seen {} } else { Seen { count: until, list } }
  (page, given) = split_point(reply)
  page == "{sets}{ending}\n"
    and given is some(word)
    and @covered.get_or_insert(word, now_seen) == now_seen
}
