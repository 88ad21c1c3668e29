// A slow, obvious relay, written from SPEC.md and README.md. It calls none of the real one's code.
import ./samples { split_point, with_check_digit }

// With so few values, generated requests often name the same satellite, or tie.
pub type Satellite = Int where 1 <= it <= 2

// A later epoch has a higher rank. Their spellings would sort in another order. A scene begins on
// 1 March 2027, so only the last is more than 14 days ahead.
pub table Epoch | spelling: Str                 | rank: Int {
  before_1970   | "1969-12-31T23:59:59.999999Z" | 0
  morning       | "2027-01-08T00:30:00+13:00"   | 1
  noon          | "2027-01-07T12:00:00Z"        | 2
  noon_in_paris | "2027-01-07T13:00:00+0100"    | 2
  just_after    | "2027-01-07T12:00:00.000001Z" | 3
  afternoon     | "2027-01-06T23:30:00-13"      | 4
  next_week     | "2027-03-08T00:00:00Z"        | 5
  last          | "9999-12-31T23:59:59Z"        | 6
}

pub table Number | spelling: Str         | rank: Int {
  zero           | "0"                   | 0
  nine           | "9"                   | 1
  ten            | "10"                  | 2
  padded_ten     | "010"                 | 2
  huge           | "9223372036854775806" | 3
  highest        | "9223372036854775807" | 4
}

pub data Orbit { satellite: Int, epoch: Epoch, number: Number }

fn Orbit.line_1(self) -> Text {
  with_check_digit("1 {@satellite} {@epoch.spelling} {@number.spelling}")
}

fn Orbit.line_2(self) -> Text {
  with_check_digit("2 {@satellite} -0.{@epoch.rank} {@number.name}")
}

pub fn Orbit.lines(self) -> Text { "{@line_1()}\n{@line_2()}\n" }

pub type Line = first | second

// One set of a push, which may have a wrong check digit on one of its lines.
pub data Offer { satellite: Satellite, epoch: Epoch, number: Number, damaged: Line? }

pub fn offer(satellite: Satellite, epoch: Epoch, number: Number, damaged: Line? = none) -> Offer {
  Offer { satellite, epoch, number, damaged }
}

fn Offer.orbit(self) -> Orbit {
  Orbit { satellite: @satellite, epoch: @epoch, number: @number }
}

fn Offer.lines(self) -> Text {
  orbit = @orbit()
  match @damaged {
    none => orbit.lines()
    some(:first) => "{with_wrong_digit(orbit.line_1())}\n{orbit.line_2()}\n"
    some(:second) => "{orbit.line_1()}\n{with_wrong_digit(orbit.line_2())}\n"
  }
}

fn with_wrong_digit(line: Str) -> Text {
  "{line[..line.size - 1]}{if line.ends_with("0") { "1" } else { "0" }}"
}

pub type Offers = List<Offer> where 1 <= it.size <= 3
pub type Few = Int where 0 <= it <= 4

pub type Request =
  | push_one(Satellite, Epoch, Number)
  | push(Offers)
  | pull_both
  | since(Few)   // One of the points that the client has, of which the first is 0.
  | follow       // The point that it was given last.
  | since_stray  // A point that it was never given.

// A request, and the point that it hands back if it's a SINCE.
pub data Sent { request: Request, point: Text = "" }

pub fn Request.sent_with(self, points: [Text]) -> Sent {
  point = match self {
    :push_one(_, _, _) | :push(_) | :pull_both => ""
    :since(i) => points[i % points.size]
    :follow => points[points.size - 1]
    :since_stray => "1"
  }

  Sent { request: self, point }
}

pub fn Sent.text(self) -> Text {
  match @request {
    :push_one(satellite, epoch, number) => "PUSH 1\n{offer(satellite, epoch, number).lines()}"
    :push(offers) => "PUSH {offers.size}\n{offers.map(each => each.lines()).join("")}"
    :pull_both => "PULL 1 2\n"
    :since(_) | :follow | :since_stray => "SINCE {@point}\n"
  }
}

pub data Model {
  history: List<Orbit> = [],                           // every set that was stored, oldest first
  covered: Map<Text, Int> = Map.of_pairs([("0", 0)]),  // how many of them each point comes after
}

// Carries out the request, and returns whether that's a right reply to it.
pub fn Model.explains(edit self, sent: Sent, reply: Str) -> Bool {
  match sent.request {
    :push_one(satellite, epoch, number) => reply == @push(offer(satellite, epoch, number))
    :push(offers) => reply == offers.map(each => @push(each)).join("")
    :pull_both => reply == "{@pull(1)}{@pull(2)}END\n"
    :since(_) | :follow | :since_stray => @explains_page(sent.point, reply)
  }
}

fn Model.push(edit self, set: Offer) -> Text {
  if set.damaged == :first { return "REFUSED {set.satellite} check-digit-1 invalid\n" }
  if set.damaged == :second { return "REFUSED {set.satellite} check-digit-2 invalid\n" }

  earlier = @history.filter(each => each.satellite == set.satellite)
  var failed = List<Text>()
  if earlier.any(each => each.epoch.rank >= set.epoch.rank) { failed.push("epoch") }
  if earlier.any(each => each.number.rank >= set.number.rank) { failed.push("element-number") }
  if not failed.is_empty() {
    return "REFUSED {set.satellite} {failed.join(",")} not-advanced\n"
  }

  if set.epoch == :last { return "REFUSED {set.satellite} epoch too-far-ahead\n" }
  @history.push(set.orbit())
  "STORED {set.satellite}\n"
}

fn Model.pull(self, satellite: Int) -> Text {
  set = @history.last_where(each => each.satellite == satellite) else return "NONE {satellite}\n"
  set.lines()
}

// The relay may give any word as a point, so long as one word always means the same.
fn Model.explains_page(edit self, point: Str, reply: Str) -> Bool {
  seen = @covered.get(point) else return reply == "UNKNOWN-POINT\n"
  var last_place = Map<Int, Int>()
  for i, set in @history { last_place[set.satellite] = i }
  changed = last_place.values().filter(i => i >= seen).sorted()

  sets = changed.first_items(1_000).map(i => @history[i].lines()).join("")
  (ending, until) = if changed.size > 1_000 {
    ("MORE", changed[999] + 1)
  } else {
    ("END", @history.size)
  }

  (page, given) = split_point(reply)
  page == "{sets}{ending}\n"
    and given is some(word)
    and @covered.get_or_insert(word, until) == until
}
