// A slow, obvious relay, written from SPEC.md and README.md. It calls none of the real one's code.
import ./samples { push_request, Sample, sample }

// With so few values, generated requests often name the same satellite, or tie.
pub type Satellite = Int where 1 <= it <= 2
pub type Few = Int where 1 <= it <= 4
pub type Point = Int where 0 <= it <= 4

pub type Request = push(satellite: Satellite, day: Few, number: Few) | pull_both | since(Point)

pub fn Request.text(self) -> Text {
  match self {
    :push(satellite, day, number) => push_request([sample(satellite, day, number)])
    :pull_both => "PULL 1 2\n"
    :since(point) => "SINCE {point}\n"
  }
}

// Every set that was ever stored, oldest first.
pub data Model { history: List<Sample> = [] }

pub fn Model.answer(edit self, request: Request) -> Text {
  match request {
    :push(satellite, day, number) => @push(sample(satellite, day, number))
    :pull_both => "{@pull(1)}{@pull(2)}END\n"
    :since(point) => @since(point)
  }
}

fn Model.push(edit self, set: Sample) -> Text {
  earlier = @history.filter(each => each.satellite == set.satellite)
  var failed = List<Text>()
  if earlier.any(each => each.day >= set.day) { failed.push("epoch") }
  if earlier.any(each => each.number >= set.number) { failed.push("element-number") }
  if not failed.is_empty() {
    return "REFUSED {set.satellite} {failed.join(",")} not-advanced\n"
  }

  @history.push(set)
  "STORED {set.satellite}\n"
}

fn Model.pull(self, satellite: Int) -> Text {
  set = @history.last_where(each => each.satellite == satellite) else return "NONE {satellite}\n"
  set.lines()
}

fn Model.since(self, point: Int) -> Text {
  if point > @history.size { return "UNKNOWN-POINT\n" }
  var reply = ""
  for i, set in @history {
    is_replaced = @history[i + 1..].any(later => later.satellite == set.satellite)
    if i >= point and not is_replaced { reply.add(set.lines()) }
  }

  reply + "END {@history.size}\n"
}
