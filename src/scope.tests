// These were worked out by another program. If one changes, stations lose their points.
test Scope.list_id {
  :everything               => none
  :only([7])                => 770351863383862631
  :only([11, 9, 7, 7])      => 6184295398154460662
  :only([999999999, 25544]) => 7841641934890364585
}

// Written one after another, or added up, some of these would pass for others.
const alike: List<Satellite> = [1, 2, 3, 12, 256, 258]

test "two lists have the same id exactly when they have the same satellites" {
  var lists = List<List<Satellite>>()
  for a in alike {
    for b in alike {
      lists += [[a, b]] + alike.map(c => List.filled_by(3, i => [a, b, c][i]))
    }
  }

  named = lists.map(list => (Scope.only(list).list_id(), Set.of(list)))
  for (id, satellites) in named {
    for (other_id, others) in named { expect (id == other_id) == (satellites == others) }
  }
}
