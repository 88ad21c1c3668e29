// Following a list of satellites.
import server/scenarios { wait }
import ../main { with_relay, with_relay_in_january }
import ../model
import ../samples { a_in_own_form, from_to, lines_of, Sample, sample, set_a, sets_for }
import ./helpers/clients {
  call, Form, pull, push, push_standard, send, since, store, store_one_by_one,
}
import ./helpers/folder { back_up }
import ./helpers/machine { restart }

with scenarios

fn listed(satellites: [Int]) -> Text { satellites.map(each => "{each}").join(" ") }

// The list 7 9 11 gets these changes from the earlier point, however it's spelled, and none from
// the later.
fn expect_list_goes_on(earlier: Str, changes: [Sample], later: Str) {
  for list in ["7 9 11", "11 9 007 7"] {
    expect since("{earlier} {list}").text == "{lines_of(changes)}END\n"
  }

  expect since("{later} 7 9 11").text == "END\n"
}

test "a list gets the changes of just its satellites, oldest first, through restarts" {
  with_relay_in_january(() => {
    store(sets_for([9, 5, 7]))
    first = since("0 7 9 11")
    expect first.text == "{lines_of(sets_for([9, 7]))}END\n"
    earlier = first.point()
    expect since("{earlier} 7 9 11").text == "END\n"
    expect since("0").text == "{lines_of(sets_for([9, 5, 7]))}END\n"

    store(sets_for([5, 7], 2))
    changes = [sample(11, 1, 1), sample(7, 3, 3)]
    store_one_by_one(changes)
    expect push([sample(9, 1, 1)]) == "REFUSED 9 epoch,element-number not-advanced\n"
    later = since("{earlier} 7 9 11").point()
    expect_list_goes_on(earlier, changes, later)

    restart(:killed)
    expect_list_goes_on(earlier, changes, later)

    store(sets_for([5], 3))  // No checkpoint is due until this run has stored a set.
    wait(2h)
    expect scenarios.count_files_containing(sample(7, 1, 1).line_1()) == 0
    restart(:terminated)
    expect_list_goes_on(earlier, changes, later)
  })
}

test "a list's sets come in the form that's asked for, and its point works with either" {
  with_relay_in_january(() => {
    expect push_standard([set_a]) == "STORED 25544\n"
    store(sets_for([5, 7]))
    first = since("0 7 25544", :tle)
    expect first.text == "{set_a.lines()}NO-TLE 7\nEND\n"
    p = first.point()
    expect since("0 7 25544").text == "{a_in_own_form}{sample(7, 1, 1).lines()}END\n"
    store(sets_for([7], 2))
    expect since("{p} 7 25544").text == "{sample(7, 2, 2).lines()}END\n"
  })
}

test "a list may name 1,000 satellites and no more, and never gets MORE" {
  with_relay_in_january(() => {
    store(sets_for(from_to(1, 2_500)))
    expect since("0 2500 1").text == "{lines_of(sets_for([1, 2_500]))}END\n"
    thousand = from_to(1_001, 2_000)
    expect since("0 {listed(thousand)}").text == "{lines_of(sets_for(thousand))}END\n"
    for too_many in [listed(from_to(1_001, 2_001)), " 5".repeat(1_001)] {
      for (point, form) in [("0", Form.own), ("0", :tle), ("nonsense", :own)] {
        expect since("{point} {too_many}", form).text == "ERROR bad-request\n"
      }
    }

    longest = " 999999999".repeat(1_000)
    expect since("{"x".repeat(64)}{longest}", :tle).text == "UNKNOWN-POINT\n"
    expect since("0{longest}{longest}").text == "ERROR line-too-long\n"
  })
}

test "a listed satellite comes once its first set is stored" {
  with_relay_in_january(() => {
    first = since("0 7")
    expect first.text == "END\n"
    p = first.point()
    store(sets_for([5, 7]))
    expect since("{p} 7").text == "{sample(7, 1, 1).lines()}END\n"
    expect since("nonsense 7").text == "UNKNOWN-POINT\n"
  })
}

test "a station that adds a satellite, or stops sending a list, is told to start again" {
  with_relay_in_january(() => {
    store(sets_for([5, 7, 9]))
    first = since("0 7 9")
    expect first.text == "{lines_of(sets_for([7, 9]))}END\n"
    p = first.point()
    if each(false, true) { restart(:killed) }
    for request in ["SINCE {p} 5 7 9", "SINCE {p} 5 7", "SINCE-TLE {p} 5", "SINCE {p}"] {
      expect send("other", "{request}\n") == "UNKNOWN-POINT\n"
    }

    expect since("0 5 7 9").text == "{lines_of(sets_for([5, 7, 9]))}END\n"
    expect since("{p} 9 7").text == "END\n"
  })
}

test "another list's point works once all that's asked for has changed, and not before" {
  with_relay_in_january(() => {
    store(sets_for([5, 7]))
    first = since("0 5 7")
    expect first.text == "{lines_of(sets_for([5, 7]))}END\n"
    p = first.point()
    expect since("{p} 11").text == "END\n"
    expect since("{p} 7").text == "UNKNOWN-POINT\n"

    store(sets_for([7], 2))
    second = since("{p} 7 11")
    expect second.text == "{sample(7, 2, 2).lines()}END\n"
    q = second.point()
    expect since("{q} 7 11").text == "END\n"
    expect since(p).text == "UNKNOWN-POINT\n"

    store(sets_for([5], 2))
    third = since(p)
    expect third.text == "{lines_of(sets_for([7, 5], 2))}END\n"
    r = third.point()
    expect since("{r} 5").text == "END\n"
  })
}

test "a point from between two pages works with a list" {
  with_relay_in_january(() => {
    store(sets_for(from_to(1, 1_001)))
    expect since("{since("0").point()} 1000 1001").text == "{sample(1_001, 1, 1).lines()}END\n"
  })
}

test "asking with a list saves nothing, and changes no other station's replies" {
  with_relay_in_january(() => {
    store(sets_for([5, 7]))
    p = since("0 5").point()
    store(sets_for([7], 2))
    others = ["SINCE 0\n", "SINCE {p} 5\n", "SINCE {p}\n", "SINCE-TLE 0 7\n", "PULL 5 7 9\n"]
    replies = others.map(request => call("other", request))
    files = back_up()

    for request in ["0 7 9", "{p} 5", "{p} 7", "{p} 5 7"] { _ = since(request) }
    expect others.map(request => call("other", request)) == replies
    expect back_up() == files
  })
}

// The model takes the rule on points and lists from README.md. This asks only that no harm is done.
test "however a station changes its list, it ends up with the freshest set of each satellite" (
  rounds: List<(model.Satellite?, model.Listing?)>,
) {
  with_relay(() => {
    var point: Text = "0", received = ""
    for i, (pushed, list) in rounds.first_items(20) {
      if pushed is some(satellite) { store_one_by_one([sample(satellite, i + 1, i + 1)]) }
      named: Str = list?.spelling else ""
      if since("{point} {named}").text == "UNKNOWN-POINT\n" { point = "0" }
      answer = since("{point} {named}")
      received += answer.text
      point = answer.point()

      for line in pull(if list is none { "1 2" } else { named }).lines() {
        expect line.starts_with("NONE") or received.contains("{line}\n")
      }
    }
  })
}
