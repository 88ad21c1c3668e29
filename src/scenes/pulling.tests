// Asking for satellites by number.
import server/scenarios
import ../main { with_relay }
import ../samples { lines_of, sample }
import ./helpers/clients { pull, push }

with scenarios

test "a pull gives the freshest set for each satellite, in the order asked" {
  with_relay(() => {
    (older, newer, other) = (sample(5, 1, 1), sample(5, 2, 2), sample(6, 1, 1))
    _ = push([older, other, newer])
    expect pull("6 7 00005 6") == "{other.lines()}NONE 7\n{lines_of([newer, other])}END\n"
  })
}

test "a pull may name 1,000 satellites, and no more" {
  with_relay(() => {
    expect pull(" 999999999".repeat(1_000)) == "NONE 999999999\n".repeat(1_000) + "END\n"
    expect pull(" 5".repeat(1_001)) == "ERROR bad-request\n"
    expect pull(" 999999999".repeat(1_000), :tle) == "NONE 999999999\n".repeat(1_000) + "END\n"
    expect pull(" 5".repeat(1_001), :tle) == "ERROR bad-request\n"
  })
}
