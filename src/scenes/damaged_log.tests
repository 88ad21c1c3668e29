// Which damage to the log stops a start, and which gets through.
import server/scenarios { checkpoint, kill, power_loss, send_sigterm, start, wait }
import ../main { with_relay }
import ../samples { lines_of, push_request, twenty_sets }
import ./helpers/clients { call, push, since, store_one_by_one }
import ./helpers/folder { Damage, damage, line_of, log_files, Spot }
import ./helpers/machine { exit_code_of_a_start }

with scenarios

test "after SIGTERM, a changed byte in any set or a log that's cut short gives exit code 4" {
  with_relay(() => {
    store_one_by_one(twenty_sets)
    send_sigterm()
    damage(line_of(twenty_sets[each(0, 10, 19)]), each(:changed_byte, :cut_off))
    expect exit_code_of_a_start() == 4
  })
}

type Place = Int where 0 <= it <= 1_500

test "after SIGTERM, whatever befalls the log's files, each start has every set or exits with 4" (
  damages: [Damage?; 2],
  places: [Place; 2],
  has_checkpoint: Bool,
) {
  with_relay(() => {
    _ = push(twenty_sets)
    if has_checkpoint { wait(2h) }
    send_sigterm()
    for i, file in log_files {
      if damages[i] is some(how) { damage(Spot { file, at: places[i] }, how) }
    }

    for _ in 0..2 {
      before = checkpoint()
      start([])
      if before.exit_codes() == [4] {
        expect damages.any(how => how is not none)
      } else {
        expect since("0").text == "{lines_of(twenty_sets)}END\n"
        send_sigterm()
      }
    }
  })
}

// Soon after a sync, the log notes that it was complete. A kill leaves that note in the file.
test "after a kill at a quiet time, a changed byte in any set gives exit code 4" {
  with_relay(() => {
    store_one_by_one(twenty_sets)
    wait(1s)
    kill()
    damage(line_of(twenty_sets[each(0, 18, 19)]), :changed_byte)
    expect exit_code_of_a_start() == 4
  })
}

test "after a power failure, a changed byte before the last sync gives exit code 4" {
  with_relay(() => {
    store_one_by_one(twenty_sets)
    power_loss()
    damage(line_of(twenty_sets[each(0, 18)]), :changed_byte)
    expect exit_code_of_a_start() == 4
  })
}

test "after a crash, any damage to a checkpoint gives exit code 4" {
  with_relay(() => {
    store_one_by_one(twenty_sets)
    wait(2h)
    kill()
    damage(line_of(twenty_sets[each(0, 19)]), each(:changed_byte, :cut_off))
    expect exit_code_of_a_start() == 4
  })
}

// The next three tests show where that promise stops, as README.md describes. This damages one of
// the twenty sets, and expects the relay to start with only those before it.
fn expect_start_without(first_lost: Size, how: Damage) {
  damage(line_of(twenty_sets[first_lost]), how)
  before = checkpoint()
  start([])
  expect since("0").text == "{lines_of(twenty_sets[..first_lost])}END\n"
  expect before.was_logged("sets.torn")
}

test "after a kill just as a set is acknowledged, damage to that set passes for a torn write" {
  with_relay(() => {
    store_one_by_one(twenty_sets[..19])

    // The bad request closes the connection, so the scene doesn't wait for more of the reply.
    reply = call("tracker", "{push_request(twenty_sets[19..])}BYE\n")
    expect reply == "STORED 120\nERROR bad-request\n"
    kill()
    expect_start_without(19, :changed_byte)
  })
}

test "after a crash, a log that's cut short passes for a torn write" {
  with_relay(() => {
    store_one_by_one(twenty_sets)
    kill()
    expect_start_without(each(9, 19), :cut_off)
  })
}

test "after a power failure, damage can lose most of the last push, and its point with it" {
  with_relay(() => {
    _ = push(twenty_sets)
    point = since("0").point()
    power_loss()
    expect_start_without(3, :changed_byte)
    expect since(point).text == "UNKNOWN-POINT\n"
    _ = push(twenty_sets)
    expect since(point).text == "UNKNOWN-POINT\n"
  })
}
