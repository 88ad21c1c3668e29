// Telling a log that has lost all its sets from a new one, which is what the file has-sets is for.
import tasks
import server/scenarios { kill, power_loss, send_sigterm, set_disk_fault, start, wait }
import ../main { with_relay, with_relay_in_january }
import ../samples { first_of_7, lines_of, push_request, sample, sets_for, twenty_sets }
import ./helpers/clients { call, pull, push, since, store, store_one_by_one }
import ./helpers/folder {
  back_up, Damage, damage, damage_both_files, empty_the_folder, old_999_sets, record_of, restore,
  Spot, stop_and_put, three_old_sets,
}
import ./helpers/machine { exit_code_of_a_start, restart, Stop }

with scenarios

// Loses both of the log's files, and expects each start to exit with 4 and change nothing.
fn expect_refused_after(loss: Damage) {
  damage_both_files(loss)
  files = back_up()
  for _ in 0..2 { expect exit_code_of_a_start() == 4 and back_up() == files }
}

test "after SIGTERM, a log whose two files are both empty gives exit code 4" {
  with_relay(() => {
    store_one_by_one(twenty_sets)
    if each(false, true) { wait(2h) }  // Then the log is only a checkpoint.
    send_sigterm()
    damage_both_files(:cut_off)
    expect exit_code_of_a_start() == 4
  })
}

test "after a crash just as the first set is acknowledged, a lost log gives exit code 4" {
  with_relay_in_january(() => {
    // The bad request closes the connection, so the scene doesn't wait for more of the reply.
    expect call("tracker", "{push_request([sample(7, 1, 1)])}BYE\n")
      == "STORED 7\nERROR bad-request\n"
    if each(false, true) { power_loss() } else { kill() }
    expect_refused_after(each(:cut_off, :removed))

    empty_the_folder()
    start([])
    expect pull("7") == "NONE 7\nEND\n"
  })
}

fn store_7_and_lose(file: Str) {
  expect call("tracker", "PUSH 1\n{first_of_7}") == "STORED 7\n"
  kill()
  damage(Spot { file }, each(:cut_off, :removed))
}

test "after a kill, losing only the file that has no sets does no harm" {
  with_relay_in_january(() => {
    store_7_and_lose("data/sets.1")
    start([])
    expect pull("7") == "{first_of_7}END\n"
  })
}

test "after a kill, losing only the file that has the sets gives exit code 4 at each start" {
  with_relay_in_january(() => {
    store_7_and_lose("data/sets.0")
    for _ in 0..2 { expect exit_code_of_a_start() == 4 }
  })
}

test "whatever fails during the first push, the relay starts again, and guards any set it showed" {
  with_relay(() => {
    set = sample(5, 1, 1)
    (first, second, pulled) = simulate(
      () => tasks.all(
        () => push([set]),
        () => call("other tracker", push_request([set])),
        () => pull("5"),
      )
    )

    power_loss()
    files = back_up()
    was_shown = [first, second].any(reply => reply.contains("STORED") or reply.contains("advanced"))
      or pulled.contains(set.line_1())
    if was_shown { expect_refused_after(:cut_off) }

    restore(files)
    start([])
    held = pull("5")
    expect held == "{set.lines()}END\n" or (held == "NONE 5\nEND\n" and not was_shown)
  })
}

test "a relay that crashes before any push starts again, even without its log" {
  with_relay_in_january(() => {
    expect pull("7") == "NONE 7\nEND\n"
    if each(false, true) { power_loss() } else { kill() }
    if each(false, true) { damage_both_files(:cut_off) }
    start([])
    store(sets_for([7]))
  })
}

test "a log that has only lost its end still starts, though that held every set" {
  with_relay_in_january(() => {
    store(sets_for([7]))
    kill()
    damage(record_of(sample(7, 1, 1)), :cut_off)
    start([])
    for how in Stop.all { restart(how) }
    expect pull("7") == "NONE 7\nEND\n"
    store(sets_for([7]))
  })
}

test "whatever fails as it stops and starts, a sound log isn't taken for an emptied one" {
  with_relay(() => {
    sets = twenty_sets[..each(0, 1)]
    store_one_by_one(sets)
    simulate(() => {
      restart(:terminated)
      restart(:killed)
    })

    restart(:power_cut)
    expect since("0").text == "{lines_of(sets)}END\n"
  })
}

// Some earlier builds saved no has-sets, and others only when they were stopped by SIGTERM.
fn stop_and_put_unmarked(folder: [(Str, [u8])]) {
  stop_and_put(folder)
  for name in ["has-sets", "sets.end"] { scenarios.remove_file("data/{name}") }
}

test "an unmarked log isn't taken for a new one, once its sets have been served" {
  with_relay(() => {
    stop_and_put_unmarked(old_999_sets)
    start([])
    if each(true, false) { expect pull("7") == "{sample(7, 1, 1).lines()}END\n" }
    if each(false, true) { power_loss() } else { kill() }
    expect_refused_after(each(:cut_off, :removed))
  })
}

test "an unmarked folder's sets are marked and served even if the disk is full" {
  with_relay(() => {
    stop_and_put_unmarked(three_old_sets)
    set_disk_fault(:full)
    start([])
    expect pull("1") == "{sample(1, 1, 1).lines()}END\n"
    kill()
    set_disk_fault(:ok)
    expect_refused_after(:cut_off)
  })
}
