// Keeping sets through restarts, checkpoints and a disk that's full or failing.
import tasks
import server/scenarios { checkpoint, kill, set_disk_fault, start, wait, write_bytes }
import ../main { with_relay }
import ../samples { from_to, lines_of, push_request, Sample, sample, sets_for, split_point }
import ./helpers/clients { pull, push, send, since, store_one_by_one }
import ./helpers/machine { restart, set_clock, Stop }

with scenarios

test "a held set stays, and comes back at a restart, whatever the clock says" {
  with_relay(() => {
    set = sample(5, 6, 1)
    store_one_by_one([set])
    point = since("0").point()
    set_clock("1970-01-02T00:00:00Z")
    if each(false, true) { wait(2h) }
    restart(each(Stop.all))
    expect pull("5") == "{set.lines()}END\n"
    expect since(point).text == "END\n"
    expect push([sample(5, 7, 2)]) == "REFUSED 5 epoch too-far-ahead\n"
  })
}

test "a checkpoint drops the replaced sets from the disk, and keeps the rest" {
  with_relay(() => {
    (older, other, newer, later) =
      (sample(5, 1, 1), sample(6, 1, 1), sample(5, 2, 2), sample(7, 1, 1))
    _ = push([older, other])
    after_two = since("0").point()
    _ = push([newer])
    expect scenarios.count_files_containing(older.line_1()) == 1
    wait(2h)
    expect scenarios.count_files_containing(older.line_1()) == 0

    _ = push([later])
    restart(each(Stop.all))
    expect since("0").text == "{lines_of([other, newer, later])}END\n"
    expect since(after_two).text == "{lines_of([newer, later])}END\n"
  })
}

test "a full disk refuses pushes, and stations are still served" {
  with_relay(() => {
    (older, newer) = (sample(5, 1, 1), sample(5, 2, 2))
    _ = push([older])
    before = checkpoint()
    set_disk_fault(:full)
    expect push([newer]) == "REFUSED 5 storage unavailable\n"
    expect since("0").text == "{older.lines()}END\n"
    expect before.was_logged("can't save a set")

    set_disk_fault(:ok)
    wait(5s)
    expect push([newer]) == "STORED 5\n"
  })
}

test "stations are served after a crash, even if the disk is full" {
  with_relay(() => {
    _ = push([sample(5, 1, 1)])
    kill()
    set_disk_fault(:full)
    start([])
    expect pull("5") == "{sample(5, 1, 1).lines()}END\n"
    expect push([sample(5, 2, 2)]) == "REFUSED 5 storage unavailable\n"
  })
}

test "a set that a crash left unsynced isn't served until the disk has room to make it safe" {
  with_relay(() => {
    set_disk_fault(:slow(5s))
    expect write_bytes("cut off", push_request([sample(5, 1, 1)]), 500ms).bytes() == ""
    kill()
    set_disk_fault(:full)
    start([])
    expect pull("5") == "ERROR unavailable\n"

    set_disk_fault(:ok)
    wait(1m)
    expect pull("5") == "{sample(5, 1, 1).lines()}END\n"
  })
}

test "nobody hears of a set before it's on disk" {
  with_relay(() => {
    set = sample(5, 1, 1)
    set_disk_fault(:slow(5s))
    for i, request in [push_request([set]), push_request([set]), "PULL 5\n", "SINCE 0\n"] {
      expect write_bytes("client-{i}", request, 500ms).bytes() == ""
    }

    expect send("client-0", "") == "STORED 5\n"
    expect send("client-1", "") == "REFUSED 5 epoch,element-number not-advanced\n"
    expect send("client-2", "") == "{set.lines()}END\n"
    expect split_point(send("client-3", "")).0 == "{set.lines()}END\n"
  })
}

// This runs many times, with a crash, a power loss, a full disk or a failed sync at each step.
test "whatever fails, a set that was acknowledged or served is kept, and a refused one isn't" {
  with_relay(() => {
    (older, newer) = (sample(5, 1, 1), sample(5, 2, 2))
    expect push([older]) == "STORED 5\n"
    point = since("0").point()
    (reply, seen) = simulate(() => tasks.all(() => push([newer]), () => since(point).text))

    wait(1m)
    held = since("0").text
    is_kept = held == "{newer.lines()}END\n"
    expect since(point).text == if is_kept { held } else { "END\n" }
    expect is_kept or held == "{older.lines()}END\n"
    if reply.starts_with("STORED") or seen.contains(newer.line_1()) { expect is_kept }
    if reply.starts_with("REFUSED") { expect not is_kept }

    restart(:power_cut)
    expect since("0").text == held
  })
}

test "whatever fails during a checkpoint, the same sets are held afterwards" {
  with_relay(() => {
    (other, newer) = (sample(6, 1, 1), sample(5, 2, 2))
    _ = push([sample(5, 1, 1), other, newer])
    point = since("0").point()
    simulate(() => wait(2h, jumps: 4))

    restart(:power_cut)
    expect since(point).text == "END\n"
    expect since("0").text == "{lines_of([other, newer])}END\n"
  })
}

test "sets that are pushed while a checkpoint is being written are kept" {
  with_relay(() => {
    // The log makes a checkpoint five minutes after this, and each of its steps takes a while.
    originals = sets_for(from_to(1, 1_000))
    _ = push(originals)
    _ = push([sample(1, 2, 2)])
    set_disk_fault(:slow(2s))

    var updates: List<Sample> = [sample(1, 2, 2)]
    while scenarios.count_files_containing(originals[0].line_1()) > 0 {
      updates.push(sample(updates.size + 1, 2, 2))
      expect push(updates.last_items(1)) == "STORED {updates.size}\n"
    }

    set_disk_fault(:ok)
    restart(each(Stop.all))
    expect since("0").text == "{lines_of(originals[updates.size..] + updates)}END\n"
  })
}
