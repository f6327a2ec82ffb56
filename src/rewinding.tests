import exec { Exec, Script }
import sim
import ./fakes { merger }
import ./coordinator { note }
import ./runs { prove_live_files }

with coordinator

fn save(contents: Str) { io.save("/work/run/restart", contents) }

// Each one holds the number that it's expected to get.
fn prove_checkpoints(numbers: [Int]) {
  Exec.register("/proc/self/exe", Script {})
  for number in numbers {
    save("{number}")
    prove_live_files(merger(keep: 4))
    expect merger().store.newest() == number
  }
}

// The checkpoint that a restart would find.
fn next_start() -> Text {
  expect live_folder.prepare_start(merger(keep: 4), []) == merger().restart
  io.read_text("/work/run/restart")
}

test "the next start is from the chosen one, which may be the newest or a withdrawn one" {
  prove_checkpoints([1, 2, 3])
  for choice in [each(1..=3), each(1..=3)] {
    by_hand(merger(), choice)
    expect next_start() == "{choice}" and merger().store.numbers() == [3, 2, 1]
  }
}

test "withdrawn checkpoints don't count toward `keep`, and aren't removed" {
  prove_checkpoints([1, 2, 3, 4])
  by_hand(merger(), 2)
  prove_checkpoints([5, 6, 7])
  expect merger().store.proven_numbers() == [2, 5, 6, 7]
  expect merger().store.withdrawn_numbers() == [3, 4]
}

test "a number isn't used twice, whether she removes withdrawn/ or the record" {
  prove_checkpoints([1, 2, 3])
  by_hand(merger(), 2)
  io.remove_tree("/work/store/merger/{each("withdrawn", "record.json")}")
  if each(false, true) { by_hand(merger(), 1) }
  prove_checkpoints([4])
}

test "withdrawn checkpoints aren't another folder's, even if none is proven" {
  prove_checkpoints([1, 2])
  by_hand(merger(), 1)
  io.remove_tree(merger().store.proven(1))
  io.make_folders("/work/run2")
  expect by_hand(Simulation { ..merger(), folder: "/work/run2" }, 2) fails error.Error { .. }
  expect merger().store.newest() is none
}

// What's in the folder at a rewind, when checkpoint 4 is the newest.
table Left           | is_tried: Bool | is_kept: Bool {
  nothing            | false          | false
  copy_of_the_newest | false          | false
  by_a_crash         | false          | false
  with_no_verdict    | false          | true
  by_a_power_cut     | false          | true
  by_a_finished_run  | true           | true
  by_the_user        | true           | true
}

fn prove_four_and_leave(left: Left) {
  prove_checkpoints([1, 2, 3, 4])
  note(:starting(none))
  if left is :nothing {
    io.remove("/work/run/restart")
  } else if left is not :copy_of_the_newest | :by_the_user {
    save("last")
  }

  leftovers = inventory.take_stock(merger(), is_judged: left is not :with_no_verdict)
  match left {
    :nothing | :by_a_crash | :by_the_user | :with_no_verdict => note(:ended(:crashed, leftovers))
    :copy_of_the_newest | :by_a_finished_run => note(:ended(:finished, :unknown))
    :by_a_power_cut => {}
  }

  if left is :by_the_user { save("last") }
}

fn has_kept_the_last() -> Bool {
  Fs.files.get("/work/store/merger/unproven/1/restart") is some(kept) and kept == "last"
}

test "no files in the folder undo a rewind, and those that may be good are kept" {
  (left, choice) = (each(Left.all), each(2, 4))
  prove_four_and_leave(left)
  by_hand(merger(), choice)
  expect not io.exists("/work/run/restart") and has_kept_the_last() == left.is_kept
  expect next_start() == "{choice}" and Exec.calls.size == 4
  expect io.exists("/work/store/merger/unproven") == left.is_kept
}

test "files that she puts there after a rewind are tried, even if it had no room to keep others" {
  (left, has_room) = (each(Left.all), each(true, false))
  prove_four_and_leave(left)
  if has_room {
    by_hand(merger(), 2)
  } else {
    save("long".repeat(20_000))
    Fs.free_bytes = 50_000
    expect by_hand(merger(), 2) fails error.Error { .. }
    Fs.free_bytes = 1 << 30
  }

  expect merger().store.newest() == 2
  if each(true, false) {
    save("hers")
    expect next_start() == "hers" and merger().store.newest() == 5
  } else {
    expect next_start() == "2"
  }
}

test "she can go back past a checkpoint that can't be read" {
  prove_four_and_leave(:by_a_crash)
  io.remove_tree(merger().store.proven(4))
  io.save(merger().store.proven(4), "not even a folder")
  by_hand(merger(), 3)
  expect next_start() == "3"
}

const most_changes = 80

test "wherever a rewind is cut short, nothing is lost, and no third checkpoint is started from" {
  set_time_limit(120s)
  left = each(Left.copy_of_the_newest, :by_a_crash, :by_a_finished_run)
  prove_four_and_leave(left)

  // She goes back to a proven one or a withdrawn one, or forward again.
  (withdrawn, choice) = each((0, 1), (1, 1), (4, 4))
  shelf = merger().store
  if withdrawn > 0 {
    io.make_folders("/work/store/merger/withdrawn")
    io.rename(shelf.proven(withdrawn), shelf.withdrawn(withdrawn))
  }

  before = if left.is_tried { Text("last") } else { "{shelf.newest() else 0}" }
  (changes, is_power_cut) = (each(0..=most_changes), each(true, false))
  if is_power_cut { Disk.power_loss_after = changes } else { Disk.failing_changes = [changes] }
  var is_done = true
  by_hand(merger(), choice) catch _ { is_done = false }
  if changes == most_changes { expect is_done }  // So none was left out.
  Disk.failing_changes = []
  if is_power_cut { Disk.restart(changes) }

  expect shelf.numbers() == [4, 3, 2, 1]
  for number in 1..=4 {
    is_proven = shelf.proven_numbers().has(number)
    place = if is_proven { shelf.proven(number) } else { shelf.withdrawn(number) }
    expect io.read_text("{place}/restart") == "{number}"
  }

  found = next_start()
  expect found == "{choice}" or (found == before and not is_done)
  expect found == "last" or has_kept_the_last() or not left.is_kept
}

fn crash_from_the_newest() {
  note(:starting(merger().store.newest()))
  note(:ended(:crashed, inventory.take_stock(merger())))
}

fn run_unattended() {
  tasks.cancel_when(() => unattended(Simulation { ..merger(), rewind_after: 1 }, []), fakes.confine)
}

table Fate    | time: Duration | code: Int {
  passes      | 1s             | 0
  is_refused  | 1s             | 1
  too_slow    | 1h             | 0
  breaks_down | 0s             | 1
}

test "it rewinds to the first older one that passes, unless a trial before that gives no verdict" {
  prove_checkpoints([1, 2, 3, 4])
  crash_from_the_newest()
  fates = [each(Fate.all), each(Fate.all), each(Fate.all)]
  for fate in fates {
    Exec.register_once("/proc/self/exe", Script { steps: [:sleep(fate.time)], code: fate.code })
  }

  // The row starts again after the first search, so there's no second.
  for _ in 0..2 { run_unattended() }
  last = fates.find_where(fate => fate is not :is_refused) else 2
  newest = if fates[last] is :passes { 3 - last } else { 4 }
  expect Exec.calls.size == 4 + last + 1 and merger().store.numbers() == [4, 3, 2, 1]
  expect merger().store.proven_numbers().size == newest and next_start() == "{newest}"

  message = "rewound to checkpoint {newest}, because 1 run crashed from checkpoint 4"
  expect Log.lines.any(line => line.ends_with(message)) == (newest < 4)
  expect Log.lines.any(line => line.ends_with("cut short: its trial took longer than 120s"))
    == (fates[last] is :too_slow)
}

test "a search passes over checkpoints that are withdrawn or have been emptied" {
  prove_checkpoints([1, 2, 3, 4])
  for choice in [2, 4] { by_hand(merger(), choice) }
  io.remove("{merger().store.proven(2)}/restart")
  crash_from_the_newest()
  run_unattended()
  expect next_start() == "1"
}

type Stop = shutdown | hold | hold_and_resume

test "a stop ends a search at once with nothing withdrawn, even just before a trial passes" {
  prove_checkpoints([1, 2])
  crash_from_the_newest()
  sim.set_max_delay(0ms)
  Exec.register("/proc/self/exe", Script { steps: [:sleep(10_100ms)] })
  (moment, stop, began) = (each(0s, 5s, 10_050ms), each(Stop.all), Clock.monotonic())
  _ = tasks.all(run_unattended, () => {
    _ = tasks.sleep(moment)
    if stop is :shutdown { Shutdown.request() } else { note(:held(:stopped)) }
    if stop is :hold_and_resume { note(:released) }
  })

  expect merger().store.proven_numbers() == [1, 2] and Clock.monotonic() - began < moment + 1s
  expect record.load(merger().store).crash_row == 0
  expect not io.exists(merger().store.path(each(:candidate, :scratch, :rejected)))
}

test "files that she has put in the folder get their trial in place of a search" {
  prove_checkpoints([1, 2])
  crash_from_the_newest()
  save("hers")
  run_unattended()
  expect next_start() == "hers" and merger().store.proven_numbers() == [1, 2, 3]
}

test "a file that she adds to `checkpoint` stays, and gets no trial, before or after a rewind" {
  _ = live_folder.prepare_start(merger(), [])
  prove_checkpoints([1, 2])
  save("torn")
  io.save("/work/run/rng", "the run's")
  crash_from_the_newest()
  var edited = merger()
  edited.checkpoint.patterns.push("rng")
  by_hand(if each(false, true) { edited } else { merger() }, 1)
  expect live_folder.prepare_start(edited, []) == merger().restart and Exec.calls.size == 2
  expect io.read_text("/work/run/restart") == "1" and io.read_text("/work/run/rng") == "the run's"
}
