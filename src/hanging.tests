import exec { Script }
import file_details
import io
import sim
import system { FakeDisk }
import unix { Process }
import ./coordinator { note }
import ./fakes { merger }
import ./supervised {
  crashes, hangs, has_logged, is_held_for_crashing, pretend, prove_old_checkpoints, resumes,
  save_stars, starts, supervise_watched, watched,
}

with coordinator

fn busy_disk() -> FakeDisk {
  var fake = coordinator.disk()
  for name in [
    "run/params", "run/snapshots/gas/density", "tables/cooling", "store/merger/output.log",
  ] {
    fake.files["/work/{name}"] = "old".bytes
  }

  fake
}

with Fs, Disk, FileInfo, FileControl = busy_disk()

// The second at which a run with a minute's hang_time is taken for hung, if it is within ten
// minutes.
fn second_of_hang(
  run: fn() fails io.Error,
  should_compute: concurrent fn(Duration) -> Bool,
) -> Int? {
  sim.set_max_delay(0ms)
  began = Clock.monotonic()
  tasks.all(run, () => {
    has_hung = tasks.limit_waits(10m, () => {
      wait_for_hang(merger(), 1m, () => should_compute(Clock.monotonic() - began), 10)
    })

    if has_hung { some((Clock.monotonic() - began) / 1s) } else { none }
  }).1
}

fn after(delay: Duration, act: fn() fails io.Error) {
  _ = tasks.sleep(delay)
  act()
}

fn print_line() { io.append_lines("/work/store/merger/output.log", "step\n") }

table Act                       | is_life: Bool {
  nothing                       | false
  reads                         | false
  writes_behind_a_link          | false
  writes_in_the_store           | false
  prints                        | true
  overwrites_a_skipped_file     | true
  makes_a_hidden_file           | true
  makes_and_removes_a_file      | true
  makes_and_removes_a_deep_file | true
  renames                       | true
  removes                       | true
}

fn Act.perform(self) {
  match self {
    :nothing => {}
    :reads => _ = io.read("/work/run/params")
    :writes_behind_a_link => io.save("/work/tables/cooling", "new")
    :writes_in_the_store => io.save("/work/store/merger/record.json", "new")
    :prints => print_line()
    :overwrites_a_skipped_file =>
      io.open_to_write("/work/run/snapshots/gas/density").write_at(0, "new")
    :makes_a_hidden_file => io.save("/work/run/.step", "")
    :makes_and_removes_a_file => make_and_remove("/work/run/part")
    :makes_and_removes_a_deep_file => make_and_remove("/work/run/snapshots/gas/part")
    :renames => io.rename("/work/run/params", "/work/run/used")
    :removes => io.remove("/work/run/params")
  }
}

fn make_and_remove(path: Path) {
  io.save(path, "")
  io.remove(path)
}

// It looks every 3s.
test "a sign of life starts the time afresh, and nothing else does" {
  file_details.make_symlink("../tables", "/work/run/tables")
  file_details.make_symlink("../tables/cooling", "/work/run/cooling")
  act = each(Act.all)
  expect second_of_hang(() => after(59s, () => act.perform()), _ => true)
    == if act.is_life { 120 } else { 60 }
}

type Gap = Int where 1 <= it <= 59_999

test "a run is taken for hung a minute after its last sign of life, and never sooner" (
  gaps: [Gap; 6],
) {
  second =
    second_of_hang(() => for gap in gaps { after(Duration.from_ms(gap), print_line) }, _ => true)
  last_sign = gaps.sum(gap => Int(gap)) / 1000
  expect second is some(hung) and last_sign + 60 <= hung <= last_sign + 63
}

test "what's printed is still seen after the log has been rotated" {
  output = io.open_to_write("/work/store/merger/output.log")
  expect second_of_hang(
    () => {
      after(10s, () => io.remove("/work/store/merger/output.log"))
      io.save("/work/store/merger/output.log", "")
      for _ in 0..2 { after(50s, () => output.add("step\n")) }
    },
    _ => true,
  ) == 171
}

test "a run isn't judged until it should be computing, and then by a new look" {
  (prints, second) = each((false, 200), (true, 260))
  expect second_of_hang(
    () => if prints { after(199.9s, print_line) },
    time => not (30s <= time < 200s),
  ) == second
}

test "a run that can't be watched gets its whole time once it can be" {
  is_full = each(true, false)
  if is_full { Fs.free_bytes = 0 } else { Fs.denied = ["/work/store/merger/output.log"] }
  expect second_of_hang(
    () => {
      _ = tasks.sleep(299s)
      Fs.free_bytes = 1 << 30
      Fs.denied = []
    },
    _ => true,
  ) == 360

  expect Log.lines.count(line => line.contains("couldn't look for signs of life")) == 1
}

test "a folder that can't be read doesn't hide a hang" {
  io.make_folders("/work/run/lost+found")
  file_details.chmod("/work/run/lost+found", 0)
  expect second_of_hang(() => {}, _ => true) == 60 and Log.lines.is_empty()
}

// Its first save falls due between the two signals.
test "a hung run gets SIGTERM, no save and SIGKILL 30s later, and is restarted" {
  pretend()
  (minutes, _) = tasks.all(
    () => supervise_watched(80s, () => {}, watched(40s)),
    () => {
      _ = tasks.sleep(39.9s)
      expect Exec.signals.is_empty()
      _ = tasks.sleep(200ms)
      expect Exec.signals.has(:term)
      _ = tasks.sleep(29.8s)
      expect not Exec.signals.has(:kill)
      _ = tasks.sleep(200ms)
      expect Exec.signals.has(:kill)
    },
  )

  expect minutes.is_empty() and crashes() == 1 and starts() == 2
  expect has_logged("merger: crashed: it hung, with no sign of life for 40s") and hangs() == 1
}

test "a silent run is only taken for hung if it has a hang_time" {
  pretend()
  var simulation = merger()
  simulation.hang_time = each(none, 30m)
  simulation.policy.shortest_interval = 1h.ms()
  _ = supervise_watched(31m, () => {}, simulation)
  is_set = simulation.hang_time is not none
  expect has_logged("merger: crashed: it hung, with no sign of life for 30m0s") == is_set
  expect starts() == if is_set { 2 } else { 1 }
}

test "a save that's silent for longer than hang_time is left to finish" {
  pretend()
  _ = supervise_watched(7m, () => save_stars(5m), watched(90s))
  expect hangs() == 0 and starts() == 1 and merger().store.newest() == 1
}

// The save runs out of time at 11m.
test "a deadlock that meets a save is caught when the save runs out of time" {
  pretend()
  (length, count) = each((10m + 55s, 0), (11m + 5s, 1))
  expect supervise_watched(length, () => {}, watched(90s)) == [1]
  expect hangs() == count and crashes() == count
}

// Its last sign of life is its save, at 1m. The silent trial goes on until 10m.
test "a run that hangs during a trial is ended at once, and resumes from what that proves" {
  pretend(trial_script: Script { steps: [:sleep(9m)] })
  var simulation = watched(90s)
  simulation.trial.time_limit = 15m
  _ = supervise_watched(10m + 30s, () => {
    save_stars()
    _ = tasks.sleep(130s)
    expect hangs() == 1
  }, simulation)

  expect crashes() == 1 and resumes() == "1"
}

// It would be taken for hung at 40s.
test "a stop that comes before a hang is no crash, and one that comes after gets no last save" {
  pretend()
  ((moment, count), is_hold) = (each((39s, 0), (41s, 1)), each(true, false))
  _ = tasks.all(
    () => supervise_watched(if is_hold { 12m } else { moment }, () => {}, watched(40s)),
    () => if is_hold and tasks.sleep(moment) is :woke { note(:held(:stopped)) },
  )

  expect hangs() == count and crashes() == count and starts() == 1
  expect Process.sent_signals.size == 1 - count
}

test "a run isn't taken for hung while its last save is tried" {
  pretend(trial_script: Script { steps: [:sleep(100s)] })
  _ = tasks.all(
    () => supervise_watched(3m, () => save_stars(), watched(40s)),
    () => if tasks.sleep(10s) is :woke { note(:held(:stopped)) },
  )

  expect crashes() == 0 and has_logged("merger: stopped") and merger().store.newest() == 1
}

test "a run that always hangs is rewound twice and then held" {
  prove_old_checkpoints(4)
  Exec.register("sim", Script { steps: [:sleep(24h)] })
  Exec.register("/proc/self/exe", Script {})
  _ = supervise_watched(3m, () => {}, Simulation { ..watched(5s), rewind_after: 2 })
  expect resumes() == "4 4 3 3 2 2" and is_held_for_crashing() and hangs() == 6
}
