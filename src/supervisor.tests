// These tests follow a run in simulated time. Its trials pass, unless a test says otherwise.
import exec { Script }
import file_details
import sim
import unix { Process }
import ./fakes { merger }
import ./history { History }
import ./listing
import ./coordinator { note }
import ./suspension

with coordinator

// Plays the part of a simulation that catches SIGUSR1 and SIGTERM, and returns the minutes at which
// it was asked to save.
fn play(length: Duration, save: fn() fails io.Error) -> List<Int> {
  began = Clock.monotonic()
  var minutes = List<Int>()
  while Clock.monotonic() - began < length and tasks.sleep(1s) is :woke {
    for index, call in copy Exec.calls {
      if call[0] == "sim" {
        Fs.files["/proc/{unix.first_child_pid + index}/status"] =
          fakes.status(parent: 1, caught: 0x4200)
      }
    }

    if Process.sent_signals.size == minutes.size { continue }
    minutes.push((Clock.monotonic() - began) / 1m)
    save()
  }

  Shutdown.request()
  minutes
}

fn save_stars(save_time: Duration = 0s) {
  _ = tasks.sleep(save_time)
  io.make_folders("/work/run/restart")
  io.save("/work/run/restart/0", "stars") catch io.Error { reason: :full, .. } {}
}

fn supervise(
  length: Duration,
  save: fn() fails io.Error,
  simulation: Simulation = merger(),
) -> List<Int> {
  sim.set_max_delay(0ms)
  :ok(lock, _) = Exec.pipe() else panic("the fake has pipes")
  supervisor = Supervisor { simulation, protected: [], lock: lock.id() }
  tasks.all(
    () => play(length, save),
    () => tasks.cancel_when(() => supervisor.run(), fakes.confine),
  ).0
}

fn pretend(life: Duration = 24h, trial_script: Script = Script {}) {
  Exec.register("sim", Script { steps: [:sleep(life)], code: 1, ignores_signals: true })
  Exec.register("/proc/self/exe", trial_script)
}

fn minutes_of_saves(
  save_time: Duration,
  life: Duration,
  length: Duration,
  trial_script: Script = Script {},
) -> List<Int> {
  pretend(life, trial_script)
  supervise(length, () => save_stars(save_time))
}

// With a crash expected hourly, Young's formula gives about 3 minutes for these saves, and 12 for
// the costly ones. Both grow as the run goes on without a crash.
test "cheap saves come close together" {
  expect minutes_of_saves(4s, 24h, 30m) == [1, 4, 8, 11, 15, 18, 22, 26, 29]
}

test "costly saves spread out" { expect minutes_of_saves(60s, 24h, 30m) == [1, 14, 28] }

// The save timeout is 10 minutes, which is what the slower ones are taken to cost.
test "a save that runs out of time is followed no sooner than one that's just in time" {
  (save_time, second) = each((9m, 55), (11m, 59), (30m, 59))
  expect minutes_of_saves(save_time, 24h, 61m) == [1, second]
}

// A trial has to save too, so a costly save can be what makes it run out of time.
test "a trial that fails is retried soon, but not one that runs out of time" {
  (trial_time, minutes) = each((1s, "[1, 3, 6, 11]"), (1h, "[1, 14]"))
  script = Script { steps: [:sleep(trial_time)], code: 1 }
  expect "{minutes_of_saves(60s, 24h, 17m, script)}" == minutes
}

test "crashes pull the saves closer" {
  expect minutes_of_saves(4s, 5m, 30m) == [1, 4, 7, 9, 12, 14, 16, 18, 21, 23, 26, 28, 29]
}

// Young's formula gives 11 minutes for these saves and crashes.
test "a run that's always killed before its interval is over still gets a checkpoint" {
  note(:saved(:measured(6m.ms())))
  _ = minutes_of_saves(6m, 10m, 3h)
  expect merger().store.newest() is not none
}

// It crashes in minute 5, between the second try and the third.
test "a crash doesn't put off a retry" {
  expect minutes_of_saves(60s, 5m, 10m, Script { steps: [:sleep(1s)], code: 1 }) == [1, 3, 7]
}

test "a save that a crash cuts short isn't a failure to retry" {
  // The first run dies 30s into its second save, and the next has the usual interval.
  expect minutes_of_saves(60s, 14m + 30s, 20m) == [1, 14]
}

test "a full disk doesn't end the run, and saves go on once there's room" {
  (minutes, _) = tasks.all(
    () => minutes_of_saves(4s, 24h, 48m),
    () => {
      _ = tasks.sleep(2m)
      Fs.free_bytes = 0
      _ = tasks.sleep(3m)
      Fs.free_bytes = 1 << 30
    },
  )

  expect has_logged("couldn't update its record")
  expect starts() == 1

  // The second save writes nothing in its 10 minutes, just as a slow one might.
  expect minutes == [1, 4, 46] and merger().store.newest() == 2
}

test "a cost that can't be recorded still spreads the saves out" {
  (minutes, _) = tasks.all(
    () => minutes_of_saves(11m, 24h, 30m),
    () => {
      _ = tasks.sleep(30s)
      Fs.free_bytes = 0
    },
  )

  expect minutes == [1] and record.load(merger().store).history.save_costs.is_empty()
}

// The first save is from 60s to 125s, and its trial takes a minute. It ignores SIGTERM, so each run
// ends by SIGKILL, as a crash might.
test "a stop isn't a crash, whatever it interrupts" {
  (moment, is_hold) = (each(0s, 30s, 60s, 90s, 122s, 150s, 200s), each(true, false))
  _ = tasks.all(
    () => minutes_of_saves(60s, 24h, if is_hold { 6m } else { moment }, Script {
      steps: [:sleep(1m)],
    }),
    () => if is_hold and tasks.sleep(moment) is :woke { note(:held(:stopped)) },
  )

  known = record.load(merger().store)
  expect known.crashes == 0 and known.history.lives.is_empty() and known.phase == :idle
  expect (known.hold is not none) == is_hold and starts() <= 1
}

// Starts another coordinator, and returns how many crashes it knows of.
fn crashes_at_next_start() -> Int {
  with Shutdown = shutdown.Flag {} { _ = minutes_of_saves(4s, 24h, 10s) }
  crashes()
}

test "stopping the coordinator because the disk is full isn't a crash" {
  _ = tasks.all(
    () => minutes_of_saves(4s, 24h, 3m),
    () => if tasks.sleep(2m) is :woke { Fs.free_bytes = 0 },
  )

  Fs.free_bytes = 1 << 30
  expect crashes_at_next_start() == 0
}

fn prove_old_checkpoints(count: Int) {
  for number in 1..=count {
    io.make_folders("{merger().store.proven(number)}/restart")
    io.save("{merger().store.proven(number)}/restart/0", "weeks old")
  }
}

// The checkpoint fits on the disk, but a trial's copy of the folder doesn't.
fn leave_no_room_for_trials() {
  io.save("/work/run/tables", List.filled(200_000, u8(1)))
  Fs.free_bytes = 100_000
}

fn has_kept_the_last_save() -> Bool {
  Fs.files.get("/work/store/merger/unproven/1/restart/0") is some(kept) and kept == "stars"
}

test "a stop's last save isn't thrown away because there was no room to try it" {
  prove_old_checkpoints(1)
  leave_no_room_for_trials()
  _ = tasks.all(
    () => minutes_of_saves(4s, 24h, 5m),
    () => if tasks.sleep(30s) is :woke { note(:held(:stopped)) },
  )

  _ = live_folder.prepare_start(merger(), [])
  expect io.read_text("/work/run/restart/0") == "weeks old" and has_kept_the_last_save()
}

type Fate = no_room | broken_trial | slow_save | slow_trial | passes | fails_its_trial

// Each run crashes in its 15th minute, and is resumed.
test "a resume only throws away the last save if a trial has judged it" {
  prove_old_checkpoints(1)
  fate = each(Fate.all)
  if fate is :no_room { leave_no_room_for_trials() }
  script = Script {
    steps: if fate is :broken_trial {
      []
    } else {
      [:sleep(if fate is :slow_trial { 1h } else { 1s })]
    },
    code: if fate is :fails_its_trial | :broken_trial { 1 } else { 0 },
  }

  _ = minutes_of_saves(if fate is :slow_save { 11m } else { 4s }, 14m + 40s, 15m, script)
  expect starts() == 2
  expect has_kept_the_last_save() == (fate is not :passes | :fails_its_trial)
}

fn live(name: Str) -> Path { system.any_path("/work/run/{name}") }

fn open_live(name: Str) -> io.File {
  io.make_folders(live(listing.parent_of(name)))
  io.open_to_write(live(name))
}

fn has_logged(words: Str) -> Bool { Log.lines.any(line => line.contains(words)) }

// The quiet time is 5s. The temporary file may take the name of a log that's still open.
test "what's proven is the whole save, wherever and however slowly its parts are written" {
  set_time_limit(120s)
  pretend()
  temporary = each("part", ".part", "tmp/deep/part", "energy.log")
  (delay, writing_time, gap) = (each(0s, 4s), each(1s, 6s, 50s), each(0s, 200ms))
  _log = open_live("energy.log")
  _ = supervise(2m + 10s, () => {
    io.rename(live("energy.log"), live("energy.log.1"))
    save_stars()
    _ = tasks.sleep(delay)
    file = open_live(temporary)
    _ = tasks.sleep(writing_time)
    file.close()
    _ = tasks.sleep(gap)
    io.rename(live(temporary), live("restart/1"))
  })

  expect io.list_names("{merger().store.proven(1)}/restart") == ["0", "1"]
}

type Logging = kept_open | kept_open_and_renamed | skipped | opened_for_each_line

test "no way of keeping a log holds up a save" {
  pretend()
  way = each(Logging.all)
  var log: io.File? = if way is :kept_open | :kept_open_and_renamed {
    open_live("log")
  } else {
    none
  }

  _ = supervise(70s, () => {
    save_stars()
    if way is :kept_open_and_renamed { io.rename(live("log"), live("log.1")) }
    if way is :skipped { log = open_live("snapshots/log") }
    for _ in 0..4 {
      file = open_live(if way is :opened_for_each_line { "log" } else { "snapshots/other" })
      file.add("a line")
      _ = tasks.sleep(1s)
      file.close()
      _ = tasks.sleep(1s)
    }

    expect merger().store.newest() == 1
  })

  expect merger().store.newest() == 1
}

test "a file that holds a save until its time runs out is named" {
  pretend()
  has_written = each(true, false)
  _ = supervise(12m, () => {
    if has_written { save_stars() }
    _file = open_live("part")
    _ = tasks.sleep(11m)
  })

  expect has_logged("no checkpoint: it still had part open for writing")
}

fn warnings() -> List<Text> {
  Log.lines.filter_map(line => {
    (files, _) = (try line.cut_text("a resume won't put back ").1).cut_text(", which")
    Text(files)
  })
}

type Use = created | changed | linked | untouched | removed | temporary

test "a warning names exactly the files that a save wrote and a resume wouldn't put back" {
  pretend()
  (name, is_left_out) =
    each(("rng", true), (".deep/down/rng", true), ("restart/rng", false), ("snapshots/rng", false))
  use = each(Use.all)
  io.make_folders(live(listing.parent_of(name)))
  if use is :changed | :untouched | :removed { io.save(live(name), "old") }
  _ = supervise(90s, () => {
    if use is :created | :changed | :temporary { io.save(live(name), "newer") }
    if use is :linked { file_details.make_symlink(".", live(name)) }
    save_stars(1s)
    if use is :removed | :temporary { io.remove(live(name)) }
  })

  is_written = use is :created | :changed | :linked
  expect warnings().join("; ") == if is_left_out and is_written { name } else { "" }
}

// Each save writes one more file than the last, and the run crashes between them.
test "a warning names five files in order and counts the rest, and none is warned of again" {
  pretend(life: 90s)
  (count, first) = each((1, "a"), (5, "a, b, c, d, e"), (8, "a, b, c, d, e and 3 more"))
  var written = count
  _ = supervise(3m, () => {
    for index in reverse 0..written { io.save(live("abcdefghi"[index..index + 1]), "{written}") }
    save_stars()
    written += 1
  })

  expect starts() == 2
  expect warnings() == [Text(first), Text("abcdefghi"[count..count + 1])]
}

test "a save that runs out of time is warned of too, as `checkpoint` may match none of it" {
  pretend()
  _ = supervise(12m, () => io.save(live("state"), "stars"))
  expect warnings() == ["state"]
}

// The first save signal comes after a minute.
table Death         | life: Duration | code: Int | is_by_signal: Bool {
  of_the_signal     | 24h            | 0         | true
  reported_by_shell | 70s            | 138       | true
  before_the_signal | 30s            | 138       | false
  of_something_else | 70s            | 139       | false
}

fn starts() -> Int { Exec.calls.count(call => call[0] == "sim") }

fn is_held_for_its_signal() -> Bool {
  record.load(merger().store).hold is some(:blocked(reason))
    and reason.contains("save signal killed it")
    and has_logged("on hold: {reason}")
}

test "it's put on hold just when two runs in a row have died of the save signal" {
  set_time_limit(120s)
  deaths = [each(Death.all), each(Death.all), each(Death.all)]
  for death in deaths {
    ignores_signals = death is not :of_the_signal
    Exec.register_once("sim", Script {
      steps: [:sleep(death.life)],
      code: death.code,
      ignores_signals,
    })
  }

  pretend()
  _ = supervise(5m, () => {})
  second = [1, 2].first_where(run => deaths[run - 1].is_by_signal and deaths[run].is_by_signal)
  expect is_held_for_its_signal() == (second is not none) and starts() == (second else 3) + 1
}

test "the two runs may have different coordinators, and a resume gives it two more" {
  Exec.register("sim", Script { steps: [:sleep(24h)] })
  for round in 1..=2 {
    with Shutdown = shutdown.Flag {} {
      _ = supervise(61s, () => {})
    }

    expect starts() == 2 * round - 1 and not is_held_for_its_signal()
    with Shutdown = shutdown.Flag {} {
      _ = supervise(5m, () => {})
    }

    expect starts() == 2 * round and is_held_for_its_signal()
    note(:released)
  }
}

test "a save signal of SIGTERM is told from a plain kill by whether the save had finished" {
  var simulation = merger()
  simulation.signal = :term
  has_saved = each(false, true)
  Exec.register("sim", Script { steps: [:sleep(90s)], code: 143, ignores_signals: true })
  Exec.register("/proc/self/exe", Script {})
  _ = supervise(5m, () => if has_saved { save_stars() }, simulation)
  known = record.load(merger().store)
  expect known.crashes == 0
  if has_saved {
    expect known.hold == :stopped and starts() == 1
  } else {
    expect is_held_for_its_signal() and starts() == 2
  }
}

test "a start waits for a rewind that's under way" {
  turn = merger().store.take_turn(0s)
  pretend()
  _ = supervise(10s, () => {})
  expect starts() == 0
  _ = take turn
  with Shutdown = shutdown.Flag {} {
    _ = supervise(10s, () => {})
  }

  expect starts() == 1
}

// The checkpoints that runs have resumed from.
fn resumes() -> Text {
  Log.lines.filter_map(line => line.cut_text("resuming from checkpoint ").1).join(" ")
}

fn is_held_for_crashing() -> Bool {
  reason = "it keeps crashing after being rewound"
  record.load(merger().store).hold == :blocked(reason) and has_logged("on hold: {reason}")
}

// The first save would come after a minute.
test "a run that always crashes is rewound twice and then held, if there's a way back" {
  (rewind_after, count, expected) = each(
    (0, 4, "4 4 4 4 4 4 4"),
    (1, 4, "4 3 2"),
    (2, 4, "4 4 3 3 2 2"),
    (2, 3, "3 3 2 2 1 1"),
    (2, 2, "2 2 1 1 1 1 1"),
  )

  prove_old_checkpoints(count)
  pretend(life: 1s)
  _ = supervise(2m, () => {}, Simulation {
    ..merger(),
    rewind_after: record.RowLength.of(rewind_after),
  })

  expect resumes() == expected and is_held_for_crashing() == (starts() < 7)
}

// Its trial may end after the crash.
test "a run that proves a newer checkpoint before it crashes isn't rewound" {
  prove_old_checkpoints(2)
  pretend(life: 70s, trial_script: Script { steps: [:sleep(each(1s, 20s))] })
  _ = supervise(3m + 10s, () => save_stars(), Simulation { ..merger(), rewind_after: 1 })
  expect resumes() == "2 3 4" and merger().store.withdrawn_numbers().is_empty()
}

test "the row and the count of rewinds outlast the coordinator" {
  prove_old_checkpoints(4)
  pretend(life: 1s)
  for _ in 0..8 {
    with Shutdown = shutdown.Flag {} {
      _ = supervise(2s, () => {}, Simulation { ..merger(), rewind_after: 2 })
    }
  }

  expect resumes() == "4 4 3 3 2 2" and is_held_for_crashing()
}

test "a run that went down with the coordinator doesn't fill a row" {
  prove_old_checkpoints(2)
  note(:starting(2))
  pretend()
  _ = supervise(5s, () => {}, Simulation { ..merger(), rewind_after: 1 })
  expect resumes() == "2" and crashes() == 1
}

fn watched(hang_time: Duration) -> Simulation { Simulation { ..merger(), hang_time } }

// The fake children leave no output.log.
fn supervise_watched(
  length: Duration,
  save: fn() fails io.Error,
  simulation: Simulation,
) -> List<Int> {
  Fs.files["/work/store/merger/output.log"] = []
  supervise(length, save, simulation)
}

fn hangs() -> Int { Log.lines.count(line => line.contains("crashed: it hung")) }

fn crashes() -> Int { record.load(merger().store).crashes }

// Its first save falls due between the two signals.
test "a hung run gets SIGTERM, no save and SIGKILL 30s later, and is restarted" {
  pretend()
  (minutes, _) = tasks.all(
    () => supervise_watched(80s, () => {}, watched(40s)),
    () => {
      _ = tasks.sleep(39.9s)
      expect Exec.signals.is_empty()
      _ = tasks.sleep(200ms)
      expect Exec.signals.has(:term)
      _ = tasks.sleep(29.8s)
      expect not Exec.signals.has(:kill)
      _ = tasks.sleep(200ms)
      expect Exec.signals.has(:kill)
    },
  )

  expect minutes.is_empty() and crashes() == 1 and starts() == 2
  expect has_logged("merger: crashed: it hung, with no sign of life for 40s") and hangs() == 1
}

test "a silent run is only taken for hung if it has a hang_time" {
  pretend()
  var simulation = merger()
  simulation.hang_time = each(none, 30m)
  simulation.policy.shortest_interval = 1h.ms()
  _ = supervise_watched(31m, () => {}, simulation)
  is_set = simulation.hang_time is not none
  expect has_logged("merger: crashed: it hung, with no sign of life for 30m0s") == is_set
  expect starts() == if is_set { 2 } else { 1 }
}

test "a save that's silent for longer than hang_time is left to finish" {
  pretend()
  _ = supervise_watched(7m, () => save_stars(5m), watched(90s))
  expect hangs() == 0 and starts() == 1 and merger().store.newest() == 1
}

// The save runs out of time at 11m.
test "a deadlock that meets a save is caught when the save runs out of time" {
  pretend()
  (length, count) = each((10m + 55s, 0), (11m + 5s, 1))
  expect supervise_watched(length, () => {}, watched(90s)) == [1]
  expect hangs() == count and crashes() == count
}

// Its last sign of life is its save, at 1m. The silent trial goes on until 10m.
test "a run that hangs during a trial is ended at once, and resumes from what that proves" {
  pretend(trial_script: Script { steps: [:sleep(9m)] })
  var simulation = watched(90s)
  simulation.trial.time_limit = 15m
  _ = supervise_watched(10m + 30s, () => {
    save_stars()
    _ = tasks.sleep(130s)
    expect hangs() == 1
  }, simulation)

  expect crashes() == 1 and resumes() == "1"
}

// It would be taken for hung at 40s.
test "a stop that comes before a hang is no crash, and one that comes after gets no last save" {
  pretend()
  ((moment, count), is_hold) = (each((39s, 0), (41s, 1)), each(true, false))
  _ = tasks.all(
    () => supervise_watched(if is_hold { 12m } else { moment }, () => {}, watched(40s)),
    () => if is_hold and tasks.sleep(moment) is :woke { note(:held(:stopped)) },
  )

  expect hangs() == count and crashes() == count and starts() == 1
  expect Process.sent_signals.size == 1 - count
}

test "a run isn't taken for hung while its last save is tried" {
  pretend(trial_script: Script { steps: [:sleep(100s)] })
  _ = tasks.all(
    () => supervise_watched(3m, () => save_stars(), watched(40s)),
    () => if tasks.sleep(10s) is :woke { note(:held(:stopped)) },
  )

  expect crashes() == 0 and has_logged("merger: stopped") and merger().store.newest() == 1
}

test "a run that always hangs is rewound twice and then held" {
  prove_old_checkpoints(4)
  Exec.register("sim", Script { steps: [:sleep(24h)] })
  Exec.register("/proc/self/exe", Script {})
  _ = supervise_watched(3m, () => {}, Simulation { ..watched(5s), rewind_after: 2 })
  expect resumes() == "4 4 3 3 2 2" and is_held_for_crashing() and hangs() == 6
}

fn costs() -> List<Int> {
  record.load(merger().store).history.save_costs.map(cost => Int(cost))
}

const rank_status = "/proc/77/status"

// The rank is the run's child, or an orphan that its tracker has adopted.
fn suspend_a_rank(parent: Int, from: Duration, length: Duration) {
  _ = tasks.sleep(from)
  Fs.files[rank_status] = fakes.status(parent, is_suspended: true)
  _ = tasks.sleep(length)
  io.remove("/proc/77/status")
}

// It takes that much of the time while it isn't suspended.
fn work_for(length: Duration) {
  var left = length
  while left > 0s and tasks.sleep(1s) is :woke {
    if not Fs.files.has(rank_status) { left -= 1s }
  }
}

// Its first save comes at 1m, and is silent for longer than hang_time before it writes two files.
// save_timeout is 2m.
test "a suspension makes no crash, no cost and no torn checkpoint, whenever it comes" {
  set_time_limit(120s)
  pretend()
  (from, length) = (each(10s, 55s, 70s, 112s, 150s), each(20s, 3m))
  (parent, hang_time) = each((unix.first_child_pid, some(40s)), (1, some(40s)), (1, none))
  simulation = Simulation { ..merger(), hang_time, save_timeout: 2m }
  _ = tasks.all(
    () => tasks.cancel_when(
      () => supervise_watched(length + 160s, () => {
        work_for(50s)
        save_stars()
        work_for(3s)
        io.save(live("restart/1"), "gas")
      }, simulation),
      () => while not tasks.is_canceled() {
        work_for(10s)
        is_saving = not Process.sent_signals.is_empty() and not io.exists(live("restart/1"))
        if not is_saving and not tasks.is_canceled() {
          Fs.files["/work/store/merger/output.log"].push('.')
        }
      },
    ),
    () => suspend_a_rank(parent, from, length),
  )

  expect crashes() == 0 and starts() == 1
  expect io.list_names("{merger().store.proven(1)}/restart") == ["0", "1"]

  has_met = from < 2m and from + length > 1m
  expect costs().size == Process.sent_signals.size - if has_met { 1 } else { 0 }
}

// hang_time is 100s, so it looks for signs of life every 5s.
test "a silent run has its whole hang_time after it's continued, and no more" {
  pretend()
  (from, length) = (each(1s, 51s, 99s), each(1001ms, 10m))
  var simulation = watched(100s)
  simulation.policy.shortest_interval = 1h.ms()
  _ = tasks.all(
    () => supervise_watched(from + length + 110s, () => {}, simulation),
    () => {
      suspend_a_rank(unix.first_child_pid, from, length)
      _ = tasks.sleep(99s)
      expect Exec.signals.is_empty()
      _ = tasks.sleep(7s)
      expect Exec.signals.has(:term)
    },
  )
}

test "a stranger's suspension doesn't hide a hang" {
  pretend()
  _ = tasks.all(
    () => supervise_watched(50s, () => {}, watched(40s)),
    () => suspend_a_rank(2, 1s, 1m),
  )
  expect hangs() == 1
}

test "a run that stays suspended can still be stopped" {
  pretend()
  _ = tasks.all(
    () => supervise(2m, () => {}),
    () => {
      suspend_a_rank(unix.first_child_pid, 30s, 22m)
      expect has_logged("merger: stopped")
    },
  )

  expect crashes() == 0 and costs().is_empty()
}

data ContinuedAt { time: MonotonicTime }

ContinuedAt is suspension.Coordinator {
  fn times_continued(self) -> suspension.Coordinator.times_continued {
    :ok(if Clock.monotonic() >= @time { 1 } else { 0 })
  }
}

// To the coordinator, that's a silence that ends with its own SIGCONT.
test "a run that was suspended along with the coordinator gets its time afresh" {
  pretend()
  with suspension.Coordinator = ContinuedAt { time: Clock.monotonic() + 40s } {
    _ = tasks.all(
      () => supervise_watched(55s, () => {}, watched(40s)),
      () => {
        _ = tasks.sleep(54s)
        expect Exec.signals.is_empty()
      },
    )
  }
}

test "a save that's left out of the cost still ends a row of crashes with no save" {
  pretend()
  for _ in 0..2 {
    note(:starting(none))
    note(:ended(:crashed, :unknown))
  }

  _ = tasks.all(
    () => supervise(90s, () => save_stars()),
    () => {
      suspend_a_rank(unix.first_child_pid, 59s, 10s)
      _ = tasks.sleep(15s)
      expect record.load(merger().store).history == History { lives: [0, 0], current_life: 60_000 }
    },
  )
}

// The saves keep close to the shortest interval, which is a minute.
// So those that go unanswered run out of time at 70s, 140s and so on.
test "a hang takes back just the saves that ran out of time since the last sign of life" {
  set_time_limit(120s)
  pretend()
  for cost in [1, 2, 3, 4, 5] { note(:saved(:measured(cost))) }
  var simulation = Simulation { ..watched(each(75s, 8m)), save_timeout: 10s }
  simulation.policy.assumed_life = 1
  (last_sign, expected) =
    each((0s, "[1, 2, 3, 4, 5]"), (69s, "[1, 2, 3, 4, 5]"), (71s, "[2, 3, 4, 5, 10000]"))

  _ = tasks.all(
    () => supervise_watched(10m, () => {}, simulation),
    () => {
      _ = tasks.sleep(last_sign)
      io.save(live(each("log", "restart")), "the last")
      while hangs() == 0 and tasks.sleep(1s) is :woke {}
      expect "{costs()}" == expected
    },
  )
}

test "a run that deadlocks at every save never has its saves spread out" {
  pretend()
  var simulation = watched(4m)
  simulation.policy.shortest_interval = 1s.ms()
  note(:saved(:measured(4s.ms())))
  _ = tasks.all(
    () => supervise_watched(1h, () => {}, simulation),
    () => {
      var interval = record.load(merger().store).history.interval(simulation.policy)
      for count in 1..=3 {
        while hangs() < count and tasks.sleep(1s) is :woke {}
        history = record.load(merger().store).history
        expect costs() == [4000] and history.crashes_since_save == count
        expect history.interval(simulation.policy) < interval
        interval = history.interval(simulation.policy)
      }
    },
  )
}
