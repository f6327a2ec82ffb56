import exec { FakeExec, FakeStreams, Script, Scripts }
import file_details
import net
import system { FakeDisk }
import unix { FakeMachine, FakeProcess, Process, ProcessControl, first_child_pid }
import ./config
import ./fakes { FakeHoles, merger }
import ./holes { Holes }

fn disk() -> FakeDisk {
  var fake = FakeDisk.new()
  fake.files["/work/run/restart/0"] = []
  fake.files["/work/store/merger/candidate/restart/0"] = []
  fake
}

with Fs, Disk, FileInfo, FileControl = disk(),
  Holes = FakeHoles {},
  Exec, Scripts = FakeExec.new(),
  Net = FakeStreams.new(),
  unix.Children = exec.FakeChildren.new(),
  Process, ProcessControl = FakeProcess.new(),
  Machine = FakeMachine.new()

const runs_on = Script { steps: [:sleep(24h)], ignores_signals: true }

// The child gets as far as the command, which catches SIGUSR1.
fn pretend(script: Script, megabytes: Int = 1) {
  Exec.register("/proc/self/exe", script)
  Fs.files["/work/store/merger/scratch/tried"] = []
  Fs.files["/proc/{first_child_pid}/status"] =
    fakes.status(parent: 1, caught: 0x200, kilobytes: megabytes * 1024)
}

fn outcome(command: config.Words? = none) -> Text {
  var simulation = merger()
  simulation.trial.command = command
  match run(simulation, ["/work/run", "/work/store"], simulation.checkpoint) {
    :passed => "passed"
    :failed(reason) => "{reason}"
    :too_slow => "too slow"
    :out_of_room => "out of room"
    :broke_down(reason) => "broke down: {reason}"
  }
}

test "a restart passes when it answers the signal with a checkpoint" {
  pretend(runs_on)
  (said, _) = tasks.all(
    () => outcome(),
    () => {
      _ = tasks.sleep(20s)
      io.save("/work/store/merger/scratch/root/work/run/restart/0", "again")
    },
  )

  expect said == "passed" and Exec.start_settings[0].priority == 10
  limits = json.decode<Fence>(io.read("/work/store/merger/scratch/fence.json"))
  expect Exec.calls == [["/proc/self/exe", "confine", "/work/store/merger/scratch/fence.json"]]
  expect limits.scratch == "/work/store/merger/scratch" and not limits.shared_memory
  expect limits.protected == ["/work/run", "/work/store"] and limits.memory_limit == 1 << 30
  expect limits.hidden == ["/work/run/restart", "/work/store/merger"]
}

test "a log that a restart opens after the signal doesn't hold up its trial" {
  pretend(runs_on)
  (said, _) = tasks.all(
    () => outcome(),
    () => {
      _ = tasks.sleep(20s)
      _log = io.open_to_write("/work/store/merger/scratch/root/work/run/energy.log")
      io.save("/work/store/merger/scratch/root/work/run/restart/0", "again")
      _ = tasks.sleep(5m)
    },
  )

  expect said == "passed"
}

test "each place that a trial is given to write in is inside its fence" {
  pretend(Script {})
  expect outcome(["check"]) == "passed"
  options = Exec.start_settings[0]
  :file(log, _) = options.output else panic("its output is kept")
  temporary = options.env.first_where(variable => variable.name == "TMPDIR") else panic("it's set")
  limits = json.decode<Fence>(io.read(merger().store.path(:fence)))
  for place in [log, options.folder else ".", system.any_path(temporary.value)] {
    expect io.is_within(place, system.any_path(limits.scratch))
  }
}

test "a trial's priority is never above the coordinator's" {
  Process.niceness = 15
  expect low_priority() == 19
}

test "no signal is sent while the fence is still being set up" {
  pretend(runs_on)
  words = "main\0confine\0/work/store/merger/scratch/fence.json\0"
  Fs.files["/proc/{first_child_pid}/cmdline"] = words.bytes
  expect outcome() == "too slow" and Process.sent_signals.is_empty()
}

test "a restart that hangs fails" {
  pretend(runs_on)
  expect outcome() == "too slow"
}

test "a restart that gives up fails, even with exit code 0" {
  code = each(0, 3)
  pretend(Script { steps: [:sleep(each(1s, 30s))], ignores_signals: true, code })
  expect outcome() == "it exited with {code} before it had saved again"
}

test "a restart that takes too much memory fails" {
  pretend(runs_on, megabytes: 1025)
  expect outcome() == "it used more than 1.0 GiB"
}

test "a memory limit that's meant as no limit is none" {
  pretend(Script {})
  var simulation = merger()
  simulation.trial.memory_limit = 999_999 << 40
  expect run(simulation, [], simulation.checkpoint) is :passed
}

// Takes this share of a gigabyte's room in each second, until the trial is over.
fn outcome_while_writing(percent: Int, command: config.Words? = none) -> Text {
  pretend(runs_on)
  Fs.free_bytes = 1 << 30
  tasks.race(
    () => outcome(command),
    () => while tasks.sleep(100ms) is :woke {
      Fs.free_bytes = max(Fs.free_bytes - (1 << 30) * percent / 1000, 0)
    },
  ).0
}

test "a restart that prints complaints without end doesn't fill the disk" {
  expect outcome_while_writing(2) == "out of room" and Fs.free_bytes > 0
}

test "however a trial writes, it's stopped while the live run still has room" {
  command: config.Words? = if each(true, false) { ["check"] } else { none }
  _ = outcome_while_writing(each(1, 5, 20), command)
  expect Fs.free_bytes > (1 << 30) / 3
}

test "the user's own trial command is judged by its exit code" {
  code = each(0, 3)
  pretend(Script { steps: [:sleep(30s)], code })
  expect outcome(["check"]) == if code == 0 { "passed" } else { "it exited with 3" }
}

fn in_trial(name: Str) -> Path {
  system.any_path("/work/store/merger/scratch/root/work/run/restart/{name}")
}

type Backup = copied | copied_to_a_new_name | copied_twice | linked | renamed

fn Backup.make(self) {
  io.remove(in_trial("0.bak"))
  match self {
    :copied => io.copy_file(in_trial("0"), in_trial("0.bak"))
    :copied_to_a_new_name => io.save(in_trial("1"), "compressed")
    :copied_twice => for name in ["0.bak", "0.old"] { io.copy_file(in_trial("0"), in_trial(name)) }
    :linked => file_details.make_hard_link(in_trial("0"), in_trial("0.bak"))
    :renamed => io.rename(in_trial("0"), in_trial("0.bak"))
  }
}

// The first signal comes at 10s. An earlier resume's backup may be older than the save, or newer.
fn outcome_of_loading(then: fn() fails io.Error) -> Text {
  for name in each("0", "0.bak 0", "0 0.bak").words() {
    _ = tasks.sleep(1s)
    io.save("/work/store/merger/candidate/restart/{name}", "stars")
  }

  (backup, delay) = (each(Backup.all), each(1s, 10s, 20s))
  tasks.race(
    () => outcome(),
    () => {
      _ = tasks.sleep(delay)
      backup.make()
      _ = tasks.sleep(40s - delay)
      then()
    },
  ).0
}

test "a restart that refuses its checkpoint fails, whatever backup it made first" {
  pretend(Script { steps: [:sleep(40s)], ignores_signals: true, code: 7 })
  expect outcome_of_loading(() => _ = tasks.sleep(1h))
    == "it exited with 7 before it had saved again"
}

type Naming = in_place | anew | in_turn

test "a restart that answers each signal passes, however it names its saves and backups" {
  pretend(runs_on)
  naming = each(Naming.all)
  expect outcome_of_loading(() => {
    var answered = 0
    while tasks.sleep(1s) is :woke {
      if Process.sent_signals.size == answered { continue }
      answered = Process.sent_signals.size
      number = match naming {
        :in_place => 0
        :anew => 10 + answered
        :in_turn => answered % 2
      }

      io.save(in_trial("{number}"), "stars")
    }
  }) == "passed"
}
