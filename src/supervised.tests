// Follows merger's runs under a real supervisor, in simulated time. Their trials pass, unless a
// test says otherwise.
import exec { Exec, Script }
import io
import sim
import system
import tasks
import unix { Process }
import ./config { Simulation }
import ./coordinator
import ./fakes { merger }
import ./record
import ./shutdown { Shutdown }
import ./supervisor { Supervisor }

with coordinator

// Plays the part of a simulation that catches SIGUSR1 and SIGTERM, and returns the minutes at which
// it was asked to save.
fn play(length: Duration, save: fn() fails io.Error) -> List<Int> {
  began = Clock.monotonic()
  var minutes = List<Int>()
  while Clock.monotonic() - began < length and tasks.sleep(1s) is :woke {
    for index, call in copy Exec.calls {
      if call[0] == "sim" {
        Fs.files["/proc/{unix.first_child_pid + index}/status"] =
          fakes.status(parent: 1, caught: 0x4200)
      }
    }

    if Process.sent_signals.size == minutes.size { continue }
    minutes.push((Clock.monotonic() - began) / 1m)
    save()
  }

  Shutdown.request()
  minutes
}

pub fn supervise(
  length: Duration,
  save: fn() fails io.Error,
  simulation: Simulation = merger(),
) -> List<Int> {
  sim.set_max_delay(0ms)
  :ok(lock, _) = Exec.pipe() else panic("the fake has pipes")
  supervisor = Supervisor { simulation, protected: [], lock: lock.id() }
  tasks.all(
    () => play(length, save),
    () => tasks.cancel_when(() => supervisor.run(), fakes.confine),
  ).0
}

pub fn watched(hang_time: Duration) -> Simulation { Simulation { ..merger(), hang_time } }

// The fake children leave no output.log.
pub fn supervise_watched(
  length: Duration,
  save: fn() fails io.Error,
  simulation: Simulation,
) -> List<Int> {
  Fs.files["/work/store/merger/output.log"] = []
  supervise(length, save, simulation)
}

pub fn pretend(life: Duration = 24h, trial_script: Script = Script {}) {
  Exec.register("sim", Script { steps: [:sleep(life)], code: 1, ignores_signals: true })
  Exec.register("/proc/self/exe", trial_script)
}

pub fn save_stars(save_time: Duration = 0s) {
  _ = tasks.sleep(save_time)
  io.make_folders("/work/run/restart")
  io.save("/work/run/restart/0", "stars") catch io.Error { reason: :full, .. } {}
}

pub fn minutes_of_saves(
  save_time: Duration,
  life: Duration,
  length: Duration,
  trial_script: Script = Script {},
) -> List<Int> {
  pretend(life, trial_script)
  supervise(length, () => save_stars(save_time))
}

pub fn prove_old_checkpoints(count: Int) {
  for number in 1..=count {
    io.make_folders("{merger().store.proven(number)}/restart")
    io.save("{merger().store.proven(number)}/restart/0", "weeks old")
  }
}

pub fn live(name: Str) -> Path { system.any_path("/work/run/{name}") }

pub fn has_logged(words: Str) -> Bool { Log.lines.any(line => line.contains(words)) }

pub fn starts() -> Int { Exec.calls.count(call => call[0] == "sim") }

pub fn crashes() -> Int { record.load(merger().store).crashes }

pub fn hangs() -> Int { Log.lines.count(line => line.contains("crashed: it hung")) }

pub fn costs() -> List<Int> {
  record.load(merger().store).history.save_costs.map(cost => Int(cost))
}

// The checkpoints that runs have resumed from.
pub fn resumes() -> Text {
  Log.lines.filter_map(line => line.cut_text("resuming from checkpoint ").1).join(" ")
}

pub fn is_held_for_crashing() -> Bool {
  reason = "it keeps crashing after being rewound"
  record.load(merger().store).hold == :blocked(reason) and has_logged("on hold: {reason}")
}
