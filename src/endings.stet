// Records how long a run has lasted, and how it ends.
import exec
import system
import tasks
import time
import ./inventory
import ./live_run { Activity, Run }
import ./processes
import ./record { Ending, Leftovers }
import ./shutdown { Shutdown, pause, tick }

// The most running time that goes unrecorded if the coordinator crashes.
const heartbeat = 30s

// Returns when the run has ended. It's a task of its own, so that a long copy or trial doesn't hold
// it up.
pub fn keep_time(run: Run) {
  // It only records a hang that another task has found.
  claim never uses Activity.change
  claim before record.note(_, event) {
    if event is :ended(:hung, _) { last Activity.doing returned :hung(_) }
  }

  var recorded_until = Clock.monotonic(), is_shutdown_recorded = false
  loop {
    status = tasks.limit_waits(tick, () => exec.wait_for_end(run.child))
    now = Clock.monotonic()
    if status is not :timed_out or now - recorded_until >= heartbeat {
      _ = run.note(:ran_for((now - recorded_until).ms()))
      recorded_until = now
    }

    // The coordinator may be killed during the last save, and that mustn't count as a crash.
    if Shutdown.is_requested() and not is_shutdown_recorded {
      is_shutdown_recorded = run.note(:shutting_down) or run.is_stopping()
    }

    if status is not :timed_out { return record_end(run, status) }
  }
}

fn record_end(run: Run, status: exec.StopResult) {
  leftovers = inventory.take_stock(run.simulation, is_judged: false) catch _ { Leftovers.unknown }

  // When the machine shuts down, the simulation may get its SIGTERM before the coordinator does.
  if not pause(500ms) { _ = run.note(:shutting_down) }

  doing = Activity.doing()
  ending: Ending = if doing is :hung(_) {
    :hung
  } else {
    record.ending_given(status, run.simulation.signal, Activity.signalled())
  }

  was_asked = run.is_stopping()
  while not run.note(:ended(ending, leftovers)) and pause(5s) {}
  if doing is :hung(silence) {
    length = system.unquoted_line(time.format_duration(silence))
    return run.say("crashed: it hung, with no sign of life for {length}")
  }

  run.say(match ending {
    _ if was_asked => "stopped"
    :finished => "finished"
    :deliberate => "on hold: it {processes.describe(status)}, which looks deliberate"
    :of_save_signal(_) if is_blocked(run) =>
      "on hold: {system.unquoted_line(record.killed_by_saves)}"
    :of_save_signal(false) => "it {processes.describe(status)} during a save"
    :crashed | :hung | :with_the_coordinator | :of_save_signal(true) =>
      "crashed: it {processes.describe(status)}"
  })
}

fn is_blocked(run: Run) -> Bool {
  (record.load(run.simulation.store).hold is some(:blocked(_))) catch _ { false }
}
