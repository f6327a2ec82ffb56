// Ends a run that has hung. This polls, for the same reasons that watching a save does.
import exec { Exec }
import tasks
import ./config { Simulation }
import ./live_run { Activity, Run, stop_grace }
import ./record
import ./shutdown { Shutdown, tick }
import ./signs { Monitor }
import ./suspension
import ./timeouts

// Returns only when it's canceled.
pub fn end_if_hung(run: Run) {
  claim if run.simulation.hang_time is none {
    Activity.change never called and exec.stop never called
  }

  claim before Activity.change(from, _) {
    from is :computing
      and last wait_for_hang(watched, limit, _) returned true
      and watched == run.simulation
      and limit == run.simulation.hang_time
  }

  claim before exec.stop(ended, signal, grace) {
    last Activity.change returned true and ended == run.child and signal is :term and grace == 30s
  }

  while run.simulation.hang_time is some(hang_time)
      and wait_for_hang(run.simulation, hang_time, () => should_compute(run), Exec.pid(run.child)) {
    if not Activity.change(:computing, :hung(hang_time)) { continue }
    timeouts.take_back(run)
    _ = exec.stop(run.child, :term, stop_grace)
    break
  }

  _ = tasks.sleep(forever)
}

// A record that can't be read may hold a request to stop.
fn should_compute(run: Run) -> Bool {
  known = record.load(run.simulation.store) catch _ { return false }
  known.phase is :running
    and not Shutdown.is_requested()
    and Activity.doing() is :computing
    and not Exec.has_ended(run.child)
}

// Returns true once the run has hung, or false if it's canceled. Its time starts at this call.
fn wait_for_hang(
  simulation: Simulation,
  hang_time: Duration,
  should_compute: fn() -> Bool,
  child: Int,
) -> Bool {
  // The last reading found just what another did, a whole `hang_time` earlier.
  claim if result {
    last Monitor.take_reading returned latest
      and latest.signs is not none
      and any Monitor.take_reading returned earlier {
        earlier.signs == latest.signs and latest.began - earlier.ended >= hang_time
      }
  }

  // Nor did any reading within that time fail.
  claim if result {
    last Monitor.take_reading returned latest
      and every Monitor.take_reading returned other {
        other.signs is not none or latest.began - other.ended >= hang_time
      }
  }

  // Nor was the run seen to be suspended.
  claim if result {
    last Monitor.take_reading returned latest
      and last suspension.Watch.last_seen returned seen
      and (seen is none or (seen is some(then) and latest.began - then >= hang_time))
  }

  // That was looked for after the last reading.
  claim if result {
    after Monitor.take_reading(_) returned _ { suspension.Watch.look called }
  }

  period = max(hang_time / 20, 10ms)
  var monitor = Monitor(), suspensions = suspension.Watch(child)
  first = monitor.take_reading(simulation)
  var seen = first.signs, quiet_since = first.ended
  while sleep_watching(period, edit suspensions) {
    invariant any Monitor.take_reading returned earlier {
      earlier.signs == seen and earlier.ended <= quiet_since
    }

    invariant every Monitor.take_reading returned other {
      other.signs is not none or other.ended <= quiet_since
    }

    // The reading that decides has to come after a save, which may write only at its end.
    while Clock.monotonic() - quiet_since >= hang_time and not should_compute() {
      if not sleep_watching(tick, edit suspensions) { return false }
    }

    latest = monitor.take_reading(simulation)
    if latest.signs is none or latest.signs != seen {
      (seen, quiet_since) = (latest.signs, max(quiet_since, latest.ended))
    } else if latest.began - quiet_since >= hang_time and should_compute() {
      _ = suspensions.look()
      then = suspensions.last_seen() else return true
      if latest.began - then >= hang_time { return true }
    }
  }

  false
}

// A suspension leaves no trace, so it's looked for each second. Returns false if it's canceled.
fn sleep_watching(length: Duration, edit suspensions: suspension.Watch) -> Bool {
  end = Clock.monotonic() + length
  while tasks.sleep(min(end - Clock.monotonic(), 1s)) is :woke {
    _ = suspensions.look()
    if Clock.monotonic() >= end { return true }
  }

  false
}
