// Ends a run that has hung. This polls, for the same reasons that watching a save does.
import exec { Exec }
import file_details
import io
import system { FileTime, Stat }
import tasks
import ./config { Simulation }
import ./copying
import ./listing { Listing }
import ./live_run { Activity, Run, stop_grace }
import ./record
import ./report { say }
import ./shutdown { Shutdown, tick }
import ./suspension
import ./timeouts

// Returns only when it's canceled.
pub fn end_if_hung(run: Run) {
  claim if run.simulation.hang_time is none {
    Activity.change never called and exec.stop never called
  }

  claim before Activity.change(from, _) {
    from is :computing
      and last wait_for_hang(watched, limit, _) returned true
      and watched == run.simulation
      and limit == run.simulation.hang_time
  }

  claim before exec.stop(ended, signal, grace) {
    last Activity.change returned true and ended == run.child and signal is :term and grace == 30s
  }

  while run.simulation.hang_time is some(hang_time)
      and wait_for_hang(run.simulation, hang_time, () => should_compute(run), Exec.pid(run.child)) {
    if not Activity.change(:computing, :hung(hang_time)) { continue }
    timeouts.take_back(run)
    _ = exec.stop(run.child, :term, stop_grace)
    break
  }

  _ = tasks.sleep(forever)
}

// A record that can't be read may hold a request to stop.
fn should_compute(run: Run) -> Bool {
  known = record.load(run.simulation.store) catch _ { return false }
  known.phase is :running
    and not Shutdown.is_requested()
    and Activity.doing() is :computing
    and not Exec.has_ended(run.child)
}

// Returns true once the run has hung, or false if it's canceled. Its time starts at this call.
fn wait_for_hang(
  simulation: Simulation,
  hang_time: Duration,
  should_compute: fn() -> Bool,
  child: Int,
) -> Bool {
  // The last look found just what another did, a whole `hang_time` earlier.
  claim if result {
    last Watch.look returned latest
      and latest.signs is not none
      and any Watch.look returned earlier {
        earlier.signs == latest.signs and latest.began - earlier.ended >= hang_time
      }
  }

  // Nor did any look within that time fail.
  claim if result {
    last Watch.look returned latest
      and every Watch.look returned other {
        other.signs is not none or latest.began - other.ended >= hang_time
      }
  }

  // Nor was the run seen to be suspended.
  claim if result {
    last Watch.look returned latest
      and last suspension.Watch.last_seen returned seen
      and (seen is none or (seen is some(then) and latest.began - then >= hang_time))
  }

  period = max(hang_time / 20, 10ms)
  var watch = Watch {}, suspensions = suspension.Watch(child)
  first = watch.look(simulation)
  var seen = first.signs, quiet_since = first.ended
  while sleep_watching(period, edit suspensions) {
    invariant any Watch.look returned earlier {
      earlier.signs == seen and earlier.ended <= quiet_since
    }

    invariant every Watch.look returned other {
      other.signs is not none or other.ended <= quiet_since
    }

    // The look that decides has to come after a save, which may write only at its end.
    while Clock.monotonic() - quiet_since >= hang_time and not should_compute() {
      if not sleep_watching(tick, edit suspensions) { return false }
    }

    latest = watch.look(simulation)
    if latest.signs is none or latest.signs != seen {
      (seen, quiet_since) = (latest.signs, max(quiet_since, latest.ended))
    } else if latest.began - quiet_since >= hang_time and should_compute() {
      then = suspensions.last_seen() else return true
      if latest.began - then >= hang_time { return true }
    }
  }

  false
}

// A suspension leaves no trace, so it's looked for each second. Returns false if it's canceled.
fn sleep_watching(length: Duration, edit suspensions: suspension.Watch) -> Bool {
  end = Clock.monotonic() + length
  while tasks.sleep(min(end - Clock.monotonic(), 1s)) is :woke {
    _ = suspensions.last_seen()
    if Clock.monotonic() >= end { return true }
  }

  false
}

// Each sign of life changes these.
pub type Signs {
  output: Stat?,
  files: Listing,
  folders: List<FileTime?>,  // when each last changed, which shows a file that came and went
}

// `signs` is none if they couldn't be seen.
data Look { signs: Signs?, began: MonotonicTime, ended: MonotonicTime }

type Watch { sources: Sources? = none, has_complained: Bool = false }

fn Watch.look(edit self, simulation: Simulation) -> Look {
  began = Clock.monotonic()
  signs: Signs? = @read_signs(simulation) catch e {
    if not tasks.is_canceled() and not replace(edit @has_complained, true) {
      say(simulation.name, "couldn't look for signs of life: {e}")
    }

    none
  }

  Look { signs, began, ended: Clock.monotonic() }
}

// These stay open, since the run goes on writing to them even if they're renamed or removed.
type Sources { output: io.File, folder: io.Folder }

// What a run prints to a full disk is lost, and some disks are full with a little still free.
const room_to_print = 1 << 20

fn Watch.read_signs(edit self, simulation: Simulation) -> Signs {
  if @sources is none {
    @sources = Sources {
      output: io.open(simulation.store.path(:output_log)),
      folder: io.Folder.open_to_read(simulation.folder),
    }
  }

  sources = @sources else panic("they've been opened")
  copying.check_room(simulation.store.folder, room_to_print)
  (files, folders) = contents_of(sources.folder)

  // The output comes last, since a large folder takes a while.
  Signs { output: sources.output.stat(), files, folders }
}

// Two of these are equal if there's been no sign of life between them.
pub fn signs_now(simulation: Simulation) -> Signs {
  (files, folders) = contents_of(io.Folder.open_to_read(simulation.folder))
  Signs { output: io.stat(simulation.store.path(:output_log)), files, folders }
}

fn contents_of(top: io.Folder) -> (Listing, List<FileTime?>) {
  files = listing.nothing.list_the_readable_rest(top)
  var folders: List<FileTime?> = [last_change(top, "")]
  for name in files.folders() { folders.push(last_change(top, name)) }
  (files, folders)
}

fn last_change(top: io.Folder, name: Str) -> FileTime? {
  file_details.metadata_in(top, name)?.changed
}
