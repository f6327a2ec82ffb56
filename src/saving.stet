// Asks a running simulation to save, and watches its folder until the writing has finished.
import exec { ChildId, Exec }
import io
import tasks
import ./config { Simulation }
import ./listing { Listing, Selection }
import ./other_files { OtherFiles }
import ./processes

// `cost` runs from the signal to the last sign of writing, less any time that it was suspended.
pub data Saved { files: Listing, cost: Duration }

pub type NotSaved =
  | not_listening
  | ended
  | wrote_nothing
  | still_open(Text)
  | still_changing
  | still_suspended

pub NotSaved is Shown {
  fn text(self) -> LogLine {
    match self {
      :not_listening => "it isn't handling its save signal"
      :ended => "it ended before its save was finished"
      :wrote_nothing => "it wrote no checkpoint file in time"
      :still_open(name) => "it still had {name} open for writing when the time ran out"
      :still_changing => "it was still writing when the time ran out"
      :still_suspended => "it was still suspended when the time ran out"
    }
  }
}

// A slow save may write nothing until its end, so it looks just like one that will never come.
pub table is_timeout(reason: NotSaved) -> Bool {
  :wrote_nothing or :still_open(_) or :still_changing or :still_suspended => true
  :not_listening or :ended => false
}

// A save that a child has been sent the signal for.
pub type Request {
  child: ChildId,
  folder: read io.Folder,
  checkpoint: Selection,
  pub readonly before: Listing,  // the checkpoint's files, just before the signal
  began: MonotonicTime,
  quiet_time: Duration,
}

// `folder` is the simulation's own, or a trial's copy of it.
pub fn request(child: ChildId, folder: io.Folder, simulation: Simulation) -> Request {
  claim if succeeds {
    result.child == child
      and identical(result.folder, folder)
      and result.quiet_time == simulation.quiet_time
  }

  checkpoint = simulation.checkpoint
  before = checkpoint.list(folder)
  began = Clock.monotonic()
  if not processes.signal_if_handled(Exec.pid(child), simulation.signal) {
    fail NotSaved.not_listening
  }

  Request { child, folder, checkpoint, before, began, quiet_time: simulation.quiet_time }
}

// A trial's save is thrown away, so only the checkpoint's own files hold it up. A restart that's
// still loading may open its log after the signal.
pub fn Request.wait_in_trial(self, timeout: Duration) -> Saved { @wait(timeout, none, _ => false) }

// The writing has finished once something has been written, then for `quiet_time` none of the
// checkpoint has changed or been open for writing, and no other file is newly open. This polls,
// because inotify misses what other nodes write to a cluster's disk, and what's written through a
// mapping. `was_suspended` is about the time since it was last called, and is told how long ago the
// signal was.
pub fn Request.wait(
  self,
  timeout: Duration,
  others: OtherFiles?,
  was_suspended: fn(Duration) -> Bool fails NotSaved,
) -> Saved {
  claim if succeeds { result.cost <= max(timeout, 0s) }
  claim if succeeds {
    last activity_in(_, @before, _, files) returned none and files == result.files
  }

  claim if succeeds {
    any Clock.monotonic returned now { now - @began - result.cost >= @quiet_time }
  }

  claim if succeeds and others is not none { last OtherFiles.newly_open returned none }

  var seen = copy @before, cost = 0s, seemed_over = false, was_held = false
  var paused = 0s, looked_at = @began
  loop {
    invariant paused >= 0s

    files = @checkpoint.list(@folder)
    activity = activity_in(@folder, @before, seen, files)

    // Files that stop changing because their writer died aren't finished.
    if Exec.has_ended(@child) { fail NotSaved.ended }

    // Nor are those of a writer that's suspended, so that time doesn't count.
    now = Clock.monotonic()
    if was_suspended(now - @began) and now > looked_at { paused += now - looked_at }
    looked_at = now
    elapsed = now - @began - paused
    if activity is not none { cost = elapsed }
    quiet_for = elapsed - cost
    is_quiet = activity is none and quiet_for >= @quiet_time
    if is_quiet and seemed_over { return Saved { files, cost } }

    // Looking this often measures the cost to within about 5%.
    period = ((now - @began) / 20).clamp(10ms, 1s)

    // The other files may be many, so they're only searched when the wait is about to end.
    is_late = elapsed >= timeout
    is_ending = is_late or (activity is none and quiet_for + period >= @quiet_time)
    holder = if is_ending and others is some(beside) { beside.newly_open(@folder) } else { none }
    seemed_over = is_quiet and holder is none
    if is_late and not seemed_over { fail reason_for_timeout(activity, holder) }
    if holder is not none {
      // That adds to the cost, but starts no new quiet time.
      cost = max(cost, elapsed - max(@quiet_time, 0s))
      was_held = true
    }

    // The checkpoint always gets the last look. After a hold that's a moment later, since a file
    // that has just been closed may be about to be renamed into it.
    seen = files
    if seemed_over and not was_held { continue }
    if tasks.sleep(period) is not :woke { fail NotSaved.ended }
  }
}

fn reason_for_timeout(activity: NotSaved?, holder: Text?) -> NotSaved {
  if holder is some(name) and activity is not some(:still_open(_)) { return :still_open(name) }
  activity else :still_changing
}

// Why the save can't have finished, if there's a reason.
fn activity_in(folder: io.Folder, before: Listing, seen: Listing, files: Listing) -> NotSaved? {
  claim if succeeds and result is none {
    files == seen
      and files.has_writes_since(before)
      and io.Folder.is_open_for_writing never returned some(true)
  }

  claim if succeeds and result is none {
    every entry in files.entries { io.Folder.is_open_for_writing(path: entry.name) returned _ }
  }

  if not files.has_writes_since(before) { return :wrote_nothing }
  if files != seen { return :still_changing }
  for entry in files.entries {
    // A network disk can't tell, so there only the quiet time counts.
    if folder.is_open_for_writing(entry.name) == true { return :still_open(entry.name) }
  }

  none
}
