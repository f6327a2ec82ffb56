// Notices that a run is suspended, as by SIGSTOP or a debugger.
import sockets { SignalQueue }
import ./processes { Family }

// A coordinator that's suspended along with a run can't see that, but it gets SIGCONT afterward.
pub port Coordinator {
  times_continued() within forever -> Int
}

default Coordinator = NeverSuspended {}

pub data NeverSuspended {}

pub NeverSuspended is Coordinator {
  fn times_continued(self) -> Coordinator.times_continued { :ok(0) }
}

pub data Listener { signals: read SignalQueue }

// Whoever asks reads the queue, so that no task can act on a long gap before it's explained.
pub Listener is Coordinator {
  fn times_continued(self) -> Coordinator.times_continued {
    :ok(Tally.add(if @signals.next(wait: 0s) is none { 0 } else { 1 }))
  }
}

pub shared port Tally = TallyState { add }

pub data TallyState { total: Int = 0 }

fn TallyState.add(edit self, count: Int) -> Int {
  @total += count
  @total
}

pub type Watch {
  family: Family,
  times_continued: Coordinator.times_continued,
  was_suspended: Bool = false,
  seen_at: MonotonicTime? = none,
}

pub fn Watch.new(child: Int) -> Watch {
  var watch = Watch { family: Family(child), times_continued: Coordinator.times_continued() }

  // The first two looks are the slow ones, and mustn't be part of a save's cost.
  for _ in 0..2 { _ = watch.look() }
  watch
}

// Whether the run has been suspended for any of the time since the last look, as far as that shows.
pub fn Watch.look(edit self) -> Bool {
  is_stopped = @family.has_suspended_process()
  times = Coordinator.times_continued()
  is_suspended = replace(edit @times_continued, times) != times or is_stopped
  has_been = replace(edit @was_suspended, is_suspended) or is_suspended
  if has_been { @seen_at = Clock.monotonic() }
  has_been
}

// The time of the latest look that found it to have been suspended.
pub fn Watch.last_seen(self) -> MonotonicTime? { @seen_at }

pub fn Watch.has_seen_one(self) -> Bool { @seen_at is not none }
