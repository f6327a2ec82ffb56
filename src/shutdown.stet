// Whether the coordinator is winding down. That's a flag and not a cancel, because the work that
// remains, such as saving a record, has to be able to wait.
import tasks

pub shared port Shutdown = Flag { request, is_requested }

pub data Flag { is_set: Bool = false }

fn Flag.request(edit self) { @is_set = true }

fn Flag.is_requested(self) -> Bool { @is_set }

// How soon a change is noticed.
pub const tick = 200ms

// Sleeps, and returns false early if there's a shutdown.
pub fn pause(length: Duration) -> Bool {
  end = Clock.monotonic() + length
  while not Shutdown.is_requested() {
    left = end - Clock.monotonic()
    if left <= 0s { return true }
    if tasks.sleep(min(left, tick)) is not :woke { break }
  }

  false
}
