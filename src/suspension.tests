import exec { Exec }
import io
import tasks
import unix { Process }
import ./config { Simulation }
import ./coordinator { note }
import ./fakes { merger }
import ./history { History }
import ./record
import ./supervised {
  costs, crashes, hangs, has_logged, live, pretend, save_stars, starts, supervise,
  supervise_watched, watched,
}

with coordinator

const rank_status = "/proc/77/status"

// The rank is the run's child, or an orphan that its tracker has adopted.
fn suspend_a_rank(parent: Int, from: Duration, length: Duration) {
  _ = tasks.sleep(from)
  Fs.files[rank_status] = fakes.status(parent, is_suspended: true)
  _ = tasks.sleep(length)
  io.remove("/proc/77/status")
}

// It takes that much of the time while it isn't suspended.
fn work_for(length: Duration) {
  var left = length
  while left > 0s and tasks.sleep(1s) is :woke {
    if not Fs.files.has(rank_status) { left -= 1s }
  }
}

// Its first save comes at 1m, and is silent for longer than hang_time before it writes two files.
// save_timeout is 2m.
test "a suspension makes no crash, no cost and no torn checkpoint, whenever it comes" {
  set_time_limit(120s)
  pretend()
  (from, length) = (each(10s, 55s, 70s, 112s, 150s), each(20s, 3m))
  (parent, hang_time) = each((unix.first_child_pid, some(40s)), (1, some(40s)), (1, none))
  simulation = Simulation { ..merger(), hang_time, save_timeout: 2m }
  _ = tasks.all(
    () => tasks.cancel_when(
      () => supervise_watched(length + 160s, () => {
        work_for(50s)
        save_stars()
        work_for(3s)
        io.save(live("restart/1"), "gas")
      }, simulation),
      () => while not tasks.is_canceled() {
        work_for(10s)
        is_saving = not Process.sent_signals.is_empty() and not io.exists(live("restart/1"))
        if not is_saving and not tasks.is_canceled() {
          Fs.files["/work/store/merger/output.log"].push('.')
        }
      },
    ),
    () => suspend_a_rank(parent, from, length),
  )

  expect crashes() == 0 and starts() == 1
  expect io.list_names("{merger().store.proven(1)}/restart") == ["0", "1"]

  has_met = from < 2m and from + length > 1m
  expect costs().size == Process.sent_signals.size - if has_met { 1 } else { 0 }
}

// hang_time is 100s, so it looks for signs of life every 5s.
test "a silent run has its whole hang_time after it's continued, and no more" {
  pretend()
  (from, length) = (each(1s, 51s, 99s), each(1001ms, 10m))
  var simulation = watched(100s)
  simulation.policy.shortest_interval = 1h.ms()
  _ = tasks.all(
    () => supervise_watched(from + length + 110s, () => {}, simulation),
    () => {
      suspend_a_rank(unix.first_child_pid, from, length)
      _ = tasks.sleep(99s)
      expect Exec.signals.is_empty()
      _ = tasks.sleep(7s)
      expect Exec.signals.has(:term)
    },
  )
}

test "a stranger's suspension doesn't hide a hang" {
  pretend()
  _ = tasks.all(
    () => supervise_watched(50s, () => {}, watched(40s)),
    () => suspend_a_rank(2, 1s, 1m),
  )
  expect hangs() == 1
}

test "a run that stays suspended can still be stopped" {
  pretend()
  _ = tasks.all(
    () => supervise(2m, () => {}),
    () => {
      suspend_a_rank(unix.first_child_pid, 30s, 22m)
      expect has_logged("merger: stopped")
    },
  )

  expect crashes() == 0 and costs().is_empty()
}

test "a save that's left out of the cost still ends a row of crashes with no save" {
  pretend()
  for _ in 0..2 {
    note(:starting(none))
    note(:ended(:crashed, :unknown))
  }

  _ = tasks.all(
    () => supervise(90s, () => save_stars()),
    () => {
      suspend_a_rank(unix.first_child_pid, 59s, 10s)
      _ = tasks.sleep(15s)
      expect record.load(merger().store).history == History { lives: [0, 0], current_life: 60_000 }
    },
  )
}

data ContinuedAt { time: MonotonicTime }

ContinuedAt is Coordinator {
  fn times_continued(self) -> Coordinator.times_continued {
    :ok(if Clock.monotonic() >= @time { 1 } else { 0 })
  }
}

// To the coordinator, that's a silence that ends with its own SIGCONT.
test "a run that was suspended along with the coordinator gets its time afresh" {
  pretend()
  with Coordinator = ContinuedAt { time: Clock.monotonic() + 40s } {
    _ = tasks.all(
      () => supervise_watched(55s, () => {}, watched(40s)),
      () => {
        _ = tasks.sleep(54s)
        expect Exec.signals.is_empty()
      },
    )
  }
}
