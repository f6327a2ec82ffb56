import exec { Exec, Script }
import ./coordinator { note }
import ./fakes { merger }
import ./supervised {
  crashes, has_logged, minutes_of_saves, pretend, save_stars, starts, supervise,
}

with coordinator

// The first save is from 60s to 125s, and its trial takes a minute. It ignores SIGTERM, so each run
// ends by SIGKILL, as a crash might.
test "a stop isn't a crash, whatever it interrupts" {
  (moment, is_hold) = (each(0s, 30s, 60s, 90s, 122s, 150s, 200s), each(true, false))
  _ = tasks.all(
    () => minutes_of_saves(60s, 24h, if is_hold { 6m } else { moment }, Script {
      steps: [:sleep(1m)],
    }),
    () => if is_hold and tasks.sleep(moment) is :woke { note(:held(:stopped)) },
  )

  known = record.load(merger().store)
  expect known.crashes == 0 and known.history.lives.is_empty() and known.phase == :idle
  expect (known.hold is not none) == is_hold and starts() <= 1
}

// Starts another coordinator, and returns how many crashes it knows of.
fn crashes_at_next_start() -> Int {
  with Shutdown = shutdown.Flag {} { _ = minutes_of_saves(4s, 24h, 10s) }
  crashes()
}

test "stopping the coordinator because the disk is full isn't a crash" {
  _ = tasks.all(
    () => minutes_of_saves(4s, 24h, 3m),
    () => if tasks.sleep(2m) is :woke { Fs.free_bytes = 0 },
  )

  Fs.free_bytes = 1 << 30
  expect crashes_at_next_start() == 0
}

// The first save signal comes after a minute.
table Death         | life: Duration | code: Int | is_by_signal: Bool {
  of_the_signal     | 24h            | 0         | true
  reported_by_shell | 70s            | 138       | true
  before_the_signal | 30s            | 138       | false
  of_something_else | 70s            | 139       | false
}

fn is_held_for_its_signal() -> Bool {
  record.load(merger().store).hold is some(:blocked(reason))
    and reason.contains("save signal killed it")
    and has_logged("on hold: {reason}")
}

test "it's put on hold just when two runs in a row have died of the save signal" {
  set_time_limit(120s)
  deaths = [each(Death.all), each(Death.all), each(Death.all)]
  for death in deaths {
    ignores_signals = death is not :of_the_signal
    Exec.register_once("sim", Script {
      steps: [:sleep(death.life)],
      code: death.code,
      ignores_signals,
    })
  }

  pretend()
  _ = supervise(5m, () => {})
  second = [1, 2].first_where(run => deaths[run - 1].is_by_signal and deaths[run].is_by_signal)
  expect is_held_for_its_signal() == (second is not none) and starts() == (second else 3) + 1
}

test "the two runs may have different coordinators, and a resume gives it two more" {
  Exec.register("sim", Script { steps: [:sleep(24h)] })
  for round in 1..=2 {
    with Shutdown = shutdown.Flag {} {
      _ = supervise(61s, () => {})
    }

    expect starts() == 2 * round - 1 and not is_held_for_its_signal()
    with Shutdown = shutdown.Flag {} {
      _ = supervise(5m, () => {})
    }

    expect starts() == 2 * round and is_held_for_its_signal()
    note(:released)
  }
}

test "a save signal of SIGTERM is told from a plain kill by whether the save had finished" {
  var simulation = merger()
  simulation.signal = :term
  has_saved = each(false, true)
  Exec.register("sim", Script { steps: [:sleep(90s)], code: 143, ignores_signals: true })
  Exec.register("/proc/self/exe", Script {})
  _ = supervise(5m, () => if has_saved { save_stars() }, simulation)
  known = record.load(merger().store)
  expect known.crashes == 0
  if has_saved {
    expect known.hold == :stopped and starts() == 1
  } else {
    expect is_held_for_its_signal() and starts() == 2
  }
}
