import exec { Script }
import ./coordinator { note }
import ./fakes { merger }
import ./supervised { has_logged, minutes_of_saves, starts }

with coordinator

// With a crash expected hourly, Young's formula gives about 3 minutes for these saves, and 12 for
// the costly ones. Both grow as the run goes on without a crash.
test "cheap saves come close together" {
  expect minutes_of_saves(4s, 24h, 30m) == [1, 4, 8, 11, 15, 18, 22, 26, 29]
}

test "costly saves spread out" { expect minutes_of_saves(60s, 24h, 30m) == [1, 14, 28] }

// The save timeout is 10 minutes, which is what the slower ones are taken to cost.
test "a save that runs out of time is followed no sooner than one that's just in time" {
  (save_time, second) = each((9m, 55), (11m, 59), (30m, 59))
  expect minutes_of_saves(save_time, 24h, 61m) == [1, second]
}

// A trial has to save too, so a costly save can be what makes it run out of time.
test "a trial that fails is retried soon, but not one that runs out of time" {
  (trial_time, minutes) = each((1s, "[1, 3, 6, 11]"), (1h, "[1, 14]"))
  script = Script { steps: [:sleep(trial_time)], code: 1 }
  expect "{minutes_of_saves(60s, 24h, 17m, script)}" == minutes
}

test "crashes pull the saves closer" {
  expect minutes_of_saves(4s, 5m, 30m) == [1, 4, 7, 9, 12, 14, 16, 18, 21, 23, 26, 28, 29]
}

// Young's formula gives 11 minutes for these saves and crashes.
test "a run that's always killed before its interval is over still gets a checkpoint" {
  note(:saved(:measured(6m.ms())))
  _ = minutes_of_saves(6m, 10m, 3h)
  expect merger().store.newest() is not none
}

// It crashes in minute 5, between the second try and the third.
test "a crash doesn't put off a retry" {
  expect minutes_of_saves(60s, 5m, 10m, Script { steps: [:sleep(1s)], code: 1 }) == [1, 3, 7]
}

test "a save that a crash cuts short isn't a failure to retry" {
  // The first run dies 30s into its second save, and the next has the usual interval.
  expect minutes_of_saves(60s, 14m + 30s, 20m) == [1, 14]
}

test "a full disk doesn't end the run, and saves go on once there's room" {
  (minutes, _) = tasks.all(
    () => minutes_of_saves(4s, 24h, 48m),
    () => {
      _ = tasks.sleep(2m)
      Fs.free_bytes = 0
      _ = tasks.sleep(3m)
      Fs.free_bytes = 1 << 30
    },
  )

  expect has_logged("couldn't update its record")
  expect starts() == 1

  // The second save writes nothing in its 10 minutes, just as a slow one might.
  expect minutes == [1, 4, 46] and merger().store.newest() == 2
}

test "a cost that can't be recorded still spreads the saves out" {
  (minutes, _) = tasks.all(
    () => minutes_of_saves(11m, 24h, 30m),
    () => {
      _ = tasks.sleep(30s)
      Fs.free_bytes = 0
    },
  )

  expect minutes == [1] and record.load(merger().store).history.save_costs.is_empty()
}
