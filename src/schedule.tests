const policy = Policy { assumed_life: 24h.ms(), shortest_interval: 1m.ms() }

// Saves that cost this much come every hour.
fn minutes_after(outcomes: [Outcome]) -> Int {
  var schedule = Schedule {}
  for outcome in outcomes {
    schedule = schedule.after(Attempt { outcome, cost: :measured(75s.ms()) })
  }

  schedule.wait(policy) / 60_000
}

test "failed checkpoints are retried soon, and then less often" {
  waits = [1, 2, 3, 7, 500].map(failures => minutes_after(List.filled(failures, Outcome.failed)))
  expect waits == [1, 2, 4, 60, 60]
}

test "a proven checkpoint ends the retries" {
  expect minutes_after([:failed, :failed, :proven]) == 60
  expect minutes_after([:failed, :failed, :proven, :failed]) == 1
}

test "running out of time is a failure that isn't retried soon" {
  expect minutes_after([:failed, :too_slow]) == 60
  expect minutes_after([:failed, :too_slow, :failed]) == 4
}
