const policy = Policy { assumed_life: 24h.ms(), shortest_interval: 1m.ms() }

fn History.minutes(self) -> Int { @interval(policy) / 60_000 }

// Each run has a save of the usual cost.
fn History.crashing(self, times: Int, life: Duration) -> History {
  var history = copy self
  for _ in 0..times {
    history = history.with_save(@save_cost()).with_running_time(life.ms()).with_crash()
  }

  history
}

fn costing(cost: Duration) -> History { History {}.with_save(cost.ms()) }

test "the first save comes early, to measure its cost" { expect History {}.minutes() == 1 }

test "a save that costs four times as much comes half as often" {
  expect costing(75s).minutes() == 60
  expect costing(300s).minutes() == 120
}

test "the cost is the mean of the last five saves" {
  var history = History {}
  for cost in [9000, 10, 20, 30, 40, 50] { history = history.with_save(cost) }
  expect history.save_cost() == 30
}

test "frequent crashes pull the saves closer, and outweigh the assumption in the end" {
  expect costing(75s).crashing(1, 10m).minutes() == 42
  expect costing(75s).crashing(3, 10m).minutes() == 30
  expect costing(75s).crashing(8, 10m).minutes() == 5
}

test "three calm weeks spread the saves out, but don't hide a machine that has gone bad" {
  calm = costing(75s).with_running_time((24h * 21).ms())
  expect calm.minutes() == 281
  expect calm.crashing(9, 10m).minutes() == 5
}

test "a simulation that dies at once is still left time to compute" {
  expect costing(75s).crashing(20, 0s).minutes() == 1
}

type Minutes = Int where 10 <= it <= 10_000
type Percent = Int where 0 <= it <= 90

// The estimate of the cost may be far too high, as it is after a save that ran out of time.
test "if a save fits between two kills, one is asked for in time in the end" (
  minutes: Minutes,
  share: Percent,
  estimate: Percent,
) {
  life = 1m * minutes
  longest_wait = (life - life * share / 100).ms()
  var history = costing(life * estimate / 10), lost_runs = 0
  while history.with_running_time(longest_wait).interval(policy) > longest_wait {
    history = history.with_running_time(life.ms()).with_crash()
    lost_runs += 1
    expect lost_runs < 50
  }
}

test "the longest times don't overflow" {
  history = History { save_costs: [1 << 51], current_life: 1 << 51 }
  expect history.interval(Policy { assumed_life: 1 << 51, shortest_interval: 1 }) == 1 << 52
}
