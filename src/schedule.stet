// How long to wait before the next save, given the evidence and how the latest saves turned out.
import ./history { Cost, History, Policy }

pub type Outcome =
  | proven
  | failed     // a trial refused it
  | untried    // it couldn't be asked for, or no trial could be held
  | too_slow   // it ran out of time, as the next one probably would
  | cut_short  // the run ended, which says nothing about its saves

// `cost` is none if it doesn't count as a save.
pub data Attempt { outcome: Outcome, cost: Cost? }

pub data Schedule {
  history: History = History {},
  failures: Size = 0,  // in a row
  is_retry: Bool = false,
  is_unjudged: Bool = false,  // the latest save may be a good one, though it wasn't proven
}

pub fn Schedule.after(self, attempt: Attempt) -> Schedule {
  if attempt.outcome is :cut_short { return copy self }
  Schedule {
    history: if attempt.cost is some(cost) { @history.with_cost(cost) } else { copy @history },
    failures: if attempt.outcome is :proven { 0 } else { @failures + 1 },
    is_retry: attempt.outcome is :failed | :untried,
    is_unjudged: attempt.outcome is not :proven | :failed,
  }
}

// Whether the attempt is the latest that it knows of.
pub spec fn Schedule.reflects(self, attempt: Attempt) -> Bool {
  attempt.outcome is :cut_short
    or (@is_retry == (attempt.outcome is :failed | :untried)
      and if attempt.cost is some(:measured(length)) { @history.save_costs.last() == length })
}

// A failed checkpoint leaves work at risk, so the next try comes soon.
pub fn Schedule.wait(self, policy: Policy) -> Int {
  claim policy.shortest_interval <= result <= @history.interval(policy)
  claim if not @is_retry { result == @history.interval(policy) }

  interval = @history.interval(policy)
  if @is_retry { min(retry_delay(policy, @failures), interval) } else { interval }
}

// It doubles with each failure in a row, so that a broken setup doesn't spend all its time saving.
fn retry_delay(policy: Policy, failures: Size) -> Int {
  claim result >= policy.shortest_interval

  longer_than_any_interval = 1 << 57
  var delay: Int = policy.shortest_interval
  for _ in 1..failures { delay = min(delay * 2, longer_than_any_interval) }

  delay
}

// That includes a save whose cost is what made it run out of time.
pub proof fn a_costlier_save_never_brings_the_next_one_closer(
  schedule: Schedule,
  cheap: Attempt,
  costly: Attempt,
  policy: Policy,
) {
  require cheap.cost is some(:measured(low))
    and costly.cost is some(:measured(high))
    and low <= high
  require costly.outcome == cheap.outcome or costly.outcome is :too_slow
  require cheap.outcome is not :cut_short
  require schedule.failures < 1 << 56
  claim schedule.after(cheap).wait(policy) <= schedule.after(costly).wait(policy)

  if cheap.cost is some(:measured(less)) and costly.cost is some(:measured(more)) {
    history.a_costlier_save_never_shortens_the_interval(schedule.history, less, more, policy)
  }
}

pub proof fn a_crash_never_puts_off_the_next_save(schedule: Schedule, policy: Policy) {
  require schedule.history.crashes_since_save < 1 << 56
  claim Schedule { ..schedule, history: schedule.history.with_crash() }.wait(policy)
    <= schedule.wait(policy)

  history.a_crash_never_lengthens_the_interval(schedule.history, policy)
}
