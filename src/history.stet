// The evidence about one simulation, and the interval between saves that follows from it.
import json { Json }

// Any Duration that isn't negative fits.
pub type Millis = Int where 0 <= it <= 1 << 51

// Only recent evidence counts, since saves grow with a simulation and machines get repaired.
const remembered_saves = 5
const remembered_crashes = 8

pub data History {
  save_costs: List<Millis> = [],  // how long the latest saves took, oldest first
  lives: List<Millis> = [],       // the running time that led up to each of the latest crashes
  current_life: Millis = 0,       // the running time since the last crash, across any stops
  crashes_since_save: Size = 0,
} where save_costs.size <= remembered_saves, lives.size <= remembered_crashes

pub History is Json

pub data Policy {
  assumed_life: Millis,  // the time between crashes, until there's evidence
  shortest_interval: Millis,
}

pub fn History.with_save(self, cost: Millis) -> History {
  save_costs = append_recent(@save_costs, cost, remembered_saves)
  History { ..copy self, save_costs, crashes_since_save: 0 }
}

// A save that met a suspension is still a save, but its length says nothing.
pub type Cost = measured(Millis) | unmeasured

pub fn History.with_cost(self, cost: Cost) -> History {
  match cost {
    :measured(length) => @with_save(length)
    :unmeasured => History { ..copy self, crashes_since_save: 0 }
  }
}

// As if there had been no save since `earlier`, which is from the same run.
pub fn History.with_saves_of(self, earlier: History) -> History {
  History { ..copy earlier, lives: @lives, current_life: @current_life }
}

pub fn History.with_running_time(self, time: Millis) -> History {
  History { ..copy self, current_life: @current_life + time }
}

pub fn History.with_crash(self) -> History {
  lives = append_recent(@lives, @current_life, remembered_crashes)
  History { ..copy self, lives, current_life: 0, crashes_since_save: @crashes_since_save + 1 }
}

fn append_recent(values: [Millis], value: Millis, limit: Size) -> List<Millis> {
  require 0 < limit and values.size <= limit

  var recent = copy values[if values.size == limit { 1 } else { 0 }..]
  recent.push(value)
  recent
}

// The mean cost of the latest saves. It's 0 until one has been measured, so the first comes early.
pub fn History.save_cost(self) -> Size {
  if @save_costs.is_empty() { 0 } else { @save_costs.sum() / @save_costs.size }
}

// The mean running time between crashes. The assumed life counts as the oldest crash, so it's the
// first to be forgotten. Time without a crash is evidence too.
pub fn History.mean_life(self, policy: Policy) -> Size {
  running_time = @lives.sum() + @current_life
  if @lives.size == remembered_crashes { return running_time / remembered_crashes }
  (policy.assumed_life + running_time) / (@lives.size + 1)
}

// How long to compute between saves. Young's formula assumes that crashes come at random, and a run
// that's killed like clockwork might never last as long. So each run with no save cuts it.
pub fn History.interval(self, policy: Policy) -> Int {
  claim policy.shortest_interval <= result <= max(@young(policy), policy.shortest_interval)
  claim if @crashes_since_save <= 1 { result == max(@young(policy), policy.shortest_interval) }

  max(@young(policy) / max(@crashes_since_save, 1), policy.shortest_interval)
}

// Young's formula, sqrt(2 * cost * life), balances the time that's spent saving against the work
// that a crash is expected to lose.
fn History.young(self, policy: Policy) -> Int {
  spec square = 2 * @save_cost() * @mean_life(policy)
  claim 0 <= result and result * result <= square < (result + 1) * (result + 1)

  square_root(2 * i128(@save_cost()) * @mean_life(policy))
}

// Rounds down. Int.isqrt is too narrow for the product of two times.
fn square_root(square: i128) -> Int {
  require 0 <= square < 1 << 114
  claim 0 <= result < 1 << 57 and result * result <= square < (result + 1) * (result + 1)

  var low = 0, high = 1 << 57
  while high - low > 1 {
    // The root is always at least low, and below high.
    invariant 0 <= low < high <= 1 << 57 and low * low <= square < high * high

    middle = (low + high) / 2
    if i128(middle) * middle <= square { low = middle } else { high = middle }
  }

  low
}

pub proof fn interval_follows_cost_and_life(a: History, b: History, policy: Policy) {
  require a.save_cost() <= b.save_cost() and a.mean_life(policy) <= b.mean_life(policy)
  require a.crashes_since_save >= b.crashes_since_save
  claim a.interval(policy) <= b.interval(policy)
}

pub proof fn a_costlier_save_never_shortens_the_interval(
  history: History,
  cheap: Millis,
  costly: Millis,
  policy: Policy,
) {
  require cheap <= costly
  claim history.with_save(cheap).interval(policy) <= history.with_save(costly).interval(policy)

  interval_follows_cost_and_life(history.with_save(cheap), history.with_save(costly), policy)
}

pub proof fn a_crash_never_lengthens_the_interval(history: History, policy: Policy) {
  require history.crashes_since_save < 1 << 56
  claim history.with_crash().interval(policy) <= history.interval(policy)

  interval_follows_cost_and_life(history.with_crash(), history, policy)
}

pub proof fn running_on_never_shortens_the_interval(
  history: History,
  time: Millis,
  policy: Policy,
) {
  require history.current_life + time <= 1 << 51
  claim history.interval(policy) <= history.with_running_time(time).interval(policy)
}
