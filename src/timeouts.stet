// A save that runs out of time counts as a costly one, but it may have met a deadlock. So if the
// run is taken for hung, those since its last sign of life are taken back out of the cost.
import ./history { History }
import ./live_run { Run }
import ./record
import ./signs { Signs }

// The task that asks for a run's saves tells the one that ends it if it hangs.
pub shared port Timeouts = Memory { first, start_afresh }

pub data Memory { timeout: Timeout? = none }

// What the run had shown when a save ran out of time, and the history before that save.
pub data Timeout { signs: Signs, before: History }

// The first of those that ran out of time with no sign of life between them.
fn Memory.first(self) -> Timeout? { @timeout }

fn Memory.start_afresh(edit self, take timeout: Timeout) { @timeout = timeout }

// Comes before the cost of a save that ran out of time is recorded.
pub fn remember(run: Run) {
  if run.simulation.hang_time is none { return }
  {
    shown = signs.now(run.simulation)
    if Timeouts.first()?.signs == shown { return }
    Timeouts.start_afresh(Timeout {
      signs: shown,
      before: record.load(run.simulation.store).history,
    })
  } catch e {
    run.say("a hang can't take that cost back: {e}")
  }
}

// Comes before a hung run is ended, since it may show signs of life as it goes.
pub fn take_back(run: Run) {
  first = Timeouts.first() else return
  {
    if signs.now(run.simulation) != first.signs { return }
    _ = record.note(run.simulation.store, :took_back_saves(first.before))
  } catch e {
    run.say("couldn't take its last saves out of the cost: {e}")
  }
}
