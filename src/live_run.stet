// One run of a simulation, from its start to its end, and what the tasks that look after it share.
import exec { ChildId }
import ./config { Simulation }
import ./record { Event, Signalled }
import ./report

pub data Run {
  simulation: Simulation,
  protected: List<Path>,  // what no trial may write
  child: ChildId,
}

// How long a simulation has between SIGTERM and SIGKILL.
pub const stop_grace = 30s

pub fn Run.say(self, message: LogLine) { report.say(@simulation.name, message) }

// Returns false if the record couldn't be updated, which mustn't end the run.
pub fn Run.note(self, event: Event) -> Bool {
  _ = record.note(@simulation.store, event) catch e {
    @say("couldn't update its record: {e}")
    return false
  }

  true
}

pub fn Run.is_stopping(self) -> Bool {
  (record.load(@simulation.store).phase is :stopping) catch _ { false }
}

// A run that's saving isn't taken for hung, and one that has been isn't asked to save. The task
// that records how it ends needs to know that too, and whether its save signal could have killed
// it.
pub shared port Activity = ActivityState { doing, change, signalled, set_signalled }

pub type Doing = computing | saving | hung(silence: Duration)

pub data ActivityState { now: Doing = :computing, latest_signal: Signalled = :not_yet }

fn ActivityState.doing(self) -> Doing { @now }

// Returns false if it was doing something else.
fn ActivityState.change(edit self, from: Doing, to: Doing) -> Bool {
  if @now != from { return false }
  @now = to
  true
}

fn ActivityState.signalled(self) -> Signalled { @latest_signal }

fn ActivityState.set_signalled(edit self, signalled: Signalled) { @latest_signal = signalled }
