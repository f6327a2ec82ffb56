// Runs all the simulations side by side.
import error
import exec { Exec }
import io
import sockets
import tasks
import ./config { Config, Simulation }
import ./fence
import ./home
import ./record
import ./report { say }
import ./shutdown { Shutdown }
import ./supervisor { Supervisor }
import ./suspension

fn lock_file(setup: Config) -> Path { "{setup.store}/.lock" }

pub fn is_running(setup: Config) -> Bool {
  if not io.exists(lock_file(setup)) { return false }
  _lock = io.lock(lock_file(setup), 0s, shared: true) catch io.Error { reason: :busy, .. } {
    return true
  }

  false
}

// Keeps every coordinator away from the simulation until the result is dropped. Fails if one is
// using it, or is about to.
pub fn keep_away(setup: Config, simulation: Simulation) -> io.Lock {
  // A supervisor's turn lasts for a moment after it has said that a run is over.
  turn = if is_in_use(setup, simulation) { none } else { simulation.store.take_turn(500ms) }
  advice: LogLine = "stop the simulation first, and wait for its run, trial or restore to end"
  turn else fail error.other("a coordinator is using {simulation.name}, so {advice}")
}

fn is_in_use(setup: Config, simulation: Simulation) -> Bool {
  known = record.load(simulation.store)
  (known.hold is none or known.phase is not :idle) and is_running(setup)
}

// Returns when every simulation has finished, or has been stopped after a signal.
pub fn run(setup: Config) {
  fence.check_kernel()
  for simulation in setup.simulations {
    _ = home.check(simulation)
    _ = io.Folder.open_to_edit(simulation.folder)
  }

  // The wait is for the simulations of a coordinator that has just been killed to be gone.
  io.make_folders(setup.store)
  lock = io.lock(lock_file(setup), 3s) catch io.Error { reason: :busy, .. } {
    fail error.other("another coordinator is using {setup.store}")
  }

  // That includes one that's on hold. A full disk mustn't keep the others from starting.
  for simulation in setup.simulations {
    home.settle(simulation) catch e { say(simulation.name, "couldn't record its folder: {e}") }
  }

  :ok(shared_lock) = Exec.from_file(lock.file, 0) else fail error.other("can't share the lock")
  protected = setup.simulations.map(simulation => simulation.folder) + [setup.store]
  supervisors = setup.simulations.map(simulation => {
    Supervisor { simulation, protected, lock: shared_lock.id() }
  })

  sockets.receive_signals([:cont], continues => {
    with Shutdown = shutdown.Flag {},
        suspension.Tally = suspension.TallyState {},
        suspension.Coordinator = suspension.Listener { signals: continues } {
      sockets.receive_signals([:int, :term, :hup], signals => {
        tasks.cancel_when(() => supervise_all(supervisors), () => watch_for_the_end(setup, signals))
      })
    }
  })
}

// One that has finished can be resumed for as long as others are running.
fn supervise_all(supervisors: [Supervisor]) { _ = tasks.map(supervisors, each => each.run()) }

// Returns only when it's canceled.
fn watch_for_the_end(setup: Config, signals: sockets.SignalQueue) {
  while not tasks.is_canceled() {
    match signals.next(wait: shutdown.tick) {
      some(:int) if Shutdown.is_requested() => {
        // The store is safe at any moment, and the children die with this process.
        Signals.exit_with_signal(:int)
        tasks.quit(130)
      }
      some(_) => {
        Log.line("saving and stopping every simulation. Ctrl-C stops them without waiting")
        Shutdown.request()
        mark_as_stopping(setup)
      }
      none => if setup.simulations.all(each => has_finished(each)) { Shutdown.request() }
    }
  }
}

// A second Ctrl-C may come before the supervisors notice the first, and mustn't look like a crash.
// They do this too, and report a failure. The limit keeps a locked record from holding it up.
fn mark_as_stopping(setup: Config) {
  _ = tasks.map(setup.simulations, simulation => {
    _ = tasks.limit_waits(3s, () => record.note(simulation.store, :shutting_down)) catch _ {}
  })
}

// Its supervisor reports a record that can't be read.
fn has_finished(simulation: Simulation) -> Bool {
  (record.load(simulation.store).hold == :finished) catch _ { false }
}
