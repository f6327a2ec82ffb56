// Runs all the simulations side by side.
import error
import exec { Exec }
import io
import tasks
import ./config { Config, Simulation }
import ./fence
import ./record
import ./shutdown { Shutdown }
import ./supervisor { Supervisor }

pub fn lock_file(setup: Config) -> Path { "{setup.store}/.lock" }

// Returns when every simulation has finished.
pub fn run(setup: Config) {
  fence.check_kernel()
  for simulation in setup.simulations {
    _ = io.Folder.open_to_edit(simulation.folder)
    _ = record.load(simulation.store)
  }

  // The wait is for the simulations of a coordinator that has just been killed to be gone.
  io.make_folders(setup.store)
  lock = io.lock(lock_file(setup), 3s) catch io.Error { reason: :busy, .. } {
    fail error.other("another coordinator is using {setup.store}")
  }

  :ok(shared_lock) = Exec.from_file(lock.file, 0) else fail error.other("can't share the lock")
  protected = setup.simulations.map(simulation => simulation.folder) + [setup.store]
  supervisors = setup.simulations.map(simulation => {
    Supervisor { simulation, protected, lock: shared_lock.id() }
  })

  with Shutdown = shutdown.Flag {} {
    _ = tasks.all(() => tasks.map(supervisors, each => each.run()), () => watch_for_the_end(setup))
  }
}

fn watch_for_the_end(setup: Config) {
  while shutdown.pause(shutdown.tick) {
    if setup.simulations.all(simulation => has_finished(simulation)) { Shutdown.request() }
  }
}

// Its supervisor reports a record that can't be read.
fn has_finished(simulation: Simulation) -> Bool {
  (record.load(simulation.store).hold == :finished) catch _ { false }
}
