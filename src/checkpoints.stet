// A checkpoint's way from the live folder to the proven ones.
import error
import io
import ./config { Simulation }
import ./copying
import ./folders
import ./home
import ./listing { Listing }
import ./live_folder
import ./record
import ./report { say }
import ./schedule { Outcome }
import ./store { Store }
import ./trial { Verdict }

// Sets these live files aside, and keeps them as proven if a trial passes.
pub fn vet(simulation: Simulation, files: Listing, protected: [Path]) -> Outcome {
  // The live folder is only read. Supervisor.run's claims rule out the other ways to change it.
  claim before io.Folder.open_to_edit(path) { simulation.store.is_spare(path) }
  claim before io.Folder.open_or_create(_) { has_checked_room() }

  outcome = try_files(simulation, files, protected) catch e {
    say(simulation.name, "couldn't try the checkpoint: {e}")
    Outcome.untried
  }

  simulation.store.tidy() catch e { say(simulation.name, "couldn't clean up: {e}") }
  outcome
}

// Each folder that the store gets for a copy has a check of its own.
pub spec fn has_checked_room() -> Bool {
  last copying.check_room returned _
    and copying.check_room.calls.size > io.Folder.open_or_create.calls.size
}

fn try_files(simulation: Simulation, files: Listing, protected: [Path]) -> Outcome {
  claim before Store.promote(_, _, _) {
    Store.set_aside returned _ and last trial.run returned :passed
  }

  // What's promoted is the very copy that was tried.
  claim before trial.run(_, _) { Store.set_aside returned _ }
  claim before Store.set_aside(_, _, _, _) { trial.run never called }
  claim if succeeds and result is :proven { Store.promote returned _ }

  claim if succeeds and result is :failed { last trial.run returned :failed(_) }

  // Its number is above any that has been withdrawn.
  claim before Store.promote(_, _, highest_used) {
    last record.load returned known and highest_used == known.highest_number
  }

  // Another folder's saves never push these checkpoints out.
  claim before Store.promote(_, _, _) { home.check(simulation) returned _ }

  home.settle(simulation)
  shelf = simulation.store
  live = io.Folder.open_to_read(simulation.folder)
  folders.remember_hers(simulation)
  unused = folders.unused(simulation, live)
  shelf.set_aside(live, simulation.checkpoint, files)
  copying.copy_all(live, io.Folder.open_to_edit(shelf.path(:candidate)), unused)
  verdict = trial.run(simulation, protected, simulation.checkpoint)
  match verdict {
    :passed => {
      number = shelf.promote(simulation.keep, record.load(shelf).highest_number)
      say(simulation.name, "checkpoint {number} passed its trial")
      :proven
    }
    :failed(_) | :too_slow => {
      reject(simulation, verdict.describe(simulation))
      if verdict is :too_slow { :too_slow } else { :failed }
    }
    :out_of_room | :broke_down(_) => fail error.other(verdict.describe(simulation))
  }
}

// Gives a copy of a proven checkpoint a fresh trial. The caller has to tidy the store.
pub fn try_again(simulation: Simulation, number: Size, protected: [Path]) -> Verdict {
  claim if succeeds and result is :passed { last trial.run returned :passed }
  claim before trial.run(_, _) {
    home.check(simulation) returned _ and Store.set_aside_proven(_, number) returned true
  }

  claim before io.Folder.open_to_edit(path) { simulation.store.is_spare(path) }
  claim before io.Folder.open_or_create(_) { has_checked_room() }

  home.settle(simulation)
  if not simulation.store.set_aside_proven(number) {
    say(simulation.name, "checkpoint {number} has been emptied")
    return :failed("it has no files")
  }

  folders.remember_hers(simulation)
  verdict = trial.run(simulation, protected, live_folder.cleared_for(simulation, number))
  if verdict is :failed(reason) { reject(simulation, reason) }
  verdict
}

fn reject(simulation: Simulation, reason: LogLine) {
  shelf = simulation.store
  say(simulation.name, "the checkpoint failed its trial: {reason} (see {shelf.path(:rejected)})")
  shelf.reject() catch e { say(simulation.name, "couldn't keep it: {e}") }
}
