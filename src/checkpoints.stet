// A checkpoint's way from the live folder to the proven ones, and back.
import error
import io
import ./config { Simulation, Words }
import ./copying
import ./folders
import ./home
import ./inventory
import ./listing { Listing, Selection }
import ./record { Setting }
import ./report { say }
import ./schedule { Outcome }
import ./store { Store }
import ./treatment
import ./trial { Verdict }

// Sets these live files aside, and keeps them as proven if a trial passes.
pub fn vet(simulation: Simulation, files: Listing, protected: [Path]) -> Outcome {
  // The live folder is only read. Supervisor.run's claims rule out the other ways to change it.
  claim before io.Folder.open_to_edit(path) { simulation.store.is_spare(path) }
  claim before io.Folder.open_or_create(_) { has_checked_room() }

  outcome = try_files(simulation, files, protected) catch e {
    say(simulation.name, "couldn't try the checkpoint: {e}")
    Outcome.untried
  }

  simulation.store.tidy() catch e { say(simulation.name, "couldn't clean up: {e}") }
  outcome
}

// Each folder that the store gets for a copy has a check of its own.
spec fn has_checked_room() -> Bool {
  last copying.check_room returned _
    and copying.check_room.calls.size > io.Folder.open_or_create.calls.size
}

fn try_files(simulation: Simulation, files: Listing, protected: [Path]) -> Outcome {
  claim before Store.promote(_, _, _) {
    Store.set_aside returned _ and last trial.run returned :passed
  }

  // What's promoted is the very copy that was tried.
  claim before trial.run(_, _) { Store.set_aside returned _ }
  claim before Store.set_aside(_, _, _, _) { trial.run never called }
  claim if succeeds and result is :proven { Store.promote returned _ }

  claim if succeeds and result is :failed { last trial.run returned :failed(_) }

  // Its number is above any that has been withdrawn.
  claim before Store.promote(_, _, highest_used) {
    last record.load returned known and highest_used == known.highest_number
  }

  // Another folder's saves never push these checkpoints out.
  claim before Store.promote(_, _, _) { home.check(simulation) returned _ }

  home.settle(simulation)
  shelf = simulation.store
  live = io.Folder.open_to_read(simulation.folder)
  folders.remember_hers(simulation)
  unused = folders.unused(simulation, live)
  shelf.set_aside(live, simulation.checkpoint, files)
  copying.copy_all(live, io.Folder.open_to_edit(shelf.path(:candidate)), unused)
  match trial.run(simulation, protected, simulation.checkpoint) {
    :passed => {
      number = shelf.promote(simulation.keep, record.load(shelf).highest_number)
      say(simulation.name, "checkpoint {number} passed its trial")
      :proven
    }
    :failed(reason) => {
      reject(simulation, reason)
      :failed
    }
    :too_slow => {
      reject(simulation, "it took longer than {simulation.trial.time_limit}")
      :too_slow
    }
    :out_of_room => fail error.other("half of the room on the store's disk went during its trial")
    :broke_down(reason) => fail error.other(reason)
  }
}

// Gives a copy of a proven checkpoint a fresh trial. The caller has to tidy the store.
pub fn try_again(simulation: Simulation, number: Size, protected: [Path]) -> Verdict {
  claim if succeeds and result is :passed { last trial.run returned :passed }
  claim before trial.run(_, _) {
    home.check(simulation) returned _ and Store.set_aside_proven(_, number) returned true
  }

  claim before io.Folder.open_to_edit(path) { simulation.store.is_spare(path) }
  claim before io.Folder.open_or_create(_) { has_checked_room() }

  home.settle(simulation)
  if not simulation.store.set_aside_proven(number) {
    say(simulation.name, "checkpoint {number} has been emptied")
    return :failed("it has no files")
  }

  folders.remember_hers(simulation)
  verdict = trial.run(simulation, protected, cleared_for(simulation, number))
  if verdict is :failed(reason) { reject(simulation, reason) }
  verdict
}

fn reject(simulation: Simulation, reason: LogLine) {
  shelf = simulation.store
  say(simulation.name, "the checkpoint failed its trial: {reason} (see {shelf.path(:rejected)})")
  shelf.reject() catch e { say(simulation.name, "couldn't keep it: {e}") }
}

// The live folder needs the user's attention before a start. It's left as it is.
pub data Unusable { reason: Text }

// Readies the live folder, and returns the command that goes on from there.
pub fn prepare_start(simulation: Simulation, protected: [Path]) -> Words {
  claim before Store.restore(_, number, _, _) {
    last Store.newest returned some(newest) and number == newest
  }

  claim if succeeds {
    (Store.restore returned _ and result == simulation.restart)
      or (last Store.newest returned none and result == simulation.start)
  }

  // No newer one is proven after the choice is made.
  claim before vet(_, _, _) { Store.restore never called }
  claim before io.Folder.open_or_create(_) { has_checked_room() }

  // Nor is one ever given to another folder.
  claim before Store.restore(_, _, _, _) { home.check(simulation) returned _ }

  home.settle(simulation)
  (shelf, checkpoint) = (simulation.store, simulation.checkpoint)
  live = io.Folder.open_to_edit(simulation.folder)
  if checkpoint.link_in_the_way(live) is some(link) {
    fail Unusable { reason: "{link} is a link, so a checkpoint behind it wouldn't be seen" }
  }

  shelf.tidy()
  remember_setting(simulation)
  folders.remember_hers(simulation)
  fate = treatment.at_next_start(simulation)
  if fate is :try_them { adopt(simulation, checkpoint.list(live), protected) }

  newest = shelf.newest()
  cleared = cleared_for(simulation, newest)
  if fate is :keep_them or newest is none {
    move_out(simulation, live, treatment.at_stake(simulation, shelf.files_of(newest)), cleared)
  }

  number = newest else {
    folders.remove_empty(live, cleared, folders.hers(shelf))
    _ = record.note(shelf, :left(inventory.take_stock(simulation)))
    say(simulation.name, "starting from the beginning")
    return simulation.start
  }

  _ = record.note(shelf, :left(:being_replaced))
  {
    shelf.restore(number, live, cleared)
    folders.remove_empty(live, cleared, folders.hers(shelf).union(shelf.files_of(number).names()))
  } catch e {
    // Or each further try would keep the last one's partial copy.
    _ = record.note(shelf, :left(inventory.take_stock(simulation))) catch _ {}
    fail e
  }

  _ = record.note(shelf, :left(inventory.take_stock(simulation)))
  say(simulation.name, "resuming from checkpoint {number}")
  simulation.restart
}

// Records what `checkpoint` is for those to come. An older build's are taken to have had it too.
fn remember_setting(simulation: Simulation) {
  (shelf, patterns) = (simulation.store, simulation.checkpoint.patterns)
  known = record.load(shelf)
  next = max(shelf.numbers().max() else 0, known.highest_number) + 1
  if known.patterns_of(next) == patterns { return }
  first = if known.settings.is_empty() { 0 } else { next }
  _ = record.note(shelf, :configured(Setting { first, patterns }))
}

// What a start from that checkpoint, or from the beginning, may clear out of the live folder. A
// file that only the new `checkpoint` matches can't be in it, though a restart may need it.
pub fn cleared_for(simulation: Simulation, number: Size?) -> Selection {
  earlier = match number {
    some(proven) => record.load(simulation.store).patterns_of(proven)
    none => inventory.load(simulation.store)?.patterns
  }

  simulation.checkpoint.shared_with(earlier else simulation.checkpoint.patterns)
}

// The user may have run the simulation by hand, so what's in the live folder can be precious.
fn adopt(simulation: Simulation, files: Listing, protected: [Path]) {
  say(simulation.name, "trying the checkpoint that's already in its folder")
  if vet(simulation, files, protected) is :proven { return }
  fail Unusable {
    reason: "the checkpoint in its folder couldn't be proven, so mend the trial or move the files",
  }
}

fn move_out(simulation: Simulation, live: io.Folder, files: Listing, cleared: Selection) {
  // If this is interrupted, the files that remain mustn't be taken for the user's.
  _ = record.note(simulation.store, :left(:unknown))
  place = simulation.store.move_out_unproven(live, files, cleared) else return
  say(simulation.name, "moved an unproven checkpoint to {place}")
}
