// Readies the live folder for a start, and clears it after a rewind.
import io
import ./checkpoints { has_checked_room }
import ./config { Simulation, Words }
import ./folders
import ./home
import ./inventory
import ./listing { Listing, Selection }
import ./record { Setting }
import ./report { say }
import ./store { Store }
import ./treatment

// The live folder needs the user's attention before a start. It's left as it is.
pub data Unusable { reason: Text }

// Readies the live folder, and returns the command that goes on from there.
pub fn prepare_start(simulation: Simulation, protected: [Path]) -> Words {
  claim before Store.restore(_, number, _, _) {
    last Store.newest returned some(newest) and number == newest
  }

  claim if succeeds {
    (Store.restore returned _ and result == simulation.restart)
      or (last Store.newest returned none and result == simulation.start)
  }

  // No newer one is proven after the choice is made.
  claim before checkpoints.vet(_, _, _) { Store.restore never called }
  claim before io.Folder.open_or_create(_) { has_checked_room() }

  // Nor is one ever given to another folder.
  claim before Store.restore(_, _, _, _) { home.check(simulation) returned _ }

  home.settle(simulation)
  (shelf, checkpoint) = (simulation.store, simulation.checkpoint)
  live = io.Folder.open_to_edit(simulation.folder)
  if checkpoint.link_in_the_way(live) is some(link) {
    fail Unusable { reason: "{link} is a link, so a checkpoint behind it wouldn't be seen" }
  }

  shelf.tidy()
  remember_setting(simulation)
  folders.remember_hers(simulation)
  fate = treatment.at_next_start(simulation)
  if fate is :try_them { adopt(simulation, checkpoint.list(live), protected) }

  newest = shelf.newest()
  cleared = cleared_for(simulation, newest)
  number = newest else {
    files = treatment.at_stake(simulation, Listing {})
    rearrange(simulation, live, cleared, :beginning, () => keep(simulation, live, files, cleared))
    say(simulation.name, "starting from the beginning")
    return simulation.start
  }

  if fate is :keep_them {
    files = treatment.at_stake(simulation, shelf.files_of(number))
    _ = record.note(shelf, :left(:unknown))  // So what remains of them is never taken for hers.
    keep(simulation, live, files, cleared)
  }

  rearrange(simulation, live, cleared, :resume(number), () => shelf.restore(number, live, cleared))
  say(simulation.name, "resuming from checkpoint {number}")
  simulation.restart
}

// Records what `checkpoint` is for those to come. An older build's are taken to have had it too.
fn remember_setting(simulation: Simulation) {
  (shelf, patterns) = (simulation.store, simulation.checkpoint.patterns)
  known = record.load(shelf)
  next = max(shelf.numbers().max() else 0, known.highest_number) + 1
  if known.patterns_of(next) == patterns { return }
  first = if known.settings.is_empty() { 0 } else { next }
  _ = record.note(shelf, :configured(Setting { first, patterns }))
}

// What a start from that checkpoint, or from the beginning, may clear out of the live folder. A
// file that only the new `checkpoint` matches can't be in it, though a restart may need it.
pub fn cleared_for(simulation: Simulation, number: Size?) -> Selection {
  earlier = match number {
    some(proven) => record.load(simulation.store).patterns_of(proven)
    none => inventory.load(simulation.store)?.patterns
  }

  simulation.checkpoint.shared_with(earlier else simulation.checkpoint.patterns)
}

// The user may have run the simulation by hand, so what's in the live folder can be precious.
fn adopt(simulation: Simulation, files: Listing, protected: [Path]) {
  say(simulation.name, "trying the checkpoint that's already in its folder")
  if checkpoints.vet(simulation, files, protected) is :proven { return }
  fail Unusable {
    reason: "the checkpoint in its folder couldn't be proven, so mend the trial or move the files",
  }
}

fn keep(simulation: Simulation, live: io.Folder, files: Listing, cleared: Selection) {
  place = simulation.store.move_out_unproven(live, files, cleared) else return
  say(simulation.name, "moved an unproven checkpoint to {place}")
}

// Keeps or removes the live checkpoint files, as the next start would. If they stayed until then,
// the user might write over them, or add others that they'd be tried along with.
pub fn clear_after_rewind(simulation: Simulation, number: Size) {
  shelf = simulation.store
  live = io.Folder.open_to_edit(simulation.folder)
  files = treatment.at_stake(simulation, shelf.files_of(number))
  (leftovers, cleared) = (record.load(shelf).leftovers, cleared_for(simulation, number))
  rearrange(simulation, live, cleared, :rewind(number), () => {
    if leftovers is :ours(_) {
      store.remove_files(live, files.within(cleared))
    } else {
      _ = shelf.move_out_unproven(live, files, cleared)
    }
  })
}

// What the live folder is being readied for.
type Goal = beginning | resume(Size) | rewind(Size)

// Marks the record, changes the checkpoint's files, removes the folders that this leaves empty and
// takes stock. Wherever that's cut short, the files that remain aren't taken for the user's.
fn rearrange<E>(
  simulation: Simulation,
  live: io.Folder,
  cleared: Selection,
  goal: Goal,
  change_files: fn() fails E,
) {
  shelf = simulation.store
  _ = record.note(shelf, :left(if goal is :resume(_) { :being_replaced } else { :unknown }))
  {
    change_files()
    remove_empty_folders(shelf, live, cleared, goal)
  } catch e {
    // A partial restore isn't worth keeping at each further try, but what a rewind leaves may be.
    if goal is not :beginning {
      note_stock(simulation, is_judged: goal is :resume(_)) catch _ {}
    }

    fail e
  }

  note_stock(simulation, is_judged: true)
}

fn remove_empty_folders(shelf: Store, live: io.Folder, cleared: Selection, goal: Goal) {
  hers = folders.hers(shelf)
  match goal {
    :beginning => folders.remove_empty(live, cleared, hers)
    :resume(number) =>
      folders.remove_empty(live, cleared, hers.union(shelf.files_of(number).names()))
    :rewind(number) =>
      folders.remove_empty(live, cleared, hers, restored: shelf.files_of(number).names())
  }
}

fn note_stock(simulation: Simulation, is_judged: Bool) {
  _ = record.note(simulation.store, :left(inventory.take_stock(simulation, is_judged)))
}
