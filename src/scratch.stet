// The copy of a simulation's folder that a trial runs in.
import io
import system
import ./config { Simulation }
import ./copying
import ./folders
import ./listing { Selection }

// Fills the store's scratch folder, and returns where the trial should run. That has the candidate
// in place of what a resume would clear or write over, and copies of the rest of the live folder.
pub fn prepare(simulation: Simulation, cleared: Selection) -> Path {
  store = simulation.store
  live = io.Folder.open_to_read(simulation.folder)
  candidate = io.Folder.open_to_read(store.path(:candidate))
  checkpoint = listing.all_in(candidate)
  var rest = simulation.trial.skip.list_uncovered(live)
  names = checkpoint.names()
  rest.entries.retain(entry => not cleared.covers(entry.name) and not names.has(entry.name))

  // The trial saves a checkpoint of its own, and the live run needs room for its next.
  copying.check_room(store.folder, 3 * checkpoint.allocated(candidate) + rest.allocated(live))

  live_path = io.real_path(simulation.folder)
  mirror = io.Folder.open_or_create(store.path(:mirror))
  link_surroundings(mirror, live_path)
  copy_of_live = mirror.subfolder(live_path[1..])
  copying.copy_all(candidate, copy_of_live, checkpoint)
  for entry in rest.entries {
    // The live run may have removed a file or cut it short since it was listed.
    copying.copy_entry(live, copy_of_live, entry) catch io.Error {
      reason: :missing | :changed,
      ..,
    } {}
  }

  folders.remove_empty(copy_of_live, cleared, folders.hers(store).union(names))
  system.any_path("{mirror.name}{live_path}")
}

// Makes the folders on the way to `path` inside `mirror`, with a link to each of their other
// entries. So a name such as ../tables means the same in a trial as it does in the live run.
fn link_surroundings(mirror: io.Folder, path: Str) {
  mirror.make_folders(path[1..], durable: false)
  var inner = copy path
  while inner != "" {
    outer = copy listing.parent_of(inner)
    names = io.list_names(system.any_path("{outer}/")) catch io.Error { reason: :denied, .. } { [] }
    for target in names.map(name => "{outer}/{name}").filter(target => target != inner) {
      copying.make_link(mirror, target[1..], target)
    }

    inner = outer
  }
}
