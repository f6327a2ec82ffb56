// Which folders go with a save's files. A code that restarts from its latest folder would die on an
// empty one, and another may not start without one that the user made.
import io
import json { Json }
import ./config { Simulation }
import ./inventory
import ./listing { Listing, Selection }
import ./record
import ./store { Store }

pub data OwnFolders { names: Set<Text> }

pub OwnFolders is Json { is_saved = true }

// The folders that the user made, as of the last `remember_hers`.
pub fn hers(store: Store) -> Set<Text> { load(store) else Set() }

// Works out which folders the user made, and saves that for when a run has made others. It goes by
// the inventory as the last run left it, so it has to come before another is taken.
pub fn remember_hers(simulation: Simulation) {
  (shelf, checkpoint) = (simulation.store, simulation.checkpoint)
  (saved, leftovers) = (load(shelf), record.load(shelf).leftovers)

  // With no inventory of what a run has made, its folders couldn't be told from new ones of hers.
  if saved is not none and leftovers is :unknown | :being_replaced { return }

  found = listing.all_in(io.Folder.open_to_read(simulation.folder), skips_denied: true)
  is_first_start = saved is none and leftovers is :finished_work and shelf.numbers().is_empty()
  (left, in_use) = (inventory.load(shelf), holding(found.within(checkpoint)))
  var names = Set<Text>()
  for name in found.folders() {
    // One that has turned up between runs may have come with a save, as may an older build's.
    is_new = left?.folders.has(name) != true
    looks_like_a_save =
      (checkpoint.covers(name) or in_use.has(name)) and not checkpoint.spells_out(name)
    if is_first_start or saved?.has(name) == true or (is_new and not looks_like_a_save) {
      names.add(name)
    }
  }

  if saved != names {
    io.save(shelf.path(:own_folders), json.encode(OwnFolders { names }))
  }
}

fn load(store: Store) -> Set<Text>? { store.load<OwnFolders>(:own_folders)?.names }

// The folders that have any of these somewhere below them.
fn holding(files: Listing) -> Set<Text> {
  var names = Set<Text>()
  for entry in files.entries {
    var folder = copy listing.parent_of(entry.name)
    while folder != "" and not names.has(folder) {
      names.add(folder)
      folder = copy listing.parent_of(folder)
    }
  }

  names
}

// The simulation's own folders that `checkpoint` could match something in, but doesn't. They're set
// aside with a save, so that a resume from it doesn't take them for a later one's.
pub fn unused(simulation: Simulation, live: io.Folder) -> Listing {
  (checkpoint, own) = (simulation.checkpoint, hers(simulation.store))
  var found = checkpoint.list_reached(live)
  in_use = holding(found.within(checkpoint))
  found.entries.retain(entry => {
    entry.kind is :folder(_)
      and not (checkpoint.covers(entry.name) or in_use.has(entry.name) or own.has(entry.name))
  })

  found
}

// Removes each folder that `cleared` reaches and that has no file below it, apart from those that
// are `staying`. The next start puts back those that are `restored`, but not the folders in them.
pub fn remove_empty(
  top: io.Folder,
  cleared: Selection,
  staying: Set<Text>,
  restored: Set<Text> = Set(),
) {
  claim before io.Folder.remove_folder_if_empty(_, name, _) { not staying.has(name) }
  claim before io.Folder.remove_tree(_, name, _) { not staying.has(name) }

  var changed = Set<Text>()
  names = cleared.list_reached(top).folders()
  for name in reverse names {
    if staying.has(name) { continue }
    if restored.has(name) {
      if not top.remove_folder_if_empty(name, durable: false) { continue }
    } else {
      if not is_bare(top, name, staying) { continue }
      top.remove_tree(name, durable: false)
    }

    _ = changed.swap_remove(name)
    changed.add(listing.parent_of(name))
  }

  // One that came back after a power cut would be taken for the user's.
  top.sync_all(changed.keys())
}

fn is_bare(top: io.Folder, folder: Str, staying: Set<Text>) -> Bool {
  if staying.has(folder) { return false }
  entries = top.list(folder) catch io.Error { reason: :denied, .. } { return false }
  entries.all(
    entry => entry.stat.kind is :folder and is_bare(top, "{folder}/{entry.name}", staying)
  )
}
