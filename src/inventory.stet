// The files that were in the live folder when the coordinator last left it, so that the user's own
// can be told from them. It has them all, since she may edit `checkpoint` to match any.
import io
import json { Json }
import system { FileTime }
import ./config { Simulation }
import ./listing { Entry, Listing, Selection }
import ./record { Leftovers }
import ./store { Store }

// `patterns` is what `checkpoint` was then.
pub data Inventory { patterns: List<Text>, files: Map<Text, Stamp>, folders: Set<Text> = Set() }

pub Inventory is Json { is_saved = true }

pub type Stamp = file(size: Int, modified: FileTime) | link(target: Text)

fn Inventory.new(checkpoint: Selection, found: Listing) -> Inventory {
  var files = Map<Text, Stamp>()
  for entry in found.entries {
    match entry.kind {
      :file(details) => files[entry.name] = :file(details.size, details.modified)
      :link(target) => files[entry.name] = :link(target)
      :folder(_) => {}
    }
  }

  Inventory { patterns: checkpoint.patterns, files, folders: Set.of(found.folders()) }
}

fn Inventory.has(self, entry: Entry) -> Bool {
  match (entry.kind, @files.get(entry.name)) {
    (:file(now), some(:file(size, modified))) => {
      // A copy may keep a date only to the second. It sets that date, and a write doesn't.
      is_copy = now.modified.seconds == modified.seconds and now.modified != now.changed
      now.size == size and (now.modified == modified or is_copy)
    }
    (:link(now), some(:link(target))) => now == target
    else => false
  }
}

// What the user has done to the files that a start would try or replace.
pub type Change = untouched | touched | put_her_own

pub fn Inventory.compare(self, files: Listing, checkpoint: Selection) -> Change {
  claim if result is :untouched {
    every entry in files.entries { entry.kind is :folder(_) or @has(entry) }
  }

  // A file that she has only just added to `checkpoint` can't get the older ones a trial.
  found = files.files()
  both = checkpoint.shared_with(@patterns)
  judged = if found.any(entry => both.covers(entry.name)) { both } else { copy checkpoint }
  if found.any(entry => judged.covers(entry.name) and not @has(entry)) { return :put_her_own }

  names = files.names()
  is_any_gone = @files.any((name, _) => checkpoint.covers(name) and not names.has(name))
  is_intact = files.entries.all(entry => entry.kind is :folder(_) or @has(entry))
  if is_intact and not is_any_gone { :untouched } else { :touched }
}

// It's none before the first start, in a store from an older build, and if she has removed it.
pub fn load(store: Store) -> Inventory? { store.load<Inventory>(:inventory) }

// Saves the inventory of what a run or a start has left in the live folder, and returns the
// record's entry for it. Unless `is_judged`, that may be a good save that got no verdict.
pub fn take_stock(simulation: Simulation, is_judged: Bool = true) -> Leftovers {
  live = io.Folder.open_to_edit(simulation.folder)
  files = simulation.checkpoint.list(live)
  sync(live, files)
  found = Inventory(simulation.checkpoint, listing.all_in(live, skips_denied: true))
  io.save(simulation.store.path(:inventory), json.encode(found))
  if is_judged { :ours(files.fingerprint()) } else { :unjudged(files.fingerprint()) }
}

// Or a power cut could change them, and they would then be taken for the user's.
fn sync(live: io.Folder, files: Listing) {
  var names = Set<Text>()
  for entry in files.entries {
    if entry.kind is not :link(_) { names.add(entry.name) }
    names.add(listing.parent_of(entry.name))
  }

  live.sync_all(names.keys())
}

// The inventory that the record's entry stands for. If the store has none, the entry's fingerprint
// shows whether the live `files` are still the ones that were left, and it's made again from those.
pub fn of(leftovers: Leftovers, simulation: Simulation, files: Listing) -> Inventory {
  if load(simulation.store) is some(saved) { return saved }
  checkpoint = simulation.checkpoint
  if leftovers is :ours(fingerprint) | :unjudged(fingerprint) {
    if files.fingerprint() == fingerprint { return Inventory(checkpoint, files) }
    matched = files.within(checkpoint)
    if matched.fingerprint() == fingerprint { return Inventory(checkpoint, matched) }
  }

  Inventory(checkpoint, Listing {})
}
