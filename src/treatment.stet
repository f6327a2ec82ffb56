// What a start does with the checkpoint files that it finds in the live folder.
import io
import ./config { Simulation }
import ./inventory { Change }
import ./listing { Listing }
import ./record { Leftovers }

pub type Treatment = try_them | keep_them | replace_them

pub type Finding =
  | nothing_to_lose  // there are no files, or just a copy of the newest proven checkpoint
  | files(change: Change, is_any_matched: Bool)

pub fn decide(leftovers: Leftovers, finding: Finding) -> Treatment {
  // Nothing is thrown away but the very files that the coordinator saw a run or a restore leave.
  claim if result is :replace_them and finding is :files(change, _) {
    leftovers is :ours(_) and change is :untouched
  }

  claim if result is :try_them {
    leftovers is :finished_work or finding is :files(:put_her_own, _)
  }

  match (leftovers, finding) {
    (_, :nothing_to_lose) | (:ours(_), :files(:untouched, _)) => :replace_them

    // She has edited them all out of `checkpoint`, so a trial would have nothing to try.
    (_, :files(_, false)) => :keep_them
    (:finished_work, _) | (:ours(_) | :unjudged(_), :files(:put_her_own, _)) => :try_them

    // Files that a dying run may have torn never get a trial, since one might pass by luck.
    else => :keep_them
  }
}

// What the next start would do. It changes nothing.
pub fn at_next_start(simulation: Simulation) -> Treatment {
  leftovers = record.load(simulation.store).leftovers
  decide(leftovers, examine(simulation, leftovers))
}

fn examine(simulation: Simulation, leftovers: Leftovers) -> Finding {
  (shelf, checkpoint) = (simulation.store, simulation.checkpoint)
  proven = shelf.files_of(shelf.newest())
  files = at_stake(simulation, proven)
  if not files.has_files() or files.fingerprint() == proven.fingerprint() {
    return :nothing_to_lose
  }

  change = inventory.of(leftovers, simulation, files).compare(files, checkpoint)
  :files(change, files.within(checkpoint).has_files())
}

// The live files that `checkpoint` matches, and any others that a resume from `proven` writes over.
pub fn at_stake(simulation: Simulation, proven: Listing) -> Listing {
  proven.namesakes_in(io.Folder.open_to_read(simulation.folder), along_with: simulation.checkpoint)
}
