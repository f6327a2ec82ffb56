// Going back to an earlier checkpoint.
import error
import io
import system
import ./checkpoints
import ./config { Simulation }
import ./home
import ./record { Leftovers, Rewinder }
import ./store

// Fails unless the simulation has this checkpoint. It changes nothing.
pub fn check_choice(simulation: Simulation, choice: Int) -> Size {
  _ = home.check(simulation)
  numbers = simulation.store.numbers()
  numbers.first_where(number => number == choice) else {
    all = if numbers.is_empty() { "none" } else { numbers.map(number => "{number}").join(", ") }
    fail error.other(
      system.unquoted_line("{simulation.name} has no checkpoint {choice}. It has {all}")
    )
  }
}

pub fn by_hand(simulation: Simulation, choice: Int) {
  number = check_choice(simulation, choice)
  go_back(simulation, number, :user)
  clear_folder(simulation) catch e {
    fail error.other(
      "it's rewound, but the checkpoint files in its folder stay there until the next start: {e}"
    )
  }
}

// The next start is as it would have been until the store has been rewound. If the live files were
// to be tried, they'd have been the newest, so they only lose their trial after that.
fn go_back(simulation: Simulation, number: Size, rewinder: Rewinder) {
  shelf = simulation.store
  (newest, files) = (shelf.newest(), checkpoints.sync_leftovers(simulation))
  is_precious = newest is none or checkpoints.treatment(simulation, files) is not :replace_them
  fingerprint = files.fingerprint()
  leftovers: Leftovers = if is_precious { :unjudged(fingerprint) } else { :ours(fingerprint) }

  // A copy of the newest would look like the user's own as soon as that was withdrawn.
  if not is_precious { _ = record.note(shelf, :left(leftovers)) }
  _ = record.note(shelf, :rewinding(newest))
  shelf.rewind(number)
  _ = record.note(shelf, :rewound(rewinder, leftovers))
}

// Keeps or removes the live checkpoint files, as the next start would. If they stayed until then,
// the user might write over them, or add others that they'd be tried along with.
fn clear_folder(simulation: Simulation) {
  shelf = simulation.store
  live = io.Folder.open_to_edit(simulation.folder)
  (files, known) = (simulation.checkpoint.list(live), record.load(shelf))

  // If this is interrupted, the files that remain mustn't be taken for the user's.
  _ = record.note(shelf, :left(:unknown))
  {
    if known.treatment(files.fingerprint()) is :replace_them {
      store.remove_files(live, files)
    } else {
      _ = shelf.move_out_unproven(live, simulation.checkpoint)
    }
  } catch e {
    _ = record.note(
      shelf,
      :left(:unjudged(checkpoints.fingerprint_leftovers(simulation))),
    ) catch _ {}
    fail e
  }

  _ = record.note(shelf, :left(:finished_work))
}
