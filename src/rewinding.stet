// Going back to an earlier checkpoint, at the user's word or after a row of crashes.
import error
import io
import system
import tasks
import ./checkpoints
import ./config { Simulation }
import ./copying
import ./folders
import ./home
import ./inventory
import ./live_folder
import ./record { Leftovers, Rewinder }
import ./report { say }
import ./shutdown { Shutdown, tick }
import ./store { Store }
import ./treatment
import ./trial { Verdict }

// Fails unless the simulation has this checkpoint. It changes nothing.
pub fn check_choice(simulation: Simulation, choice: Int) -> Size {
  _ = home.check(simulation)
  numbers = simulation.store.numbers()
  numbers.first_where(number => number == choice) else {
    all = if numbers.is_empty() { "none" } else { numbers.map(number => "{number}").join(", ") }
    fail error.other(
      system.unquoted_line("{simulation.name} has no checkpoint {choice}. It has {all}")
    )
  }
}

pub fn by_hand(simulation: Simulation, choice: Int) {
  claim before Store.rewind(_, number) { number == choice and home.check(simulation) returned _ }
  claim if succeeds { Store.rewind returned _ }

  // No checkpoint in the store is destroyed.
  claim before io.rename_new(from, to, _) {
    simulation.store.is_spare(from) or simulation.store.is_reshelving(from, to)
  }

  claim before io.remove_tree(path, _) { simulation.store.is_spare(path) }
  claim before io.save(path, _, _) { simulation.store.is_spare(path) }
  claim before io.Folder.open_or_create(path) { simulation.store.is_spare(path) }
  claim before io.Folder.open_to_edit(path) {
    path == simulation.folder or simulation.store.is_spare(path)
  }

  claim never uses files except [
    files.read,
    record.note,
    io.make_folders,
    io.sync,
    io.sync_tree,
    io.rename_new,
    io.remove_tree,
    io.save,
    io.Folder.open_or_create,
    io.Folder.open_to_edit,
    io.Folder.remove,
    io.Folder.remove_folder_if_empty,
    io.Folder.remove_tree,
    io.Folder.sync_all,
    copying.copy_entry,
  ]

  number = check_choice(simulation, choice)
  go_back(simulation, number, :user)
  live_folder.clear_after_rewind(simulation, number) catch e {
    fail error.other(
      "it's rewound, but the checkpoint files in its folder stay there until the next start: {e}"
    )
  }
}

// Comes before each start, and deals with a full row of crashes.
pub fn unattended(simulation: Simulation, protected: [Path]) {
  claim if simulation.rewind_after is none {
    Store.rewind never called and record.note never called
  }

  claim before search(_, newest, _) {
    last record.Record.remedy(known, length, newest) returned :search
      and length == simulation.rewind_after
      and record.load(simulation.store) returned known
      and Store.newest returned some(newest)
  }

  claim before Store.rewind(_, number) { last checkpoints.try_again(_, number) returned :passed }

  (name, shelf) = (simulation.name, simulation.store)
  rewind_after = simulation.rewind_after else return
  newest = shelf.newest() else return
  known = record.load(shelf)
  remedy = known.remedy(rewind_after, newest)
  if remedy is :carry_on or has_files_to_try(simulation) { return }
  if remedy is :hold {
    _ = record.note(shelf, :held(:blocked(keeps_crashing)))
    return say(name, "on hold: {system.unquoted_line(keeps_crashing)}")
  }

  runs = system.unquoted_line(known.crash_row.with_noun("run", "runs in a row"))
  reason: LogLine = "{runs} crashed from checkpoint {newest}"
  outcome: LogLine = match search(simulation, newest, protected) {
    some(number) => "rewound to checkpoint {number}, because {reason}"
    none => "{reason}, but no older one passed a fresh trial"
  } catch e {
    "{reason}, but the search for an older one was cut short: {e}"
  }

  say(name, outcome)
  shelf.tidy() catch e { say(name, "couldn't clean up: {e}") }
  _ = record.note(shelf, :searched)
}

const keeps_crashing = "it keeps crashing after being rewound"

// The user has put them there since the crash. They'll be the newest, or else it'll be held.
fn has_files_to_try(simulation: Simulation) -> Bool {
  treatment.at_next_start(simulation) is :try_them
}

// Rewinds to the first older checkpoint that passes a fresh trial, if any does, and returns it.
fn search(simulation: Simulation, newest: Size, protected: [Path]) -> Size? {
  // It only goes on past a checkpoint that was refused.
  claim before try_unless_stopped(_, _, _) {
    try_unless_stopped never failed
      and every try_unless_stopped(_, _, _) returned verdict { verdict is :failed(_) }
  }

  claim before Store.rewind(_, number) {
    number < newest and last try_unless_stopped(_, number) returned :passed
  }

  numbers = simulation.store.proven_numbers()
  for number in reverse numbers {
    if number >= newest { continue }
    verdict = try_unless_stopped(simulation, number, protected)
    match verdict {
      :passed => {
        go_back(simulation, number, :coordinator)
        return number
      }
      :failed(_) => {}
      :too_slow | :out_of_room | :broke_down(_) =>
        fail error.other(verdict.describe(simulation, subject: "its trial"))
    }
  }

  none
}

fn try_unless_stopped(simulation: Simulation, number: Size, protected: [Path]) -> Verdict {
  claim if succeeds and result is :passed | :failed(_) {
    any checkpoints.try_again(_, tried, _) returned verdict {
      tried == number
        and (verdict is :passed) == (result is :passed)
        and verdict is :passed | :failed(_)
    }
  }

  say(simulation.name, "giving checkpoint {number} a fresh trial")
  verdict = tasks.cancel_when(
    () => checkpoints.try_again(simulation, number, protected),
    () => while tasks.sleep(tick) is :woke and not (is_called_off(simulation) catch _ { false }) {},
  ) catch e {
    Verdict.broke_down("{e}")
  }

  if is_called_off(simulation) { fail error.other("you stopped or resumed it") }
  verdict
}

// A stop may have been lifted already, but `resume` clears the row.
fn is_called_off(simulation: Simulation) -> Bool {
  known = record.load(simulation.store)
  Shutdown.is_requested() or known.hold is not none or known.crash_row == 0
}

// The next start is as it would have been until the store has been rewound. If the live files were
// to be tried, they'd have been the newest, so they only lose their trial after that.
fn go_back(simulation: Simulation, number: Size, rewinder: Rewinder) {
  // A number is on record before it's withdrawn.
  claim before Store.rewind(_, _) {
    any Store.newest(_) returned newest { record.note(_, :rewinding(newest)) returned _ }
  }

  shelf = simulation.store
  folders.remember_hers(simulation)
  newest = shelf.newest()
  is_precious = treatment.at_next_start(simulation) is not :replace_them or newest is none
  leftovers: Leftovers = if is_precious { :unknown } else { inventory.take_stock(simulation) }

  // A copy of the newest would look like the user's own as soon as that was withdrawn.
  if not is_precious { _ = record.note(shelf, :left(leftovers)) }
  _ = record.note(shelf, :rewinding(newest))
  shelf.rewind(number)
  _ = record.note(shelf, :rewound(rewinder, leftovers))
}
