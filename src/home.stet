// Ties a simulation's checkpoints to the folder that they came from.
import error
import io
import system
import ./config { Simulation }
import ./listing
import ./record { Home }
import ./store

// Fails if its proven or withdrawn checkpoints are another folder's. It changes nothing.
pub fn check(simulation: Simulation) -> Home {
  claim if succeeds { last locate returned found and found == result }
  claim if succeeds {
    last record.load returned known
      and (known.home is none
        or (known.home is some(was)
          and (was.path == result.path or was.from_store == result.from_store))
        or (last store.Store.numbers returned numbers and numbers.is_empty()))
  }

  now = locate(simulation)
  was = record.load(simulation.store).home else return now
  if was.path == now.path { return now }
  if was.from_store == now.from_store and not is_left_behind(was, now, simulation) { return now }
  if simulation.store.numbers().is_empty() { return now }
  advice: LogLine =
    "Choose a new name, or if the folder has moved, use `resume CONFIG NAME --moved`"
  fail error.other(
    "the checkpoints of {simulation.name} are from {was.path}, but its folder is {now.path}. {advice}"
  )
}

// Whether the old folder is still there, with a link to these very checkpoints. Its record doesn't
// show a link that was made since it last ran. A folder that can't be looked at isn't hers.
fn is_left_behind(was: Home, now: Home, simulation: Simulation) -> Bool {
  proven = "{simulation.store.folder.display()}/proven"
  theirs = system.any_path("{was.path}/{relative(proven, now.path)}")
  (resolve(was.path) != now.path and io.is_same_file(theirs, system.any_path(proven))) catch _ {
    false
  }
}

// Checks the folder, and remembers where it is now, so that one move can follow another.
pub fn settle(simulation: Simulation) {
  now = check(simulation)
  if record.load(simulation.store).home != now { _ = record.note(simulation.store, :lives_in(now)) }
}

// The user says that its checkpoints are this folder's.
pub fn accept_move(simulation: Simulation) {
  _ = record.note(simulation.store, :lives_in(locate(simulation)))
}

fn locate(simulation: Simulation) -> Home {
  path = resolve(simulation.folder.display())

  // The store is where the checkpoints really are, since a copy of a link leads to the same ones.
  proven = resolve("{simulation.store.folder.display()}/proven")
  store = listing.parent_of(listing.parent_of(proven))
  Home { from_store: relative(path, store), path }
}

// The real path, for something that needn't have been made yet.
fn resolve(path: Str) -> Text {
  io.real_path(system.any_path(if path == "" { "/" } else { path })) catch e {
    (parent, name) = path.cut_last('/')
    if e.reason is not :missing { fail e }
    last = name else fail e
    if last is "" | "." { resolve(parent) } else { "{resolve(parent).trim_suffix("/")}/{last}" }
  }
}

fn relative(path: Str, base: Str) -> Text {
  (to, from) =
    (path.split('/').filter(part => part != ""), base.split('/').filter(part => part != ""))
  var shared = 0
  while shared < min(to.size, from.size) and to[shared] == from[shared] { shared += 1 }
  "../".repeat(from.size - shared) + to[shared..].join("/")
}

expect relative("/work/run", "/work/checkpoints") == "../run"
expect relative("/work/a/run", "/work/ab/run") == "../../a/run"
expect relative("/big/run", "/store") == "../big/run"
