import system
import ./checkpoints { try_again }
import ./coordinator { note }
import ./fakes { merger }
import ./live_folder { prepare_start }
import ./rewinding
import ./runs { End, prove_live_files, run_until }

with coordinator

fn stepping(pattern: Str) -> Simulation {
  var simulation = merger()
  simulation.checkpoint.patterns = [Text(pattern)]
  simulation
}

// A name that ends with a slash is a folder.
fn make_live(names: Str) {
  for name in names.words() {
    io.make_folders(system.any_path("/work/run/{listing.parent_of(name)}"))
    if not name.ends_with("/") { io.save(system.any_path("/work/run/{name}"), name) }
  }
}

fn folders_in(top: Path) -> Text {
  entries = io.walk(top, _ => true).filter(entry => entry.stat.kind is :folder)
  entries.map(entry => entry.name).sorted().join(" ")
}

// What a run does that proves that many saves, and then makes `torn`.
fn save_steps(simulation: Simulation, saves: Int, torn: Str) {
  for step in 1..=saves {
    make_live("step{step}/data/restart")
    prove_live_files(simulation)
  }

  make_live(torn)
}

type Way = resume | rewind | fresh_trial

// The folders that a restart from checkpoint 1, or from the newest for a resume, would find.
fn folders_after(way: Way, simulation: Simulation) -> Text {
  if way is :fresh_trial {
    expect try_again(simulation, 1, []) is :passed
    return folders_in("/work/store/merger/scratch/root/work/run")
  }

  if way is :rewind { rewinding.by_hand(simulation, 1) }
  _ = prepare_start(simulation, [])
  folders_in("/work/run")
}

test "wherever a save is cut short, a restart finds just the folders that its checkpoint did" {
  simulation = stepping(each("step*", "step*/data", "step*/data/restart", "*/*/restart"))
  torn = each("step3/", "step3/data/", "step3/data/restart", "step3/data/restart step3/plots/png/")
  (saves, way) = each((0, Way.resume), (2, :resume), (2, :rewind), (2, :fresh_trial))
  make_live("step0/data/")  // She made these.
  run_until(each(End.all), simulation, () => save_steps(simulation, saves, torn))
  kept = if way is :resume { saves } else { 1 }
  expect folders_after(way, simulation)
    == [0, 1, 2].first_items(kept + 1).map(step => "step{step} step{step}/data").join(" ")
}

test "a save's folder stays if it holds other files, or one that she made" {
  simulation = stepping("step*/data/restart")
  (torn, hers, left) = each(
    ("step3/data/restart step3/log", "", "step3"),
    ("step3/data/restart", "step3/mine/", "step3 step3/mine"),
  )
  run_until(:crash, simulation, () => save_steps(simulation, 1, torn))
  make_live(hers)
  expect folders_after(each(Way.all), simulation) == "step1 step1/data {left}"
}

test "an empty folder stays if no save made it" {
  simulation = stepping("*/data/restart")
  run_until(:crash, simulation, () => {})
  make_live("hers/")
  run_until(:crash, simulation, () => {
    make_live("logs/ step1/plots/ step1/data/restart")
    prove_live_files(simulation)
  })

  expect folders_after(each(Way.all), simulation) == "hers logs step1 step1/data step1/plots"
}

test "in an older build's store, a folder is hers unless it looks like a save's" {
  note(:starting(none))
  make_live("out/step1/restart out/step_notes/ plots/")
  _ = prepare_start(stepping("out/step*/restart"), [])
  expect folders_in("/work/run") == "out out/step_notes plots"
}
