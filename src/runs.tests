// Stand-ins for what merger's runs do, for the tests of what happens before and after one.
import exec { Exec, Script }
import io
import ./checkpoints { vet }
import ./config { Simulation }
import ./coordinator { note }
import ./fakes { merger }
import ./inventory
import ./listing { Listing }
import ./live_folder { prepare_start }

with coordinator

// The next trial passes unless this is "garbage".
pub fn save(contents: Str) -> Listing {
  io.make_folders("/work/run/restart")
  io.save("/work/run/restart/0", contents)
  code = if contents == "garbage" { 1 } else { 0 }
  Exec.register("/proc/self/exe", Script { steps: [:sleep(1s)], code })
  merger().checkpoint.list(io.Folder.open_to_read("/work/run"))
}

pub fn prove_live_files(simulation: Simulation) {
  files = simulation.checkpoint.list(io.Folder.open_to_read("/work/run"))
  expect vet(simulation, files, []) == :proven
}

pub type End = crash | crash_before_a_verdict | power_cut

// Starts a run, which does its `work` and then dies. Its trials pass.
pub fn run_until<E>(end: End, simulation: Simulation, work: fn() fails E) {
  Exec.register("/proc/self/exe", Script {})
  _ = prepare_start(simulation, [])
  note(:starting(simulation.store.newest()))
  work()
  if end is :power_cut { return note(:ended(:with_the_coordinator, :unknown)) }
  note(:ended(:crashed, inventory.take_stock(simulation, is_judged: false)))
  if end is :crash { note(:judged) }
}

// The command, and the checkpoint that it would find.
pub fn next_start() -> Text {
  command = prepare_start(merger(keep: 1), []).join(" ")
  found = io.read_text("/work/run/restart/0") catch io.Error { reason: :missing, .. } { "nothing" }
  "{command}: {found}"
}
