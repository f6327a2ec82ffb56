// Tells long simulations when to save, and trusts a checkpoint only after a trial restart.
import cli
import exec { Exec }
import io
import ./checkpoints
import ./config { Config, Simulation }
import ./confinement { Confinement }
import ./coordinator
import ./fence
import ./home
import ./live_folder
import ./record
import ./rewinding
import ./status
import ./store
import ./supervisor
import ./toy
import ./trial

// Nothing gets round the claims on these functions.
claim never uses store.Store.promote except [checkpoints.try_files]
claim never uses store.Store.publish except [store.Store.promote]
claim never uses store.Store.retire except [store.Store.promote]
claim never uses store.Store.restore except [live_folder.prepare_start]
claim never uses store.Store.rewind except [rewinding.by_hand, rewinding.unattended]

claim never uses home.accept_move except [resume]
claim never uses fence.mark_as_tried except [fence.enter]

claim never uses io.rename_new except [
  store.Store.publish,
  store.Store.retire,
  store.Store.rewind,
  store.Store.move_out_unproven,
]

claim never uses supervisor.Supervisor.start except [supervisor.Supervisor.run_once]

claim never uses files except [
  files.read,
  supervisor.Supervisor.run,
  rewinding.by_hand,
  record.note,
  io.make_folders,
  io.lock,
  io.Folder.open_to_edit,
  exec.replace,
  fence.mark_as_tried,
  toy.run,
  Confinement,
]

// A program is only ever started as the live run, or as a trial inside its fence.
claim never uses Exec.spawn except [supervisor.Supervisor.start, trial.run, fence.enter]

// Tells long simulations when to save, and trusts a checkpoint only after a trial restart.
type Invocation =
  | run(config: cli.File)  // run the simulations until they finish
  | status(config: cli.File)  // show each one's state, checkpoint and interval
  | stop(config: cli.File, name: Text)  // save one, stop it and put it on hold
  | resume(config: cli.File, name: Text, Resume)  // take one off hold
  | rewind(config: cli.File, name: Text, number: Int)  // go back to that checkpoint
  | toy(toy.Options)  // run a toy simulation, which saves at SIGUSR1
  | confine(fence: cli.File)  // used by the coordinator, to start a trial

data Resume {
  moved: Bool,  // its folder has moved, and its checkpoints go with it
}

Invocation is cli.Cli
Resume is cli.Cli

fn load(file: cli.File) -> Config { config.load(file.path(), "{file.setting().parent_folder()}") }

fn resume(simulation: Simulation, options: Resume) {
  claim if not options.moved { home.accept_move never called }

  if options.moved { home.accept_move(simulation) } else { _ = home.check(simulation) }
  _ = record.note(simulation.store, :released)
}

fn rewind(setup: Config, name: Str, choice: Int) {
  simulation = setup.simulation(name)
  _ = rewinding.check_choice(simulation, choice)  // A refusal doesn't even make a lock file.
  _other_rewinds_wait = io.lock("{simulation.store.folder}/")
  _turn = coordinator.keep_away(setup, simulation)
  rewinding.by_hand(simulation, choice)
}

fn perform(invocation: Invocation) {
  match invocation {
    :run(file) => coordinator.run(load(file))
    :status(file) => Console.print(status.describe_all(load(file)))
    :stop(file, name) => _ = record.note(load(file).simulation(name).store, :held(:stopped))
    :resume(file, name, options) => resume(load(file).simulation(name), options)
    :rewind(file, name, number) => rewind(load(file), name, number)
    :toy(options) => toy.run(options)
    :confine(file) => fence.enter(file.path())
  }
}

fn main() -> u8 {
  invocation = cli.read<Invocation>("checkpointer") catch e { return cli.report(e) }
  perform(invocation) catch e { return io.report(1, "checkpointer: {e}") }
  0
}
