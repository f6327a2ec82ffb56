// Keeps one simulation running, and starts the tasks that look after each run. No failure of the
// coordinator's own work, such as a full disk, may end a run, so those are logged and tried again.
import exec { Exec }
import io
import net
import system
import tasks
import ./checkpointing
import ./config { Simulation, Words }
import ./copying
import ./endings
import ./hanging
import ./live_folder
import ./live_run { Activity, ActivityState, Run }
import ./processes
import ./record
import ./report { say }
import ./rewinding
import ./schedule { Schedule }
import ./shutdown { Shutdown, pause, tick }
import ./timeouts { Timeouts }
import ./trial

pub data Supervisor {
  simulation: Simulation,
  protected: List<Path>,  // what no trial may write
  lock: net.ConnId,       // the coordinator's lock on the store
}

const longest_restart_delay = 5m

pub fn Supervisor.run(self) {
  // The live run is only asked to save on cue.
  claim never uses processes.signal_if_handled except [checkpointing.save, trial.run]
  claim never uses checkpointing.save except [checkpointing.checkpoint]
  claim never uses checkpointing.checkpoint except [checkpointing.keep_checkpointing]

  // It's only ended for a stop, or because it has hung.
  claim never uses exec.stop except [
    checkpointing.keep_checkpointing,
    hanging.end_if_hung,
    trial.run,
  ]

  // A proven checkpoint is only ever touched to retire it, once a newer one is safe, or to withdraw
  // it.
  claim before io.rename_new(from, to, _) {
    @simulation.store.is_spare(from)
      or @simulation.store.is_superseded(from)
      or @simulation.store.is_reshelving(from, to)
  }

  claim before io.rename(from, to, _) {
    @simulation.store.is_spare(from) and @simulation.store.is_spare(to)
  }

  claim before io.remove_tree(path, _) { @simulation.store.is_spare(path) }
  claim before io.save(path, _, _) { @simulation.store.is_spare(path) }
  claim before io.update(path, _) { @simulation.store.is_spare(path) }
  claim before io.lock(path, _, _) { @simulation.store.is_spare(path) }
  claim before exec.start(_, options) {
    options.output is :file(path, _)
      and @simulation.store.is_spare(path)
      and options.error is :same_as_output
  }

  // A Folder can only change what's below it, and only if it was opened in one of these ways.
  claim before io.Folder.open_or_create(path) { @simulation.store.is_spare(path) }
  claim before io.Folder.open_to_edit(path) {
    path == @simulation.folder or @simulation.store.is_spare(path)
  }

  claim never uses files except [
    files.read,
    io.make_folders,
    io.sync,
    io.sync_tree,
    io.rename_new,
    io.rename,
    io.remove_tree,
    io.save,
    io.update,
    io.lock,
    exec.start,
    io.Folder.open_or_create,
    io.Folder.open_to_edit,
    io.Folder.make_folders,
    io.Folder.remove,
    io.Folder.remove_folder_if_empty,
    io.Folder.remove_tree,
    io.Folder.sync_all,
    copying.copy_entry,
    copying.make_link,
  ]

  if (record.load(@simulation.store).hold catch _ { none }) is some(hold) {
    @say(if hold is :finished { "already finished" } else { "on hold until it's resumed" })
  }

  // The plan outlasts a run, or a crash would put off a retry. So do the names of the files that
  // the user has been warned of.
  var plan = Schedule {}, warned = Set<Text>(), delay = 1s
  while not Shutdown.is_requested() {
    made_progress = {
      if @is_held() {
        _ = pause(tick)
        continue
      }

      _turn = @simulation.store.take_turn(tick) else continue
      @run_once(edit plan, edit warned)
    } catch e {
      @say("couldn't start it: {e}")
      false
    }

    // One that keeps dying without a new checkpoint is restarted less and less often.
    if made_progress { delay = 1s }
    _ = pause(delay)
    delay = min(delay * 2, longest_restart_delay)
  }
}

fn Supervisor.say(self, message: LogLine) { say(@simulation.name, message) }

fn Supervisor.is_held(self) -> Bool {
  known = record.load(@simulation.store)
  if known.phase is :running {
    @say("it went down with the last coordinator, which is a crash")
  }

  if known.phase is not :idle {
    _ = record.note(@simulation.store, :ended(:with_the_coordinator, :unknown))
  }

  known.hold is not none
}

// Starts the simulation, and returns when it has ended, with whether a new checkpoint was proven.
fn Supervisor.run_once(self, edit plan: Schedule, edit warned: Set<Text>) -> Bool {
  claim before Supervisor.start(_, words) {
    last live_folder.prepare_start returned prepared and words == prepared
  }

  rewinding.unattended(@simulation, @protected)
  if Shutdown.is_requested() or @is_held() { return true }
  command = live_folder.prepare_start(
    @simulation, @protected,
  ) catch live_folder.Unusable { reason } {
    _ = record.note(@simulation.store, :held(:blocked(reason)))
    @say("on hold: {system.unquoted_line(reason)}")
    return true
  }

  // That may have taken a long time.
  if Shutdown.is_requested() or @is_held() { return true }
  from = @simulation.store.newest()
  child = @start(command)
  plan.history = record.note(@simulation.store, :starting(from)).history
  @say("running as process {Exec.pid(child)}")
  current = Run { simulation: @simulation, protected: @protected, child: child.id() }
  (has_proven, _) = with Activity = ActivityState {}, Timeouts = timeouts.Memory {} {
    tasks.all(
      () => checkpointing.keep_checkpointing(current, edit plan, edit warned),
      () => tasks.cancel_when(() => endings.keep_time(current), () => hanging.end_if_hung(current)),
    )
  }

  // Until this is recorded, a resume keeps a copy of the files that it replaces.
  if not plan.is_unjudged { _ = current.note(:judged) }
  has_proven
}

fn Supervisor.start(self, command: Words) -> exec.Child {
  options = exec.Start {
    folder: @simulation.folder,
    output: :file(@simulation.store.path(:output_log), :append),
    error: :same_as_output,
    // All its processes end with it, or with the coordinator. Until they have, the lock that they
    // were given keeps another coordinator from starting a second copy.
    group: :tree(0s),
    extra_fds: [@lock],
  }

  processes.start(exec.any_program(command[0], command[1..]), options)
}
