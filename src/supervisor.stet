// Keeps one simulation running and checkpointed. No failure of the coordinator's own work, such as
// a full disk, may end the run, so those are logged and tried again.
import exec { Exec }
import io
import net
import system
import tasks
import ./checkpoints
import ./config { Simulation, Words }
import ./copying
import ./endings
import ./hanging
import ./history { Cost, History }
import ./live_folder
import ./live_run { Activity, ActivityState, Run, stop_grace }
import ./other_files { OtherFiles }
import ./processes
import ./record
import ./report { first_few, say, span }
import ./rewinding
import ./saving { NotSaved }
import ./schedule { Attempt, Outcome, Schedule }
import ./shutdown { Shutdown, pause, tick }
import ./suspension
import ./timeouts { Timeouts }
import ./trial

pub data Supervisor {
  simulation: Simulation,
  protected: List<Path>,  // what no trial may write
  lock: net.ConnId,       // the coordinator's lock on the store
}

const longest_restart_delay = 5m

pub fn Supervisor.run(self) {
  // The live run is only asked to save on cue.
  claim never uses processes.signal_if_handled except [save, trial.run]
  claim never uses save except [checkpoint]
  claim never uses checkpoint except [keep_checkpointing]

  // It's only ended for a stop, or because it has hung.
  claim never uses exec.stop except [keep_checkpointing, hanging.end_if_hung, trial.run]

  // A proven checkpoint is only ever touched to retire it, once a newer one is safe, or to withdraw
  // it.
  claim before io.rename_new(from, to, _) {
    @simulation.store.is_spare(from)
      or @simulation.store.is_superseded(from)
      or @simulation.store.is_reshelving(from, to)
  }

  claim before io.rename(from, to, _) {
    @simulation.store.is_spare(from) and @simulation.store.is_spare(to)
  }

  claim before io.remove_tree(path, _) { @simulation.store.is_spare(path) }
  claim before io.save(path, _, _) { @simulation.store.is_spare(path) }
  claim before io.update(path, _) { @simulation.store.is_spare(path) }
  claim before io.lock(path, _, _) { @simulation.store.is_spare(path) }
  claim before exec.start(_, options) {
    options.output is :file(path, _)
      and @simulation.store.is_spare(path)
      and options.error is :same_as_output
  }

  // A Folder can only change what's below it, and only if it was opened in one of these ways.
  claim before io.Folder.open_or_create(path) { @simulation.store.is_spare(path) }
  claim before io.Folder.open_to_edit(path) {
    path == @simulation.folder or @simulation.store.is_spare(path)
  }

  claim never uses files except [
    files.read,
    io.make_folders,
    io.sync,
    io.sync_tree,
    io.rename_new,
    io.rename,
    io.remove_tree,
    io.save,
    io.update,
    io.lock,
    exec.start,
    io.Folder.open_or_create,
    io.Folder.open_to_edit,
    io.Folder.make_folders,
    io.Folder.remove,
    io.Folder.remove_folder_if_empty,
    io.Folder.remove_tree,
    io.Folder.sync_all,
    copying.copy_entry,
    copying.make_link,
  ]

  if (record.load(@simulation.store).hold catch _ { none }) is some(hold) {
    @say(if hold is :finished { "already finished" } else { "on hold until it's resumed" })
  }

  // The plan outlasts a run, or a crash would put off a retry. So do the names of the files that
  // the user has been warned of.
  var plan = Schedule {}, warned = Set<Text>(), delay = 1s
  while not Shutdown.is_requested() {
    made_progress = {
      if @is_held() {
        _ = pause(tick)
        continue
      }

      _turn = @simulation.store.take_turn(tick) else continue
      @run_once(edit plan, edit warned)
    } catch e {
      @say("couldn't start it: {e}")
      false
    }

    // One that keeps dying without a new checkpoint is restarted less and less often.
    if made_progress { delay = 1s }
    _ = pause(delay)
    delay = min(delay * 2, longest_restart_delay)
  }
}

fn Supervisor.say(self, message: LogLine) { say(@simulation.name, message) }

fn Supervisor.is_held(self) -> Bool {
  known = record.load(@simulation.store)
  if known.phase is :running {
    @say("it went down with the last coordinator, which is a crash")
  }

  if known.phase is not :idle {
    _ = record.note(@simulation.store, :ended(:with_the_coordinator, :unknown))
  }

  known.hold is not none
}

// Starts the simulation, and returns when it has ended, with whether a new checkpoint was proven.
fn Supervisor.run_once(self, edit plan: Schedule, edit warned: Set<Text>) -> Bool {
  claim before Supervisor.start(_, words) {
    last live_folder.prepare_start returned prepared and words == prepared
  }

  rewinding.unattended(@simulation, @protected)
  if Shutdown.is_requested() or @is_held() { return true }
  command = live_folder.prepare_start(
    @simulation, @protected,
  ) catch live_folder.Unusable { reason } {
    _ = record.note(@simulation.store, :held(:blocked(reason)))
    @say("on hold: {system.unquoted_line(reason)}")
    return true
  }

  // That may have taken a long time.
  if Shutdown.is_requested() or @is_held() { return true }
  from = @simulation.store.newest()
  child = @start(command)
  plan.history = record.note(@simulation.store, :starting(from)).history
  @say("running as process {Exec.pid(child)}")
  current = Run { simulation: @simulation, protected: @protected, child: child.id() }
  (has_proven, _) = with Activity = ActivityState {}, Timeouts = timeouts.Memory {} {
    tasks.all(
      () => keep_checkpointing(current, edit plan, edit warned),
      () => tasks.cancel_when(() => endings.keep_time(current), () => hanging.end_if_hung(current)),
    )
  }

  // Until this is recorded, a resume keeps a copy of the files that it replaces.
  if not plan.is_unjudged { _ = current.note(:judged) }
  has_proven
}

fn Supervisor.start(self, command: Words) -> exec.Child {
  options = exec.Start {
    folder: @simulation.folder,
    output: :file(@simulation.store.path(:output_log), :append),
    error: :same_as_output,
    // All its processes end with it, or with the coordinator. Until they have, the lock that they
    // were given keeps another coordinator from starting a second copy.
    group: :tree(0s),
    extra_fds: [@lock],
  }

  processes.start(exec.any_program(command[0], command[1..]), options)
}

type Cue = save | stop | ended

// Returns when the run has ended, with whether any of its checkpoints was proven.
fn keep_checkpointing(run: Run, edit plan: Schedule, edit warned: Set<Text>) -> Bool {
  // Each save has a cue of its own.
  claim before checkpoint(_, _) {
    last wait_for_cue returned cue
      and cue is not :ended
      and wait_for_cue.calls.size == checkpoint.calls.size + 1
  }

  // This never takes a run for hung.
  claim before Activity.change(_, to) { to is not :hung(_) }
  claim before exec.stop(_, signal, _) {
    if signal is :term { last wait_for_cue returned :stop }
  }

  // The next wait starts from the end of that save, and allows for how it went.
  claim before wait_for_cue(_, used, since) {
    if last checkpoint returned (attempt, saved_at) { since == saved_at and used.reflects(attempt) }
  }

  var last_save = Clock.monotonic(), has_proven = false
  loop {
    cue = wait_for_cue(run, edit plan, last_save)
    if cue is :ended or not Activity.change(:computing, :saving) { break }
    if cue is :stop { run.say("saving once more before it stops") }
    (attempt, saved_at) = checkpoint(run, edit warned)
    (plan, last_save) = (plan.after(attempt), saved_at)
    if attempt.outcome is :proven { has_proven = true }
    if cue is :stop {
      _ = exec.stop(run.child, :term, stop_grace)
      break
    }
  }

  has_proven
}

fn wait_for_cue(run: Run, edit plan: Schedule, last_save: MonotonicTime) -> Cue {
  claim if result is :save {
    last Clock.monotonic returned now
      and now >= last_save + Duration.from_ms(plan.wait(run.simulation.policy))
  }

  claim if result is :stop {
    Shutdown.is_requested returned true
      or (last record.load returned known and known.phase is :stopping)
  }

  // No cost or retry is forgotten meanwhile.
  claim plan.history.save_costs == old plan.history.save_costs
  claim plan.is_retry == old plan.is_retry and plan.failures == old plan.failures

  var is_announced = false
  while not Exec.has_ended(run.child) {
    if Shutdown.is_requested() { return :stop }

    // If the record can't be read, the evidence that was read last still stands. The plan's own
    // costs are never older than the record's, which a full disk holds back.
    if (record.load(run.simulation.store) catch _ { none }) is some(known) {
      if known.phase is :stopping { return :stop }
      plan.history = History {
        ..plan.history,
        lives: known.history.lives,
        current_life: known.history.current_life,
      }
    }

    left = last_save + Duration.from_ms(plan.wait(run.simulation.policy)) - Clock.monotonic()
    if left <= 0s { return :save }
    if not replace(edit is_announced, true) { run.say("next save in {span(left.ms())}") }
    _ = tasks.sleep(min(left, tick))
  }

  :ended
}

// Asks for a save and tries it. Returns how that went, and when the save was over.
fn checkpoint(run: Run, edit warned: Set<Text>) -> (Attempt, MonotonicTime) {
  // A save that runs out of time costs at least as much as any that doesn't.
  claim every save(_, _) returned saved {
    saved.cost <= max(run.simulation.save_timeout, 0s)
      and if last suspension.Watch.has_seen_one returned false {
        result.0.cost == :measured(saved.cost.ms())
      }
  }

  claim every save(_, _) failed e {
    if e is NotSaved(:wrote_nothing | :still_open(_) | :still_changing) {
      result.0.outcome is :too_slow
        and if last suspension.Watch.has_seen_one returned false {
          result.0.cost == :measured(run.simulation.save_timeout.ms())
        }
    }
  }

  // One that met a suspension has no cost.
  claim if result.0.cost is some(:measured(_)) { last suspension.Watch.has_seen_one returned false }
  claim before record.note(_, event) {
    if event is :saved(:measured(_)) { last suspension.Watch.has_seen_one returned false }
  }

  claim before checkpoints.vet(_, files, _) { last save returned saved and files == saved.files }

  claim if trial.run returned :too_slow { result.0.outcome is :too_slow }

  var suspensions = suspension.Watch(Exec.pid(run.child))
  answer = Answer.saved(save(run, edit warned, edit suspensions)) catch e {
    run.say("no checkpoint: {e}")
    if e is NotSaved(reason) and saving.is_timeout(reason) {
      Answer.timed_out
    } else {
      Answer.no_save
    }
  }

  cost = answer.cost(run.simulation.save_timeout, suspensions.has_seen_one())
  if cost is some(counted) { record_cost(run, answer, counted) }

  // Only now can it be taken for hung, which may take that cost back.
  _ = Activity.change(:saving, :computing)
  saved_at = Clock.monotonic()
  outcome: Outcome = match answer {
    :saved(saved) => checkpoints.vet(run.simulation, saved.files, run.protected)
    :timed_out => :too_slow
    :no_save => if Exec.has_ended(run.child) { :cut_short } else { :untried }
  }

  (Attempt { outcome, cost }, saved_at)
}

// How a run answered its save signal.
type Answer = saved(saving.Saved) | timed_out | no_save

fn Answer.cost(self, save_timeout: Duration, met_a_suspension: Bool) -> Cost? {
  match self {
    :saved(saved) => if met_a_suspension { :unmeasured } else { :measured(saved.cost.ms()) }

    // It cost at least this much. Without that, the costliest saves would seem to be free.
    :timed_out => if met_a_suspension { none } else { :measured(save_timeout.ms()) }
    :no_save => none
  }
}

fn record_cost(run: Run, answer: Answer, cost: Cost) {
  if answer is :saved(saved) {
    remark: LogLine = if cost is :unmeasured {
      ", which is left out of the cost, as it was suspended"
    } else {
      ""
    }

    run.say("saved in {span(saved.cost.ms())}{remark}")
  } else {
    timeouts.remember(run)
  }

  _ = run.note(:saved(cost))
}

fn save(run: Run, edit warned: Set<Text>, edit suspensions: suspension.Watch) -> saving.Saved {
  claim if succeeds { last saving.request returned saved and saved == result }

  folder = io.Folder.open_to_read(run.simulation.folder)
  others = OtherFiles(folder, run.simulation.checkpoint_and_skipped())
  timeout = run.simulation.save_timeout
  var has_said = false
  saved = saving.request(
    run.child,
    folder,
    run.simulation,
    others,
    timeout,
    () => Activity.set_signalled(:saving),
    waited => {
      if not suspensions.look() { return false }
      if not replace(edit has_said, true) {
        run.say("its save waits for as long as it's suspended")
      }

      // A stop can't wait for ever.
      if waited >= timeout and (Shutdown.is_requested() or run.is_stopping()) {
        fail NotSaved.still_suspended
      }

      true
    },
  ) catch e {
    if Activity.signalled() is :saving and not Exec.has_ended(run.child) {
      Activity.set_signalled(:save_over)
    }

    // That's how a save looks if `checkpoint` matches none of it.
    if e is NotSaved(reason) and saving.is_timeout(reason) {
      warn(run, others, folder, edit warned)
    }

    fail e
  }

  Activity.set_signalled(:save_over)
  warn(run, others, folder, edit warned)
  saved
}

// A file that's been left out of the checkpoint can't be told from a log, so this only warns.
fn warn(run: Run, others: OtherFiles, folder: io.Folder, edit warned: Set<Text>) {
  written = others.written(folder) catch e { return run.say("couldn't look for other files: {e}") }
  names = written.filter(name => not warned.has(name))
  if names.is_empty() { return }
  warned.extend(names)
  advice: LogLine =
    "Add what a restart needs to `checkpoint`, and what it can do without to `trial.skip`"
  run.say("a resume won't put back {first_few(names)}, which changed during the save. {advice}")
}
