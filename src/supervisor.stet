// Keeps one simulation running and checkpointed. No failure of the coordinator's own work, such as
// a full disk, may end the run, so those are logged and tried again.
import exec { ChildId, Exec }
import io
import net
import system
import tasks
import time
import ./checkpoints
import ./config { Simulation, Words }
import ./copying
import ./hanging
import ./history { Cost, History }
import ./inventory
import ./live_folder
import ./other_files { OtherFiles }
import ./processes
import ./record { Ending, Event, Leftovers, Signalled }
import ./report { first_few, say, span }
import ./rewinding
import ./saving { NotSaved }
import ./schedule { Attempt, Outcome, Schedule }
import ./shutdown { Shutdown, pause, tick }
import ./suspension
import ./trial

pub data Supervisor {
  simulation: Simulation,
  protected: List<Path>,  // what no trial may write
  lock: net.ConnId,       // the coordinator's lock on the store
}

// The most running time that goes unrecorded if the coordinator crashes.
const heartbeat = 30s

const longest_restart_delay = 5m

// How long a simulation has between SIGTERM and SIGKILL.
const stop_grace = 30s

// The task that asks for a run's saves tells the one that records how it ends.
shared port SaveSignal = SignalState { set, get }

data SignalState { signalled: Signalled = :not_yet }

fn SignalState.set(edit self, signalled: Signalled) { @signalled = signalled }

fn SignalState.get(self) -> Signalled { @signalled }

// A run that's saving isn't taken for hung, and one that has been isn't asked to save.
shared port Activity = ActivityState { get, change }

type Doing = computing | saving | hung(silence: Duration)

data ActivityState { doing: Doing = :computing }

fn ActivityState.get(self) -> Doing { @doing }

// Returns false if it was doing something else.
fn ActivityState.change(edit self, from: Doing, to: Doing) -> Bool {
  if @doing != from { return false }
  @doing = to
  true
}

// A save that runs out of time may turn out to have met a deadlock.
shared port Timeouts = TimeoutState { get, set }

// The first of them since the last sign of life: what the run had shown, and the history before it.
data Timeout { signs: hanging.Signs, before: History }

data TimeoutState { first: Timeout? = none }

fn TimeoutState.get(self) -> Timeout? { @first }

fn TimeoutState.set(edit self, take first: Timeout) { @first = first }

pub fn Supervisor.run(self) {
  // The live run is only asked to save on cue.
  claim never uses processes.signal_if_handled except [Supervisor.save, trial.run]
  claim never uses Supervisor.save except [Supervisor.checkpoint]
  claim never uses Supervisor.checkpoint except [Supervisor.keep_checkpointing]

  // It's only ended for a stop, or because it has hung.
  claim never uses exec.stop except [
    Supervisor.keep_checkpointing,
    Supervisor.end_if_hung,
    trial.run,
  ]

  // A proven checkpoint is only ever touched to retire it, once a newer one is safe, or to withdraw
  // it.
  claim before io.rename_new(from, to, _) {
    @simulation.store.is_spare(from)
      or @simulation.store.is_superseded(from)
      or @simulation.store.is_reshelving(from, to)
  }

  claim before io.rename(from, to, _) {
    @simulation.store.is_spare(from) and @simulation.store.is_spare(to)
  }

  claim before io.remove_tree(path, _) { @simulation.store.is_spare(path) }
  claim before io.save(path, _, _) { @simulation.store.is_spare(path) }
  claim before io.update(path, _) { @simulation.store.is_spare(path) }
  claim before io.lock(path, _, _) { @simulation.store.is_spare(path) }
  claim before exec.start(_, options) {
    options.output is :file(path, _)
      and @simulation.store.is_spare(path)
      and options.error is :same_as_output
  }

  // A Folder can only change what's below it, and only if it was opened in one of these ways.
  claim before io.Folder.open_or_create(path) { @simulation.store.is_spare(path) }
  claim before io.Folder.open_to_edit(path) {
    path == @simulation.folder or @simulation.store.is_spare(path)
  }

  claim never uses files except [
    files.read,
    io.make_folders,
    io.sync,
    io.sync_tree,
    io.rename_new,
    io.rename,
    io.remove_tree,
    io.save,
    io.update,
    io.lock,
    exec.start,
    io.Folder.open_or_create,
    io.Folder.open_to_edit,
    io.Folder.make_folders,
    io.Folder.remove,
    io.Folder.remove_folder_if_empty,
    io.Folder.remove_tree,
    io.Folder.sync_all,
    copying.copy_entry,
    copying.make_link,
  ]

  if (record.load(@simulation.store).hold catch _ { none }) is some(hold) {
    @say(if hold is :finished { "already finished" } else { "on hold until it's resumed" })
  }

  // The plan outlasts a run, or a crash would put off a retry. So do the names of the files that
  // the user has been warned of.
  var plan = Schedule {}, warned = Set<Text>(), delay = 1s
  while not Shutdown.is_requested() {
    made_progress = {
      if @is_held() {
        _ = pause(tick)
        continue
      }

      _turn = @simulation.store.take_turn(tick) else continue
      @run_once(edit plan, edit warned)
    } catch e {
      @say("couldn't start it: {e}")
      false
    }

    // One that keeps dying without a new checkpoint is restarted less and less often.
    if made_progress { delay = 1s }
    _ = pause(delay)
    delay = min(delay * 2, longest_restart_delay)
  }
}

fn Supervisor.say(self, message: LogLine) { say(@simulation.name, message) }

fn Supervisor.note(self, event: Event) -> Bool {
  _ = record.note(@simulation.store, event) catch e {
    @say("couldn't update its record: {e}")
    return false
  }

  true
}

fn Supervisor.is_held(self) -> Bool {
  known = record.load(@simulation.store)
  if known.phase is :running {
    @say("it went down with the last coordinator, which is a crash")
  }

  if known.phase is not :idle {
    _ = record.note(@simulation.store, :ended(:with_the_coordinator, :unknown))
  }

  known.hold is not none
}

// Starts the simulation, and returns when it has ended, with whether a new checkpoint was proven.
fn Supervisor.run_once(self, edit plan: Schedule, edit warned: Set<Text>) -> Bool {
  claim before Supervisor.start(_, words) {
    last live_folder.prepare_start returned prepared and words == prepared
  }

  rewinding.unattended(@simulation, @protected)
  if Shutdown.is_requested() or @is_held() { return true }
  command = live_folder.prepare_start(
    @simulation, @protected,
  ) catch live_folder.Unusable { reason } {
    _ = record.note(@simulation.store, :held(:blocked(reason)))
    @say("on hold: {system.unquoted_line(reason)}")
    return true
  }

  // That may have taken a long time.
  if Shutdown.is_requested() or @is_held() { return true }
  from = @simulation.store.newest()
  child = @start(command)
  plan.history = record.note(@simulation.store, :starting(from)).history
  @say("running as process {Exec.pid(child)}")
  (has_proven, _) = with SaveSignal = SignalState {},
      Activity = ActivityState {},
      Timeouts = TimeoutState {} {
    tasks.all(
      () => @keep_checkpointing(child.id(), edit plan, edit warned),
      () => tasks.cancel_when(() => @keep_time(child.id()), () => @end_if_hung(child.id())),
    )
  }

  // Until this is recorded, a resume keeps a copy of the files that it replaces.
  if not plan.is_unjudged { _ = @note(:judged) }
  has_proven
}

fn Supervisor.start(self, command: Words) -> exec.Child {
  options = exec.Start {
    folder: @simulation.folder,
    output: :file(@simulation.store.path(:output_log), :append),
    error: :same_as_output,
    // All its processes end with it, or with the coordinator. Until they have, the lock that they
    // were given keeps another coordinator from starting a second copy.
    group: :tree(0s),
    extra_fds: [@lock],
  }

  processes.start(exec.any_program(command[0], command[1..]), options)
}

type Cue = save | stop | ended

// Returns when the run has ended, with whether any of its checkpoints was proven.
fn Supervisor.keep_checkpointing(
  self,
  child: ChildId,
  edit plan: Schedule,
  edit warned: Set<Text>,
) -> Bool {
  // Each save has a cue of its own.
  claim before Supervisor.checkpoint(_, _, _) {
    last Supervisor.wait_for_cue returned cue
      and cue is not :ended
      and Supervisor.wait_for_cue.calls.size == Supervisor.checkpoint.calls.size + 1
  }

  // This never takes a run for hung.
  claim before Activity.change(_, to) { to is not :hung(_) }
  claim before exec.stop(_, signal, _) {
    if signal is :term { last Supervisor.wait_for_cue returned :stop }
  }

  // The next wait starts from the end of that save, and allows for how it went.
  claim before Supervisor.wait_for_cue(_, _, used, since) {
    if last Supervisor.checkpoint returned (attempt, saved_at) {
      since == saved_at and used.reflects(attempt)
    }
  }

  var last_save = Clock.monotonic(), has_proven = false
  loop {
    cue = @wait_for_cue(child, edit plan, last_save)
    if cue is :ended or not Activity.change(:computing, :saving) { break }
    if cue is :stop { @say("saving once more before it stops") }
    (attempt, saved_at) = @checkpoint(child, edit warned)
    (plan, last_save) = (plan.after(attempt), saved_at)
    if attempt.outcome is :proven { has_proven = true }
    if cue is :stop {
      _ = exec.stop(child, :term, stop_grace)
      break
    }
  }

  has_proven
}

fn Supervisor.wait_for_cue(
  self,
  child: ChildId,
  edit plan: Schedule,
  last_save: MonotonicTime,
) -> Cue {
  claim if result is :save {
    last Clock.monotonic returned now
      and now >= last_save + Duration.from_ms(plan.wait(@simulation.policy))
  }

  claim if result is :stop {
    Shutdown.is_requested returned true
      or (last record.load returned known and known.phase is :stopping)
  }

  // No cost or retry is forgotten meanwhile.
  claim plan.history.save_costs == old plan.history.save_costs
  claim plan.is_retry == old plan.is_retry and plan.failures == old plan.failures

  var is_announced = false
  while not Exec.has_ended(child) {
    if Shutdown.is_requested() { return :stop }

    // If the record can't be read, the evidence that was read last still stands. The plan's own
    // costs are never older than the record's, which a full disk holds back.
    if (record.load(@simulation.store) catch _ { none }) is some(known) {
      if known.phase is :stopping { return :stop }
      plan.history = History {
        ..plan.history,
        lives: known.history.lives,
        current_life: known.history.current_life,
      }
    }

    left = last_save + Duration.from_ms(plan.wait(@simulation.policy)) - Clock.monotonic()
    if left <= 0s { return :save }
    if not replace(edit is_announced, true) { @say("next save in {span(left.ms())}") }
    _ = tasks.sleep(min(left, tick))
  }

  :ended
}

// Asks for a save and tries it. Returns how that went, and when the save was over.
fn Supervisor.checkpoint(self, child: ChildId, edit warned: Set<Text>) -> (Attempt, MonotonicTime) {
  // A save that runs out of time costs at least as much as any that doesn't.
  claim every Supervisor.save(_, _, _) returned saved {
    saved.cost <= max(@simulation.save_timeout, 0s)
      and if last suspension.Watch.has_seen_one returned false {
        result.0.cost == :measured(saved.cost.ms())
      }
  }

  claim every Supervisor.save(_, _, _) failed e {
    if e is NotSaved(:wrote_nothing | :still_open(_) | :still_changing) {
      result.0.outcome is :too_slow
        and if last suspension.Watch.has_seen_one returned false {
          result.0.cost == :measured(@simulation.save_timeout.ms())
        }
    }
  }

  // One that met a suspension has no cost.
  claim if result.0.cost is some(:measured(_)) { last suspension.Watch.has_seen_one returned false }
  claim before record.note(_, event) {
    if event is :saved(:measured(_)) { last suspension.Watch.has_seen_one returned false }
  }

  claim before checkpoints.vet(_, files, _) {
    last Supervisor.save returned saved and files == saved.files
  }

  claim if trial.run returned :too_slow { result.0.outcome is :too_slow }

  var suspensions = suspension.Watch(Exec.pid(child))
  answer = Answer.saved(@save(child, edit warned, edit suspensions)) catch e {
    @say("no checkpoint: {e}")
    if e is NotSaved(reason) and saving.is_timeout(reason) {
      Answer.timed_out
    } else {
      Answer.no_save
    }
  }

  cost = answer.cost(@simulation.save_timeout, suspensions.has_seen_one())
  if cost is some(counted) { @record_cost(answer, counted) }

  // Only now can it be taken for hung, which may take that cost back.
  _ = Activity.change(:saving, :computing)
  saved_at = Clock.monotonic()
  outcome: Outcome = match answer {
    :saved(saved) => checkpoints.vet(@simulation, saved.files, @protected)
    :timed_out => :too_slow
    :no_save => if Exec.has_ended(child) { :cut_short } else { :untried }
  }

  (Attempt { outcome, cost }, saved_at)
}

// How a run answered its save signal.
type Answer = saved(saving.Saved) | timed_out | no_save

fn Answer.cost(self, save_timeout: Duration, met_a_suspension: Bool) -> Cost? {
  match self {
    :saved(saved) => if met_a_suspension { :unmeasured } else { :measured(saved.cost.ms()) }

    // It cost at least this much. Without that, the costliest saves would seem to be free.
    :timed_out => if met_a_suspension { none } else { :measured(save_timeout.ms()) }
    :no_save => none
  }
}

fn Supervisor.record_cost(self, answer: Answer, cost: Cost) {
  if answer is :saved(saved) {
    remark: LogLine = if cost is :unmeasured {
      ", which is left out of the cost, as it was suspended"
    } else {
      ""
    }

    @say("saved in {span(saved.cost.ms())}{remark}")
  } else {
    @remember_timeout() catch e { @say("a hang can't take that cost back: {e}") }
  }

  _ = @note(:saved(cost))
}

// Comes before the save's cost is recorded.
fn Supervisor.remember_timeout(self) {
  if @simulation.hang_time is none { return }
  signs = hanging.signs_now(@simulation)
  if Timeouts.get()?.signs == signs { return }
  Timeouts.set(Timeout { signs, before: record.load(@simulation.store).history })
}

fn Supervisor.save(
  self,
  child: ChildId,
  edit warned: Set<Text>,
  edit suspensions: suspension.Watch,
) -> saving.Saved {
  claim if succeeds { last saving.request returned saved and saved == result }

  folder = io.Folder.open_to_read(@simulation.folder)
  others = OtherFiles(folder, @simulation.checkpoint_and_skipped())
  timeout = @simulation.save_timeout
  var has_said = false
  saved = saving.request(
    child,
    folder,
    @simulation,
    others,
    timeout,
    () => SaveSignal.set(:saving),
    waited => {
      if not suspensions.look() { return false }
      if not replace(edit has_said, true) { @say("its save waits for as long as it's suspended") }

      // A stop can't wait for ever.
      if waited >= timeout and (Shutdown.is_requested() or @is_stopping()) {
        fail NotSaved.still_suspended
      }

      true
    },
  ) catch e {
    if SaveSignal.get() is :saving and not Exec.has_ended(child) { SaveSignal.set(:save_over) }

    // That's how a save looks if `checkpoint` matches none of it.
    if e is NotSaved(reason) and saving.is_timeout(reason) { @warn(others, folder, edit warned) }
    fail e
  }

  SaveSignal.set(:save_over)
  @warn(others, folder, edit warned)
  saved
}

// A file that's been left out of the checkpoint can't be told from a log, so this only warns.
fn Supervisor.warn(self, others: OtherFiles, folder: io.Folder, edit warned: Set<Text>) {
  written = others.written(folder) catch e { return @say("couldn't look for other files: {e}") }
  names = written.filter(name => not warned.has(name))
  if names.is_empty() { return }
  warned.extend(names)
  advice: LogLine =
    "Add what a restart needs to `checkpoint`, and what it can do without to `trial.skip`"
  @say("a resume won't put back {first_few(names)}, which changed during the save. {advice}")
}

// Returns only when it's canceled.
fn Supervisor.end_if_hung(self, child: ChildId) {
  claim if @simulation.hang_time is none { Activity.change never called and exec.stop never called }
  claim before Activity.change(from, _) {
    from is :computing
      and last hanging.wait_for_hang(watched, limit, _) returned true
      and watched == @simulation
      and limit == @simulation.hang_time
  }

  claim before exec.stop(ended, signal, grace) {
    last Activity.change returned true and ended == child and signal is :term and grace == 30s
  }

  while @simulation.hang_time is some(hang_time)
      and hanging.wait_for_hang(
        @simulation,
        hang_time,
        () => @should_compute(child),
        Exec.pid(child),
      ) {
    if not Activity.change(:computing, :hung(hang_time)) { continue }
    @take_back_timeouts() catch e { @say("couldn't take its last saves out of the cost: {e}") }
    _ = exec.stop(child, :term, stop_grace)
    break
  }

  _ = tasks.sleep(forever)
}

fn Supervisor.take_back_timeouts(self) {
  first = Timeouts.get() else return
  if hanging.signs_now(@simulation) != first.signs { return }
  _ = record.note(@simulation.store, :took_back_saves(first.before))
}

// A record that can't be read may hold a request to stop.
fn Supervisor.should_compute(self, child: ChildId) -> Bool {
  known = record.load(@simulation.store) catch _ { return false }
  known.phase is :running
    and not Shutdown.is_requested()
    and Activity.get() is :computing
    and not Exec.has_ended(child)
}

// Records the running time, and how the run ends. It's a task of its own, so that a long copy or
// trial doesn't hold that up.
fn Supervisor.keep_time(self, child: ChildId) {
  // It only records a hang that another task has found.
  claim never uses Activity.change
  claim before record.note(_, event) {
    if event is :ended(:hung, _) { last Activity.get returned :hung(_) }
  }

  var recorded_until = Clock.monotonic(), is_shutdown_recorded = false
  loop {
    status = tasks.limit_waits(tick, () => exec.wait_for_end(child))
    now = Clock.monotonic()
    if status is not :timed_out or now - recorded_until >= heartbeat {
      _ = @note(:ran_for((now - recorded_until).ms()))
      recorded_until = now
    }

    // The coordinator may be killed during the last save, and that mustn't count as a crash.
    if Shutdown.is_requested() and not is_shutdown_recorded {
      is_shutdown_recorded = @note(:shutting_down) or @is_stopping()
    }

    if status is not :timed_out { return @record_end(status) }
  }
}

fn Supervisor.is_stopping(self) -> Bool {
  (record.load(@simulation.store).phase is :stopping) catch _ { false }
}

fn Supervisor.record_end(self, status: exec.StopResult) {
  leftovers = inventory.take_stock(@simulation, is_judged: false) catch _ { Leftovers.unknown }

  // When the machine shuts down, the simulation may get its SIGTERM before the coordinator does.
  if not pause(500ms) { _ = @note(:shutting_down) }

  doing = Activity.get()
  ending: Ending = if doing is :hung(_) {
    :hung
  } else {
    record.ending_given(status, @simulation.signal, SaveSignal.get())
  }

  was_asked = @is_stopping()
  while not @note(:ended(ending, leftovers)) and pause(5s) {}
  if doing is :hung(silence) {
    length = system.unquoted_line(time.format_duration(silence))
    return @say("crashed: it hung, with no sign of life for {length}")
  }

  @say(match ending {
    _ if was_asked => "stopped"
    :finished => "finished"
    :deliberate => "on hold: it {processes.describe(status)}, which looks deliberate"
    :of_save_signal(_) if @is_blocked() => "on hold: {system.unquoted_line(record.killed_by_saves)}"
    :of_save_signal(false) => "it {processes.describe(status)} during a save"
    :crashed | :hung | :with_the_coordinator | :of_save_signal(true) =>
      "crashed: it {processes.describe(status)}"
  })
}

fn Supervisor.is_blocked(self) -> Bool {
  (record.load(@simulation.store).hold is some(:blocked(_))) catch _ { false }
}
