// Asks a live run for each save as it falls due, and has it tried.
import exec { Exec }
import io
import tasks
import ./checkpoints
import ./history { Cost, History }
import ./live_run { Activity, Run, stop_grace }
import ./other_files { OtherFiles }
import ./record
import ./report { span }
import ./saving { NotSaved }
import ./schedule { Attempt, Outcome, Schedule }
import ./shutdown { Shutdown, tick }
import ./suspension
import ./timeouts
import ./trial

type Cue = save | stop | ended

// Returns when the run has ended, with whether any of its checkpoints was proven.
pub fn keep_checkpointing(run: Run, edit plan: Schedule, edit warned: Set<Text>) -> Bool {
  // Each save has a cue of its own.
  claim before checkpoint(_, _) {
    last wait_for_cue returned cue
      and cue is not :ended
      and wait_for_cue.calls.size == checkpoint.calls.size + 1
  }

  // This never takes a run for hung.
  claim before Activity.change(_, to) { to is not :hung(_) }
  claim before exec.stop(_, signal, _) {
    if signal is :term { last wait_for_cue returned :stop }
  }

  // The next wait starts from the end of that save, and allows for how it went.
  claim before wait_for_cue(_, used, since) {
    if last checkpoint returned (attempt, saved_at) { since == saved_at and used.reflects(attempt) }
  }

  var last_save = Clock.monotonic(), has_proven = false
  loop {
    cue = wait_for_cue(run, edit plan, last_save)
    if cue is :ended or not Activity.change(:computing, :saving) { break }
    if cue is :stop { run.say("saving once more before it stops") }
    (attempt, saved_at) = checkpoint(run, edit warned)
    (plan, last_save) = (plan.after(attempt), saved_at)
    if attempt.outcome is :proven { has_proven = true }
    if cue is :stop {
      _ = exec.stop(run.child, :term, stop_grace)
      break
    }
  }

  has_proven
}

fn wait_for_cue(run: Run, edit plan: Schedule, last_save: MonotonicTime) -> Cue {
  claim if result is :save {
    last Clock.monotonic returned now
      and now >= last_save + Duration.from_ms(plan.wait(run.simulation.policy))
  }

  claim if result is :stop {
    Shutdown.is_requested returned true
      or (last record.load returned known and known.phase is :stopping)
  }

  // No cost or retry is forgotten meanwhile.
  claim plan.history.save_costs == old plan.history.save_costs
  claim plan.is_retry == old plan.is_retry and plan.failures == old plan.failures

  var is_announced = false
  while not Exec.has_ended(run.child) {
    if Shutdown.is_requested() { return :stop }

    // If the record can't be read, the evidence that was read last still stands. The plan's own
    // costs are never older than the record's, which a full disk holds back.
    if (record.load(run.simulation.store) catch _ { none }) is some(known) {
      if known.phase is :stopping { return :stop }
      plan.history = History {
        ..plan.history,
        lives: known.history.lives,
        current_life: known.history.current_life,
      }
    }

    left = last_save + Duration.from_ms(plan.wait(run.simulation.policy)) - Clock.monotonic()
    if left <= 0s { return :save }
    if not replace(edit is_announced, true) { run.say("next save in {span(left.ms())}") }
    _ = tasks.sleep(min(left, tick))
  }

  :ended
}

// Asks for a save and tries it. Returns how that went, and when the save was over.
fn checkpoint(run: Run, edit warned: Set<Text>) -> (Attempt, MonotonicTime) {
  // A save that runs out of time costs at least as much as any that doesn't.
  claim every save(_, _) returned saved {
    saved.cost <= max(run.simulation.save_timeout, 0s)
      and if last suspension.Watch.has_seen_one returned false {
        result.0.cost == :measured(saved.cost.ms())
      }
  }

  claim every save(_, _) failed e {
    if e is NotSaved(:wrote_nothing | :still_open(_) | :still_changing) {
      result.0.outcome is :too_slow
        and if last suspension.Watch.has_seen_one returned false {
          result.0.cost == :measured(run.simulation.save_timeout.ms())
        }
    }
  }

  // One that met a suspension has no cost.
  claim if result.0.cost is some(:measured(_)) { last suspension.Watch.has_seen_one returned false }
  claim before record.note(_, event) {
    if event is :saved(:measured(_)) { last suspension.Watch.has_seen_one returned false }
  }

  claim before checkpoints.vet(_, files, _) { last save returned saved and files == saved.files }

  claim if trial.run returned :too_slow { result.0.outcome is :too_slow }

  var suspensions = suspension.Watch(Exec.pid(run.child))
  answer = Answer.saved(save(run, edit warned, edit suspensions)) catch e {
    run.say("no checkpoint: {e}")
    if e is NotSaved(reason) and saving.is_timeout(reason) {
      Answer.timed_out
    } else {
      Answer.no_save
    }
  }

  cost = answer.cost(run.simulation.save_timeout, suspensions.has_seen_one())
  if cost is some(counted) { record_cost(run, answer, counted) }

  // Only now can it be taken for hung, which may take that cost back.
  _ = Activity.change(:saving, :computing)
  saved_at = Clock.monotonic()
  outcome: Outcome = match answer {
    :saved(saved) => checkpoints.vet(run.simulation, saved.files, run.protected)
    :timed_out => :too_slow
    :no_save => if Exec.has_ended(run.child) { :cut_short } else { :untried }
  }

  (Attempt { outcome, cost }, saved_at)
}

// How a run answered its save signal.
type Answer = saved(saving.Saved) | timed_out | no_save

fn Answer.cost(self, save_timeout: Duration, met_a_suspension: Bool) -> Cost? {
  match self {
    :saved(saved) => if met_a_suspension { :unmeasured } else { :measured(saved.cost.ms()) }

    // It cost at least this much. Without that, the costliest saves would seem to be free.
    :timed_out => if met_a_suspension { none } else { :measured(save_timeout.ms()) }
    :no_save => none
  }
}

fn record_cost(run: Run, answer: Answer, cost: Cost) {
  if answer is :saved(saved) {
    remark: LogLine = if cost is :unmeasured {
      ", which is left out of the cost, as it was suspended"
    } else {
      ""
    }

    run.say("saved in {span(saved.cost.ms())}{remark}")
  } else {
    timeouts.remember(run)
  }

  _ = run.note(:saved(cost))
}

fn save(run: Run, edit warned: Set<Text>, edit suspensions: suspension.Watch) -> saving.Saved {
  claim if succeeds { last saving.Request.wait returned saved and saved == result }
  claim before saving.Request.wait(request, _, watched) {
    last saving.request returned sent and identical(sent, request) and watched is not none
  }

  simulation = run.simulation
  folder = io.Folder.open_to_read(simulation.folder)
  others = OtherFiles(folder, simulation.checkpoint_and_skipped())
  request = saving.request(run.child, folder, simulation)
  Activity.set_signalled(:saving)
  var has_said = false
  saved = request.wait(simulation.save_timeout, others, waited => {
    if not suspensions.look() { return false }
    if not replace(edit has_said, true) { run.say("its save waits for as long as it's suspended") }

    // A stop can't wait for ever.
    if waited >= simulation.save_timeout and (Shutdown.is_requested() or run.is_stopping()) {
      fail NotSaved.still_suspended
    }

    true
  }) catch e {
    if not Exec.has_ended(run.child) { Activity.set_signalled(:save_over) }

    // That's how a save looks if `checkpoint` matches none of it.
    if e is NotSaved(reason) and saving.is_timeout(reason) {
      others.warn(simulation.name, folder, edit warned)
    }

    fail e
  }

  Activity.set_signalled(:save_over)
  others.warn(simulation.name, folder, edit warned)
  saved
}
