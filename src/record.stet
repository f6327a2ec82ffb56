// What's remembered about a simulation between runs, and how each event changes that.
import exec
import io
import json { Json }
import unix { SignalKind }
import ./history { Cost, History, Millis }
import ./store { Store }

pub data Record {
  history: History = History {},
  crashes: Size = 0,
  phase: Phase = :idle,
  hold: Hold? = none,
  leftovers: Leftovers = :finished_work,
  home: Home? = none,
  died_of_save_signal: Bool = false,  // the last run did, and it wasn't put on hold for that
  highest_number: Size = 0,  // as of the last rewind, since withdrawn/ may be emptied
  resumed_from: Size? = none,  // the checkpoint that the latest run started from
  crash_row: Size = 0,  // how many runs in a row have resumed from that one and crashed
  unattended_rewinds: Size = 0,
  settings: List<Setting> = [],  // oldest first
}

pub Record is Json { is_saved = true }

// The folder that its checkpoints came from: its real path, and the way there from the store.
pub data Home { path: Text, from_store: Text }

// What `checkpoint` was for the checkpoints from number `first` on.
pub data Setting { first: Size, patterns: List<Text> }

pub type Phase = idle | running | stopping

// Why it isn't to be started until the user says so.
pub type Hold = stopped | finished | blocked(reason: Text)

// What's known about the checkpoint files in the live folder. The inventory says which were left.
// A fingerprint is only there for inventory.stet to recover a missing one by.
pub type Leftovers =
  | finished_work                // they're the user's, or those of a run that went to its end
  | ours(fingerprint: Text)      // a stop, a crash or a restore left files like these
  | unjudged(fingerprint: Text)  // the same, but they may be a good save that got no verdict
  | being_replaced               // nobody saw a restore end
  | unknown                      // nobody saw the run end

pub type Ending =
  | finished
  | deliberate
  | crashed
  | hung  // the coordinator began to end it before any stop was asked for
  | with_the_coordinator
  | of_save_signal(is_crash: Bool)  // it's no crash if it may have been a plain `kill`

// How far a run's latest save signal has got.
pub type Signalled = not_yet | saving | save_over

pub const killed_by_saves =
  "the save signal killed it twice in a row, so have it ignore that signal until it can save"

pub type Event =
  | saved(Cost)
  | took_back_saves(since: History)
  | ran_for(Millis)
  | left(Leftovers)
  | starting(from: Size?)
  | ended(Ending, Leftovers)
  | judged  // the run that has ended made no save since a trial's last verdict
  | held(Hold)
  | shutting_down
  | released
  | lives_in(Home)
  | configured(Setting)
  | rewinding(newest: Size?)
  | rewound(Rewinder, Leftovers)
  | searched  // for an older checkpoint to go back to

pub type Rewinder = user | coordinator

// A shell reports its child's signal as 128 plus its number.
pub fn ending_of(status: exec.StopResult) -> Ending {
  match status {
    :exited(0) => :finished
    :killed(1 | 2 | 15) | :exited(129 | 130 | 143) => :deliberate
    else => :crashed
  }
}

pub fn ending_given(status: exec.StopResult, signal: SignalKind, signalled: Signalled) -> Ending {
  claim result is not :hung
  claim if signalled is :not_yet { result is not :of_save_signal(_) }
  claim if ending_of(status) is :deliberate { not is_crash(result) }

  ending = ending_of(status)
  is_that_signal = status == :killed(signal.number) or status == :exited(128 + signal.number)
  if not is_that_signal or signalled is :not_yet { return ending }
  if ending is :deliberate and signalled is :save_over { return ending }
  :of_save_signal(ending is :crashed)
}

spec fn is_crash(ending: Ending) -> Bool {
  ending is :crashed | :hung | :with_the_coordinator | :of_save_signal(true)
}

// Whether the ending came before any request to stop.
spec fn is_unasked(ending: Ending, phase: Phase) -> Bool {
  phase is :running or (phase is :stopping and ending is :hung)
}

pub fn Record.after(self, event: Event) -> Record {
  // A crash is counted exactly when a run that nobody asked to stop has died.
  claim if event is :ended(ending, _) and is_crash(ending) and is_unasked(ending, @phase) {
    result.crashes == @crashes + 1 and result.history == @history.with_crash()
  } else {
    result.crashes == @crashes and result.history.lives == @history.lives
  }

  // Nor does a stop make the time between crashes look shorter, or a crash leave it waiting.
  claim if result.crashes == @crashes { result.history.current_life >= @history.current_life }
  claim if event is :ended(:crashed | :hung | :with_the_coordinator, _) { result.hold == @hold }

  // The second run in a row that dies of its save signal is the last, but one isn't enough.
  claim if event is :ended(:of_save_signal(_), _) and @phase is :running {
    if @died_of_save_signal {
      result.hold == :blocked(killed_by_saves)
    } else {
      result.died_of_save_signal and result.hold == @hold
    }
  }

  claim if event is :ended(ending, _) and ending is not :of_save_signal(_) and @phase is not :idle {
    not result.died_of_save_signal
  }

  claim if event is not :ended(_, _) { result.died_of_save_signal == @died_of_save_signal }

  // A request to stop lasts until the run has ended.
  claim if event is :held(_) | :shutting_down { result.phase is not :running }
  claim if result.phase is :running and @phase is not :running {
    event is :starting(_) and @hold is none
  }

  // No other event changes whose its checkpoints are.
  claim result.home == if event is :lives_in(home) { home } else { @home }

  // Only a crash of its own lengthens the row, and any other ending starts it again.
  claim if event is :ended(ending, _)
      and ending is :crashed | :hung
      and is_unasked(ending, @phase) {
    result.crash_row == @crash_row + 1
  } else if event is :ended(_, _) and @phase is not :idle {
    result.crash_row == 0
  } else {
    result.crash_row <= @crash_row
  }

  // Crashes are never blamed on another checkpoint.
  claim if result.resumed_from != @resumed_from { result.crash_row == 0 }

  // Only the user can give it more rewinds, and nobody can free a number.
  claim result.unattended_rewinds == match event {
    :released | :rewound(:user, _) => 0
    :rewound(:coordinator, _) => @unattended_rewinds + 1
    else => @unattended_rewinds
  }

  claim result.highest_number >= @highest_number
  claim if event is :rewinding(some(newest)) { result.highest_number >= newest }
  claim if event is :rewinding(_) | :rewound(_, _) {
    result.hold == @hold and result.history == @history
  }

  var next = copy self
  match event {
    :saved(cost) => next.history = @history.with_cost(cost)
    :took_back_saves(since) => next.history = @history.with_saves_of(since)
    :ran_for(time) => next.history = @history.with_running_time(time)
    :left(leftovers) => next.leftovers = leftovers
    :starting(from) => {
      next.follow(from)
      next.phase = if @hold is none { :running } else { :stopping }
      next.leftovers = :unknown
    }
    :ended(ending, leftovers) => {
      if @phase is :idle { return next }
      (next.phase, next.died_of_save_signal) = (:idle, false)
      was_unasked = @phase is :running or ending is :hung
      next.crash_row = if was_unasked and ending is :crashed | :hung { @crash_row + 1 } else { 0 }

      // What that run left has been unknown since its start, unless a rewind has dealt with it.
      if ending is not :with_the_coordinator { next.leftovers = leftovers }
      if was_unasked { next.end_unasked(ending, @died_of_save_signal) }
    }
    :judged => if @leftovers is :unjudged(left) { next.leftovers = :ours(left) }
    :held(hold) => {
      if @hold is not some(:finished) { next.hold = hold }
      if @phase is :running { next.phase = :stopping }
    }
    :shutting_down => if @phase is :running { next.phase = :stopping }
    :released => (next.hold, next.crash_row, next.unattended_rewinds) = (none, 0, 0)
    :lives_in(home) => next.home = home
    :configured(setting) =>
      next.settings = @settings.filter(earlier => earlier.first < setting.first) + [setting]
    :rewinding(newest) => {
      next.highest_number = max(@highest_number, newest else 0)
      next.follow(newest)  // Or a rewind that's cut short could revive an older checkpoint's row.
    }
    :rewound(rewinder, leftovers) => {
      (next.leftovers, next.crash_row) = (leftovers, 0)
      next.unattended_rewinds = if rewinder is :user { 0 } else { @unattended_rewinds + 1 }
    }
    :searched => next.crash_row = 0
  }

  next
}

// A row of crashes belongs to one checkpoint.
fn Record.follow(edit self, checkpoint: Size?) {
  if checkpoint != @resumed_from { (@resumed_from, @crash_row) = (checkpoint, 0) }
}

fn Record.end_unasked(edit self, ending: Ending, last_died_of_signal: Bool) {
  match ending {
    :finished => (@hold, @leftovers) = (:finished, :finished_work)
    :deliberate => @hold = :stopped
    :crashed | :hung | :with_the_coordinator => @count_crash()
    :of_save_signal(is_a_crash) => {
      if is_a_crash { @count_crash() }
      if last_died_of_signal {
        @hold = :blocked(killed_by_saves)
      } else {
        @died_of_save_signal = true
      }
    }
  }
}

fn Record.count_crash(edit self) { (@history, @crashes) = (@history.with_crash(), @crashes + 1) }

// What `checkpoint` was when that one was saved, if it's known.
pub fn Record.patterns_of(self, number: Size) -> List<Text>? {
  @settings.last_where(setting => setting.first <= number)?.patterns
}

// How many crashes in a row from one checkpoint the coordinator goes back after.
pub type RowLength = Int where 1 <= it

// What to do, before a start, about the latest crashes.
pub type Remedy = carry_on | search | hold

pub fn Record.remedy(self, rewind_after: RowLength, newest: Size) -> Remedy {
  claim (result is not :carry_on) == (@resumed_from == newest and @crash_row >= rewind_after)
  claim if result is not :carry_on { (result is :hold) == (@unattended_rewinds >= 2) }

  if @resumed_from != newest or @crash_row < rewind_after { return :carry_on }
  if @unattended_rewinds < 2 { :search } else { :hold }
}

pub fn load(store: Store) -> Record { with_any_stop(store, store.load<Record>(:record)) }

// A stop is marked by a file's absence too, since the record may have had no room for it.
fn with_any_stop(store: Store, take saved: Record?) -> Record {
  known = saved else return Record {}
  if io.exists(store.path(:no_stop)) { known } else { known.after(:shutting_down) }
}

// Saves the event durably, and returns the new record. The coordinator's tasks and the user's
// commands take turns.
pub fn note(store: Store, event: Event) -> Record {
  claim before io.update(path, _) { path == store.path(:record) }
  claim before io.save(path, _, _) { path == store.path(:no_stop) }
  claim before io.remove_tree(path, _) { path == store.path(:no_stop) }
  claim never uses files except [files.read, io.make_folders, io.update, io.save, io.remove_tree]

  var latest = Record {}
  io.make_folders(store.folder)

  // Removing a file takes no room, so a stop is remembered even if the record can't be saved.
  if event is :starting(_) { io.save(store.path(:no_stop), "") }
  if event is :shutting_down { io.remove_tree(store.path(:no_stop)) }
  io.update(store.path(:record), saved => {
    known = saved.map(contents => store.decode<Record>(:record, contents))
    latest = with_any_stop(store, known).after(event)
    json.encode(latest).into_bytes()
  })

  latest
}
