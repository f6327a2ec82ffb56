import error
import system { FakeDisk }
import tasks
import ./inventory { Change }
import ./treatment { Treatment }

with Fs, Disk, FileInfo, FileControl = FakeDisk.new()

const merger = Store { folder: "store" }
const crash = Event.ended(:crashed, :ours("torn"))

fn replay(events: [Event]) -> Record {
  for event in events { _ = note(merger, event) }
  load(merger)
}

test "running time adds up across a stop, and ends at a crash" {
  stop = each(Event.shutting_down, Event.held(:stopped))
  record = replay([
    :starting(none),
    :ran_for(5),
    stop,
    crash,
    :released,
    :starting(none),
    :ran_for(2),
    crash,
  ])
  expect record.crashes == 1 and record.history.lives == [7] and record.hold is none
}

test "on a full disk, a run that's found dead has crashed exactly if nobody asked it to stop" {
  _ = replay([:starting(none)])
  if each(false, true) { _ = replay([:shutting_down, crash, :starting(none)]) }  // An earlier stop
  Fs.free_bytes = 0
  events: List<Event> = [:ran_for(5), :saved(:measured(9)), :shutting_down, crash]
  happened = [events[each(0..3)], events[each(0..4)]]
  for event in happened {
    _ = note(merger, event) catch _ { Record {} }
  }

  Fs.free_bytes = 1 << 20
  expect replay([crash]).crashes == if happened.has(:shutting_down) { 0 } else { 1 }
}

test "a stop that arrives just before the start isn't lost" {
  expect replay([:held(:stopped), :starting(none)]).phase == :stopping
}

test "a run that exits with 0 because it was stopped hasn't finished" {
  expect replay([:starting(none), :shutting_down, :ended(:finished, :unknown)]).hold is none
  expect replay([:starting(none), :ended(:finished, :unknown), :held(:stopped)]).hold == :finished
}

test "a plain kill is deliberate, and the kernel's is a crash" {
  expect ending_of(each(:killed(15), :killed(2), :killed(1), :exited(143))) == :deliberate
  expect ending_of(each(:killed(9), :killed(11), :exited(1), :exited(137))) == :crashed
}

fn Record.treatment(self, change: Change) -> Treatment {
  treatment.decide(@leftovers, :files(change, true))
}

test "only files that no dying run left behind get a trial" {
  expect load(merger).treatment(:put_her_own) == :try_them
  expect replay([:starting(none)]).treatment(:untouched) == :keep_them
  expect replay([crash]).treatment(:untouched) == :replace_them
  expect load(merger).treatment(:put_her_own) == :try_them
  expect replay([:left(:being_replaced), crash]).treatment(:untouched) == :keep_them
}

test "a run's files are kept until it's known that a trial judged its last save" {
  ended = replay([:starting(none), :ended(each(Ending.crashed, :deliberate), :unjudged("last"))])
  expect ended.treatment(:untouched) == :keep_them and ended.treatment(:put_her_own) == :try_them
  expect replay([:judged]).treatment(:untouched) == :replace_them
  finished = replay([:released, :starting(none), :ended(:finished, :unjudged("last")), :judged])
  expect finished.treatment(:untouched) == :try_them
}

test "events that arrive at once are all kept" {
  _ = note(merger, :starting(none))
  events: List<Event> = [:ran_for(1), :saved(:measured(9)), :held(:stopped), :ran_for(2)]
  record = simulate(only: [], () => {
    _ = tasks.map(events, event => note(merger, event))
    load(merger)
  })

  expect record.history == History { save_costs: [9], current_life: 3 } and record.hold == :stopped
}

test "a damaged record isn't overwritten" {
  Fs.files["store/record.json"] = "nonsense".bytes
  expect note(merger, :starting(none)) fails error.Error { .. }
  expect Fs.files["store/record.json"] == "nonsense"
}

fn crash_from(checkpoint: Size?) -> Record { replay([:starting(checkpoint), crash]) }

test "a row is full when that many runs have crashed from the newest checkpoint" {
  expect crash_from(each(none, 6)).remedy(1, 7) == :carry_on
  expect crash_from(7).remedy(2, 7) == :carry_on
  full = crash_from(7)
  expect full.remedy(each(1, 2), 7) == :search
  expect full.remedy(3, 7) == :carry_on and full.remedy(2, 8) == :carry_on
}

test "a hang is recorded just as a crash is" (known: Record) {
  running = Record { ..known, phase: :running, crashes: 3, crash_row: 1, history: History {} }
  expect running.after(:ended(:hung, :ours("torn"))) == running.after(crash)
}

test "a stop that comes while a hung run is being ended doesn't take the crash back" {
  known = replay([:starting(7), :held(:stopped), :ended(:hung, :unknown)])
  expect known.crashes == 1 and known.crash_row == 1 and known.hold == :stopped
}

test "any other ending of a run starts the row again" {
  _ = crash_from(7)
  ending: Ending = each(
    :finished,
    :deliberate,
    :with_the_coordinator,
    :of_save_signal(true),
    :of_save_signal(false),
    :crashed,
  )

  _ = replay([:starting(7)])
  if ending is :crashed { _ = replay([:shutting_down]) }
  _ = replay([:ended(ending, :unknown)])
  expect load(merger).remedy(1, 7) == :carry_on
}

test "the third full row is held, whatever is proven meanwhile, until she steps in" {
  for checkpoint in [7, 8] {
    expect crash_from(checkpoint).remedy(1, checkpoint) == :search
    expect replay([:searched]).remedy(1, checkpoint) == :carry_on
    expect crash_from(checkpoint).remedy(1, checkpoint) == :search
    _ = replay([:rewinding(checkpoint), :rewound(:coordinator, :unknown)])
  }

  expect crash_from(9).remedy(1, 9) == :hold
  expect replay([each(Event.released, :rewound(:user, :unknown))]).remedy(1, 9) == :carry_on
  expect crash_from(9).remedy(1, 9) == :search
}

// The run proved 8 before it crashed.
test "a rewind that's cut short doesn't set off a search from the chosen checkpoint" {
  _ = crash_from(7)
  expect replay([:rewinding(8)]).remedy(1, 7) == :carry_on
}
