import system { FakeDisk }
import tasks

with Fs, Disk, FileInfo, FileControl = FakeDisk.new()

const merger = Store { folder: "store" }
const crash = Event.ended(:crashed, :ours("torn"))

fn replay(events: [Event]) -> Record {
  for event in events { _ = note(merger, event) }
  load(merger)
}

test "running time adds up across a stop, and ends at a crash" {
  stop = each(Event.shutting_down, Event.held(:stopped))
  record = replay([:starting, :ran_for(5), stop, crash, :released, :starting, :ran_for(2), crash])
  expect record.crashes == 1 and record.history.lives == [7] and record.hold is none
}

test "on a full disk, a run that's found dead has crashed exactly if nobody asked it to stop" {
  _ = replay([:starting])
  if each(false, true) { _ = replay([:shutting_down, crash, :starting]) }  // An earlier stop
  Fs.free_bytes = 0
  events: List<Event> = [:ran_for(5), :saved(9), :shutting_down, crash]
  happened = [events[each(0..3)], events[each(0..4)]]
  for event in happened {
    _ = note(merger, event) catch _ { Record {} }
  }

  Fs.free_bytes = 1 << 20
  expect replay([crash]).crashes == if happened.has(:shutting_down) { 0 } else { 1 }
}

test "a stop that arrives just before the start isn't lost" {
  expect replay([:held(:stopped), :starting]).phase == :stopping
}

test "a run that exits with 0 because it was stopped hasn't finished" {
  expect replay([:starting, :shutting_down, :ended(:finished, :unknown)]).hold is none
  expect replay([:starting, :ended(:finished, :unknown), :held(:stopped)]).hold == :finished
}

test "a plain kill is deliberate, and the kernel's is a crash" {
  expect ending_of(each(:killed(15), :killed(2), :killed(1), :exited(143))) == :deliberate
  expect ending_of(each(:killed(9), :killed(11), :exited(1), :exited(137))) == :crashed
}

test "only files that no dying run left behind get a trial" {
  expect load(merger).treatment("hers") == :try_them
  expect replay([:starting]).treatment("torn") == :keep_them
  expect replay([crash]).treatment("torn") == :replace_them
  expect load(merger).treatment("hers") == :try_them
  expect replay([:left(:being_replaced), crash]).treatment("half restored") == :keep_them
}

test "a run's files are kept until it's known that a trial judged its last save" {
  ended = replay([:starting, :ended(each(Ending.crashed, :deliberate), :unjudged("last"))])
  expect ended.treatment("last") == :keep_them and ended.treatment("hers") == :try_them
  expect replay([:judged]).treatment("last") == :replace_them
  finished = replay([:released, :starting, :ended(:finished, :unjudged("last")), :judged])
  expect finished.treatment("last") == :try_them
}

test "events that arrive at once are all kept" {
  _ = note(merger, :starting)
  events: List<Event> = [:ran_for(1), :saved(9), :held(:stopped), :ran_for(2)]
  record = simulate(only: [], () => {
    _ = tasks.map(events, event => note(merger, event))
    load(merger)
  })

  expect record.history == History { save_costs: [9], current_life: 3 } and record.hold == :stopped
}

test "a damaged record isn't overwritten" {
  Fs.files["store/record.json"] = "nonsense".bytes
  expect note(merger, :starting) fails error.Error { .. }
  expect Fs.files["store/record.json"] == "nonsense"
}
