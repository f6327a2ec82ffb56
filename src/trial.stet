// A short restart from the candidate checkpoint, to see whether it can be trusted.
must only panic explicitly

import error
import exec { ChildId, Exec }
import io
import json
import system
import tasks
import unix { Machine, Process }
import ./config { Simulation }
import ./copying
import ./fence { Fence }
import ./listing { Selection }
import ./processes
import ./saving { NotSaved }
import ./scratch

pub type Verdict = passed | failed(LogLine) | too_slow | out_of_room | broke_down(LogLine)

// Says how it went, in the log's words. `subject` is what took too long, if that's how.
pub fn Verdict.describe(self, simulation: Simulation, subject: LogLine = "it") -> LogLine {
  match self {
    :passed => "{subject} passed"
    :failed(reason) | :broke_down(reason) => reason
    :too_slow => "{subject} took longer than {simulation.trial.time_limit}"
    :out_of_room => "half of the room on the store's disk went during its trial"
  }
}

// It fails if no trial could be held, which says nothing about the candidate. `protected` has the
// store and every simulation's folder, and `cleared` is what a resume from it would clear.
pub fn run(simulation: Simulation, protected: [Path], cleared: Selection) -> Verdict {
  claim if succeeds and result is :passed { exercise returned :passed }
  claim before exercise(_, _, folder) { last scratch.prepare returned copied and folder == copied }

  // Only the user's own command can count against a checkpoint.
  claim if succeeds and result is :failed(_) | :too_slow { last Fence.was_tried returned true }

  // All that it starts is this program's `confine`, on a fence that it has just written.
  claim never uses Exec.spawn except [exec.start]
  claim before exec.start(command, _) {
    last make_fence(simulation, protected, _) returned limits
      and command == exec.any_program("/proc/self/exe", ["confine", fence_file(limits.scratch)])
      and last io.save(file, contents, _) returned _
      and file == simulation.store.path(:fence)
      and contents == json.encode(limits)
  }

  memory_limit = simulation.trial.memory_limit else half_of_memory()
  folder = scratch.prepare(simulation, cleared)
  room = copying.room_in(folder) else 0
  limits = make_fence(simulation, protected, memory_limit)
  child = start(simulation, folder, limits)
  (verdict, breach) = tasks.race(
    () => exercise(child.id(), simulation, folder) catch e { Verdict.broke_down("{e}") },
    () => wait_for_breach(child.id(), simulation, memory_limit, room / 2),
  )

  _ = exec.stop(child, :kill, 10s)
  outcome = breach else verdict
  if outcome is not :failed(_) | :too_slow or limits.was_tried() { return outcome }
  reason = outcome.describe(simulation)
  :broke_down("the coordinator didn't get as far as the command: {reason}{printed(simulation)}")
}

// What `confine` had to say, since its log isn't kept.
fn printed(simulation: Simulation) -> LogLine {
  text = (io.read(simulation.store.path(:trial_log)) catch _ { return "" }).utf8_lossy()
  if text.is_blank() { "" } else { " ({system.unquoted_line(text.trim().first_bytes(1000))})" }
}

fn half_of_memory() -> Int {
  :ok(memory) = Machine.memory() else fail error.other("can't tell how much memory there is")
  memory.total / 2
}

fn make_fence(simulation: Simulation, protected: [Path], memory_limit: Int) -> Fence {
  claim if succeeds {
    any io.real_path(of) returned path {
      of == simulation.store.path(:scratch) and result.scratch == path
    }
  }

  claim if succeeds { result.shared_memory == simulation.trial.shared_memory }
  claim if succeeds {
    result.command == (simulation.trial.command else simulation.restart)
  }

  live = io.real_path(simulation.folder)

  // An older checkpoint's files may have other names than the live one's.
  candidate = simulation.checkpoint.list(io.Folder.open_to_read(simulation.store.path(:candidate)))
  latest = simulation.checkpoint.list(io.Folder.open_to_read(simulation.folder))
  names = candidate.names().union(latest.names())
  roots = names.keys().filter(name => not names.has(listing.parent_of(name)))
  Fence {
    scratch: io.real_path(simulation.store.path(:scratch)),
    hidden: roots.map(name => "{live}/{name}") + [io.real_path(simulation.store.folder)],
    protected: protected.filter(path => io.exists(path)).map(path => io.real_path(path)),
    shared_memory: simulation.trial.shared_memory,
    memory_limit,
    command: simulation.trial.command else simulation.restart,
  }
}

// The same step as the nice command's. At 19, a trial would get 1% of a processor on a machine that
// the live run keeps busy, and would never finish in time.
fn low_priority() -> i8 {
  :ok(own) = Process.priority() else fail error.other("can't tell this program's priority")
  if not (-20 <= own <= 19) { panic("the kernel's niceness is from -20 to 19") }
  i8(min(own + 10, 19))
}

fn fence_file(scratch_path: Str) -> Text { "{scratch_path}/fence.json" }

fn start(simulation: Simulation, folder: Path, limits: Fence) -> exec.Child {
  top = simulation.store.path(:scratch)
  io.make_folders("{top}/tmp", durable: false)
  io.save(simulation.store.path(:fence), json.encode(limits), durable: false)
  options = exec.Start {
    folder,
    output: :file(simulation.store.path(:trial_log), :append),
    error: :same_as_output,
    group: :tree(0s),
    priority: low_priority(),
    env: [
      exec.Variable { name: "TMPDIR", value: "{limits.scratch}/tmp" },
      exec.Variable { name: "CHECKPOINT_TRIAL", value: "1" },
    ],
  }

  command = exec.any_program("/proc/self/exe", ["confine", fence_file(limits.scratch)])
  processes.start(command, options)
}

// The kernel limits each process's memory, and this limits their total. It also keeps `least_room`
// on the disk for the live run. It returns none when it's canceled.
fn wait_for_breach(
  child: ChildId,
  simulation: Simulation,
  memory_limit: Int,
  least_room: Int,
) -> Verdict? {
  claim result != :passed

  deadline = Clock.monotonic() + simulation.trial.time_limit
  while tasks.sleep(500ms) is :woke {
    if Clock.monotonic() >= deadline { return :too_slow }
    copying.check_room(simulation.store.folder, least_room) catch _ {
      if tasks.is_canceled() { break }
      return :out_of_room
    }

    memory = processes.memory_in_use(Exec.pid(child)) catch e {
      if tasks.is_canceled() { break }
      return :broke_down("its memory couldn't be measured: {e}")
    }

    if memory > memory_limit {
      return :failed("it used more than {copying.size_text(memory_limit)}")
    }
  }

  none
}

// Being alive proves nothing, since a program can hang on a bad file. Nor does the restart
// command's exit code, since many codes exit with 0 when they refuse one.
fn exercise(child: ChildId, simulation: Simulation, folder: Path) -> Verdict {
  claim if succeeds and result is :passed {
    if simulation.trial.command is none {
      saving.Request.wait returned _
    } else {
      exec.wait_for_end returned :exited(0)
    }
  }

  claim if succeeds and result is :failed(_) {
    last exec.wait_for_end returned ending and ending is :exited(_) | :killed(_)
  }

  // It's the trial's own save that counts, and not one that the live run makes meanwhile.
  claim before saving.request(asked, watched, _) {
    asked == child and any io.Folder.open_to_read(path) returned opened {
      path == folder and identical(opened, watched)
    }
  }

  claim before saving.Request.wait(request, _, _) {
    last saving.request returned sent and identical(sent, request)
  }

  trial = simulation.trial
  if trial.command is not none {
    ending = exec.wait_for_end(child)
    return if ending is :exited(0) { :passed } else { failure(ending, "") }
  }

  // Until it has become the simulation, the child is this program, which blocks most signals.
  fence_path = fence_file(io.real_path(simulation.store.path(:scratch)))
  while processes.has_argument(Exec.pid(child), fence_path) and tasks.sleep(20ms) is :woke {}

  var pause = trial.run_time, has_answered = false
  loop {
    ending = tasks.limit_waits(pause, () => exec.wait_for_end(child))
    if ending is not :timed_out or tasks.is_canceled() {
      return failure(ending, " before it had saved again")
    }

    pause = 200ms
    watched = io.Folder.open_to_read(folder)
    has_rewritten_all = {
      request = saving.request(child, watched, simulation)
      request.wait_in_trial(trial.time_limit).files.has_rewritten_all(request.before)
    } catch NotSaved(reason) {
      if saving.is_timeout(reason) { return :too_slow }
      continue
    }

    // A backup that's made while it loads looks like an answer, but leaves the original alone.
    if has_answered or has_rewritten_all { return :passed }
    has_answered = true
  }
}

fn failure(ending: exec.StopResult, when: LogLine) -> Verdict {
  if ending is :gone | :timed_out {
    return :broke_down("the coordinator lost track of its trial")
  }

  :failed("it {processes.describe(ending)}{when}")
}
