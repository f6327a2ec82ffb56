// A child and its descendants, as /proc shows them.
import codec
import error
import exec
import io
import system
import tasks
import unix { ProcessControl, SignalKind }

data Status {
  pid: Int,
  parent: Int,
  handled: u64,  // a bit for each signal that it catches, or blocks in order to read it itself
  memory: Int,   // the bytes that it has in RAM, apart from cached files
}

fn parse_mask(hex: Str) -> u64? { (try codec.from_hex(hex)).be64(0) }

fn parse_status(pid: Int, text: Str) -> Status? {
  fields = Map.of(text.lines(), line => {
    (name, rest) = line.cut(':')
    (Text(name), Text((rest else "").trim().trim_suffix(" kB")))
  })

  caught = try parse_mask(try fields.get("SigCgt"))
  blocked = try parse_mask(try fields.get("SigBlk"))

  // A process that's exiting has no lines for memory.
  kilobytes = ["RssAnon", "RssShmem"].sum(name => (fields.get(name) else "").to_int() else 0)
  parent = try (try fields.get("PPid")).to_int()
  Status { pid, parent, handled: caught | blocked, memory: kilobytes * 1024 }
}

fn all_processes() -> List<Status> {
  io.list_names("/proc").filter_map(name => {
    pid = try name.to_int()

    // It may have just exited, or be another user's.
    status = io.read(system.any_path("/proc/{pid}/status")) catch _ { return none }
    parse_status(pid, status.utf8_lossy())
  })
}

// Goes down from `root`, but not below a process for which `is_last` holds.
fn descend(processes: [Status], root: Int, is_last: fn(Status) -> Bool) -> List<Status> {
  var found = processes.filter(process => process.pid == root), next = 0
  while found.get(next) is some(process) {
    next += 1
    if is_last(process) { continue }
    parent = process.pid
    found.append(processes.filter(child => child.parent == parent and child.pid != root))
  }

  found
}

fn Status.handles(self, signal: SignalKind) -> Bool { ((@handled >> (signal.number - 1)) & 1) == 1 }

// The outermost processes that handle the signal. So it passes over a wrapper script, which it
// would kill, and goes to mpirun, which forwards it.
fn listeners(processes: [Status], root: Int, signal: SignalKind) -> List<Int> {
  reached = descend(processes, root, process => process.handles(signal))
  reached.filter(process => process.handles(signal)).map(process => process.pid)
}

// Returns false, and sends nothing, if no process is ready for the signal yet.
pub fn signal_if_handled(root: Int, signal: SignalKind) -> Bool {
  // It takes two looks, because a shell blocks every signal for a moment as it forks.
  pids = listeners(all_processes(), root, signal)
  _ = tasks.sleep(20ms)
  if pids != listeners(all_processes(), root, signal) { return false }
  pids.count(pid => pid > 1 and ProcessControl.signal(pid, signal) is :done) > 0
}

pub fn memory_in_use(root: Int) -> Int {
  descend(all_processes(), root, _ => false).sum(process => process.memory)
}

pub fn start(command: Command, options: exec.Start) -> exec.Child {
  match exec.start(command, options) {
    :started(child) => child
    :not_runnable => fail error.other("the command isn't a program")
    :failed(reason) => fail error.other("the command can't be run: {reason}")
  }
}

pub fn describe(ending: exec.StopResult) -> LogLine {
  match ending {
    :exited(code) => "exited with {code}"
    :killed(signal) => "was killed by signal {signal}"
    :gone | :timed_out => "was stopped"
  }
}
