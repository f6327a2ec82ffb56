// A child and its descendants, as /proc shows them.
import codec
import error
import exec
import io
import system
import unix { ProcessControl, SignalKind }

data Status {
  pid: Int,
  parent: Int,
  caught: u64,  // a bit for each signal
  blocked: u64,
  is_suspended: Bool,
  memory: i128,  // the bytes that it has in RAM, apart from cached files
}

fn parse_mask(hex: Str) -> u64? { (try codec.from_hex(hex)).be64(0) }

fn parse_status(pid: Int, text: Str) -> Status? {
  fields = Map.of(text.lines(), line => {
    (name, rest) = line.cut(':')
    (Text(name), Text((rest else "").trim().trim_suffix(" kB")))
  })

  caught = try parse_mask(try fields.get("SigCgt"))
  blocked = try parse_mask(try fields.get("SigBlk"))

  // A process that's exiting has no lines for memory.
  kilobytes = ["RssAnon", "RssShmem"].sum(name => i128((fields.get(name) else "").to_int() else 0))
  parent = try (try fields.get("PPid")).to_int()
  is_suspended = (fields.get("State") else "").get(0) is some('T' | 't')
  Status { pid, parent, caught, blocked, is_suspended, memory: kilobytes * 1024 }
}

fn status_of(pid: Int) -> Status? { parse_status(pid, read_detail(pid, "status")) }

fn all_processes() -> List<Status> {
  io.list_names("/proc").filter_map(name => status_of(try name.to_int()))
}

// Goes down from `root`, but not below a process for which `is_last` holds.
fn descend(processes: [Status], root: Int, is_last: fn(Status) -> Bool) -> List<Status> {
  var found = processes.filter(process => process.pid == root), next = 0
  while found.get(next) is some(process) {
    next += 1
    if is_last(process) { continue }
    parent = process.pid
    found.append(processes.filter(child => child.parent == parent and child.pid != root))
  }

  found
}

fn has_signal(mask: u64, signal: SignalKind) -> Bool { ((mask >> (signal.number - 1)) & 1) == 1 }

// A program that blocks the signal reads it when it's ready. But a shell or libc blocks every
// signal while it forks, which on a busy machine can last, and would then die of this one.
fn Status.handles(self, signal: SignalKind) -> Bool {
  if has_signal(@caught, signal) { return true }
  blocks_everything = has_signal(@blocked, :segv)
  has_signal(@blocked, signal) and (not blocks_everything or has_thread_in_sigwait(@pid))
}

// With an EXIT trap, bash catches each fatal signal but SIGPROF, to clean up before it dies of it.
fn Status.has_exit_trap(self) -> Bool {
  has_signal(@caught, :segv) and has_signal(@caught, :vtalrm) and not has_signal(@caught, :prof)
}

fn has_thread_in_sigwait(pid: Int) -> Bool {
  threads = io.list_names(system.any_path("/proc/{pid}/task")) catch _ { return false }
  threads.any(thread => read_detail(pid, "task/{thread}/wchan").contains("sigtimedwait"))
}

// It's empty if the process has just exited, or is hidden from this user.
fn read_detail(pid: Int, name: Str) -> Text {
  (io.read(system.any_path("/proc/{pid}/{name}")) catch _ { return "" }).utf8_lossy()
}

pub fn has_argument(pid: Int, argument: Str) -> Bool {
  read_detail(pid, "cmdline").split(0).has(argument)
}

// The outermost processes that handle the signal. So it passes over a wrapper script, which it
// would kill, and goes to mpirun, which forwards it. An EXIT trap hides whether a script has a trap
// for the signal too, so such a script is the last resort.
fn listeners(processes: [Status], root: Int, signal: SignalKind) -> List<Int> {
  sure =
    outermost(processes, root, process => process.handles(signal) and not process.has_exit_trap())
  if sure.is_empty() {
    outermost(processes, root, process => process.handles(signal))
  } else {
    sure
  }
}

fn outermost(processes: [Status], root: Int, is_wanted: fn(Status) -> Bool) -> List<Int> {
  descend(processes, root, is_wanted).filter(is_wanted).map(process => process.pid)
}

// Returns false, and sends nothing, if no process is ready for the signal yet.
pub fn signal_if_handled(root: Int, signal: SignalKind) -> Bool {
  pids = listeners(all_processes(), root, signal)
  pids.count(pid => pid > 1 and ProcessControl.signal(pid, signal) is :done) > 0
}

// A child that's started as a tree has a parent of its own, which adopts its orphans.
fn family_of(processes: [Status], child: Int) -> List<Status> {
  tracker = processes.first_where(process => process.pid == child)?.parent else return []
  roots = processes.filter(process => process.parent == tracker)
  roots.flat_map(root => descend(processes, root.pid, _ => false))
}

pub fn memory_in_use(child: Int) -> i128 {
  family_of(all_processes(), child).sum(process => process.memory)
}

// A child's processes, to be looked at often. It skips the machine's others, which may be
// thousands, once it has found each outside twice. Once isn't enough, as its parent may be exiting.
pub type Family { child: Int, suspects: Set<Int> = Set(), strangers: Set<Int> = Set() }

pub fn Family.new(child: Int) -> Family { Family { child } }

pub fn Family.has_suspended_process(edit self) -> Bool {
  pids = (io.list_names("/proc") catch _ { return false }).filter_map(name => name.to_int())
  @strangers = @strangers.intersection(Set.of(pids))
  processes = pids.filter(pid => not @strangers.has(pid)).filter_map(pid => status_of(pid))
  members = family_of(processes, @child)
  if members.is_empty() { return false }

  inside = Set.of(members.map(process => process.pid))
  outside = Set.of(processes.map(process => process.pid)).difference(inside)
  @strangers.add_all(outside.intersection(@suspects))
  @suspects = outside
  members.any(process => process.is_suspended)
}

pub fn start(command: Command, options: exec.Start) -> exec.Child {
  match exec.start(command, options) {
    :started(child) => child
    :not_runnable => fail error.other("the command isn't a program")
    :failed(reason) => fail error.other("the command can't be run: {reason}")
  }
}

pub fn describe(ending: exec.StopResult) -> LogLine {
  match ending {
    :exited(code) => "exited with {code}"
    :killed(signal) => "was killed by signal {signal}"
    :gone | :timed_out => "was stopped"
  }
}
