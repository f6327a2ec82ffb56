// What keeps a trial away from the live run. A scratch copy isn't enough, since a parameter file
// often names the live folder by its full path.
import error
import exec
import io
import json { Json }
import settings
import system
import unix { ProcessControl, Resource }
import ./confinement { Confinement }
import ./listing

// The paths are absolute, and have no links in them.
pub data Fence {
  scratch: Text,          // the only place that it may write, apart from devices
  hidden: List<Text>,     // what it can't even read, so that it can't pass on the wrong checkpoint
  protected: List<Text>,  // what it can't write, even if it's in /dev/shm
  shared_memory: Bool,    // whether the user lets it write the rest of /dev/shm
  memory_limit: Int,
  command: List<Text>,
}

pub Fence is Json

pub fn check_kernel() {
  // Earlier versions let a process truncate any file.
  if Confinement.landlock_version() < 3 {
    fail error.other("trials need Linux 6.2 or later with Landlock on, to protect the live files")
  }
}

// A process can only restrict itself, so a trial begins as another copy of this program. That calls
// this, and becomes the fence's command. It only ever fails.
pub fn enter(file: Path) {
  claim before exec.replace(_, _) { Confinement.restrict returned _ }
  claim never uses exec.Exec.spawn except [exec.replace, Confinement]

  // Nothing that could fail is left to do once it has said that the command is being tried.
  claim before exec.replace(_, _) { mark_as_tried returned _ }
  claim before mark_as_tried(_) {
    Confinement.restrict returned _ and limit(:heap, _) returned _ and limit(:core, _) returned _
  }

  // The kernel is given just what the file's fence allows.
  claim before Confinement.restrict(may_read, may_write) {
    any settings.json_file<Fence>(from, _) returned given {
      from == file
        and (any Fence.writable(of) returned paths { of == given and may_write == as_bytes(paths) })
        and (any all_but(_, left_out) returned paths {
          left_out == given.hidden and may_read == as_bytes(paths)
        })
    }
  }

  claim before exec.replace(_, _) {
    any settings.json_file<Fence>(_, _) returned given {
      limit(:heap, given.memory_limit) returned _
    }
  }

  fence = settings.json_file<Fence>(file)
  [program, ..] = fence.command else fail error.other("the fence has no command")
  check_kernel()
  Confinement.lower_memory_priority()

  readable = all_but("/", fence.hidden)
  Confinement.restrict(as_bytes(readable), as_bytes(fence.writable()))

  // A limit on address space would stop GPU and MPI libraries, which reserve far more than they
  // use.
  limit(:heap, fence.memory_limit)
  limit(:core, 0)
  mark_as_tried(fence.scratch)
  reason = exec.replace(exec.any_program(program, fence.command[1..]))
  fail error.other("can't run {program}: {reason}")
}

// An exit code can't tell this program's failure from the command's, so this empty file does.
fn tried_file(scratch: Str) -> Path { system.any_path("{scratch}/tried") }

pub fn mark_as_tried(scratch: Str) { io.save(tried_file(scratch), "", durable: false) }

pub fn Fence.was_tried(self) -> Bool { io.exists(tried_file(@scratch)) }

// Landlock can't tell a trial's new files in /dev/shm from the live run's, so it's all or nothing.
fn Fence.writable(self) -> List<Text> {
  claim if succeeds {
    every path in result {
      path == @scratch
        or path == "/dev/pts"
        or is_device(path)
        or (@shared_memory and is_unprotected_memory(path, @protected))
    }
  }

  shared_memory = if @shared_memory { all_but("/dev/shm", @protected) } else { [] }
  [@scratch, terminals] + devices() + shared_memory
}

spec fn is_device(path: Str) -> Bool {
  any io.walk(_, _, _) returned entries {
    any entry in entries {
      entry.stat.kind is :char_device and path == "/dev/{entry.name}"
    }
  }
}

spec fn is_unprotected_memory(path: Str, protected: [Text]) -> Bool {
  any all_but(top, left_out) returned paths {
    top == "/dev/shm" and left_out == protected and paths.has(path)
  }
}

// It only ever holds devices, and a launcher such as mpirun makes new ones there.
const terminals: Text = "/dev/pts"

// Such as /dev/null and the GPUs. The rest of /dev has disks, and folders for ordinary files.
fn devices() -> List<Text> {
  entries = io.walk("/dev", below => below is not "shm" | "pts", on_failure: (_, _) => {})
  entries.filter(entry => entry.stat.kind is :char_device).map(entry => "/dev/{entry.name}")
}

fn limit(resource: Resource, most: Int) {
  // It's denied if the hard limit is lower already.
  if ProcessControl.set_resource_limit(resource, most, most) is :failed(reason)
      and reason is not :denied {
    fail error.other("can't limit the trial: {reason}")
  }
}

fn as_bytes(paths: [Text]) -> List<List<u8>> { paths.map(path => system.raw_name_bytes(path)) }

// Landlock only allows whole trees. So to leave some paths out of `top`, this names all that lies
// beside them, and beside each folder on the way to them.
fn all_but(top: Str, excluded: [Text]) -> List<Text> {
  root = top.trim_suffix("/")
  if excluded.any(path => "{root}/".starts_with("{path}/")) { return [] }

  var on_the_way = Set<Text>()
  for path in excluded.filter(path => path.starts_with("{root}/")) {
    var folder = copy path
    while folder != root {
      folder = copy listing.parent_of(folder)
      on_the_way.add(folder)
    }
  }

  if on_the_way.is_empty() { return [top] }
  left_out = Set.of(excluded)
  var allowed = List<Text>()
  for folder in on_the_way {
    if excluded.any(path => "{folder}/".starts_with("{path}/")) { continue }
    names = io.list_names(system.any_path("{folder}/")) catch e {
      if e.reason is :denied | :missing { continue }
      fail e
    }

    paths = names.map(name => "{folder}/{name}")
    allowed.append(paths.filter(path => not on_the_way.has(path) and not left_out.has(path)))
  }

  allowed
}
