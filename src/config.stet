// The user's JSON file, checked and with its paths resolved.
import error
import io
import json { Json }
import settings
import system
import time
import unix { SignalKind }
import ./history { Policy }
import ./listing { Selection }
import ./record { RowLength }
import ./store { Keep, Store }

pub data Config { store: Path, simulations: List<Simulation> }

pub data Simulation {
  name: Name,
  folder: Path,
  start: Words,
  restart: Words,
  signal: SignalKind,
  checkpoint: Selection,
  quiet_time: Duration,
  save_timeout: Duration,
  hang_time: Duration?,
  policy: Policy,
  keep: Keep,
  rewind_after: RowLength?,
  trial: Trial,
  store: Store,
}

pub data Trial {
  command: Words?,
  skip: Selection,
  run_time: Duration,
  time_limit: Duration,
  memory_limit: Int?,
  shared_memory: Bool,
}

pub type Words = List<Text>
  where it.size > 0 and it.all(word => not word.has(0)), "has to be a program and its arguments"

pub type Name = Text where is_name(it), "has to be made of letters, digits, - and _"

fn is_name(text: Str) -> Bool {
  text.size > 0 and text.bytes.all(byte => byte.is_letter() or byte.is_digit() or byte is '-' | '_')
}

type Pattern = Text
  where it.split('/').all(part => part is not "" | "." | ".."),
    "has to be a name inside the folder, such as output/restart.*"

type Patterns = List<Pattern> where it.size > 0, "has to name some files"

type Span = Text
  where time.parse_duration(it) is some(span) and span >= 1ms,
    "has to be a length of time, such as 90s"

type HangTime = Text
  where time.parse_duration(it) is some(span) and span > 0s,
    "has to be a length of time above zero, such as 30m"

type Memory = Text
  where settings.SizeBase.binary.parse_size(it) is some(bytes) and bytes > 0,
    "has to be a size, such as 8G"

type SignalName = Text
  where parse_signal(it) is not none, "has to be a signal that a program can catch, such as USR1"

fn parse_signal(name: Str) -> SignalKind? {
  signal = try SignalKind.from_name(name.lower_ascii().trim_prefix("sig"))
  if signal.can_be_received { signal } else { none }
}

data WrittenConfig { store: Text = "checkpoints", simulations: List<WrittenSimulation> }
  where simulations.size > 0, "has to list a simulation"

data WrittenSimulation {
  name: Name,
  folder: Text,
  start: Words,
  restart: Words,
  signal: SignalName,
  checkpoint: Patterns,
  quiet_time: Span = "5s",
  save_timeout: Span = "1h",
  hang_time: HangTime? = none,
  shortest_interval: Span = "1m",
  assume_crash_every: Span = "24h",
  keep: Keep = 2,
  rewind_after: RowLength? = none,
  trial: WrittenTrial = WrittenTrial {},
}

data WrittenTrial {
  command: Words? = none,
  skip: List<Pattern> = [],
  run_time: Span = "10s",
  time_limit: Span = "15m",
  memory_limit: Memory? = none,
  shared_memory: Bool = false,
}

WrittenConfig is Json

fn duration(span: Span) -> Duration { time.parse_duration(span) else panic("a Span is a duration") }

fn resolve(base: Str, path: Str) -> Path {
  system.any_path(if path.starts_with("/") { copy path } else { "{base}/{path}" })
}

// Paths in the file start from `base`, which is the folder that it's in.
pub fn load(file: Path, base: Path) -> Config {
  written = settings.json_file<WrittenConfig>(file)
  top = io.real_path(base)
  store = resolve(top, written.store)
  config = Config { store, simulations: written.simulations.map(each => each.resolved(top, store)) }
  for index, simulation in config.simulations {
    simulation.check(store, config.simulations[..index])
  }

  config
}

fn WrittenSimulation.resolved(self, base: Str, store: Path) -> Simulation {
  Simulation {
    name: @name,
    folder: resolve(base, @folder),
    start: @start,
    restart: @restart,
    signal: parse_signal(@signal) else panic("a SignalName names a signal"),
    checkpoint: Selection { patterns: @checkpoint.map(pattern => Text(pattern)) },
    quiet_time: duration(@quiet_time),
    save_timeout: duration(@save_timeout),
    hang_time: time.parse_duration(@hang_time else ""),
    policy: Policy {
      assumed_life: duration(@assume_crash_every).ms(),
      shortest_interval: duration(@shortest_interval).ms(),
    },
    keep: @keep,
    rewind_after: @rewind_after,
    trial: Trial {
      command: @trial.command,
      skip: Selection { patterns: @trial.skip.map(pattern => Text(pattern)) },
      run_time: duration(@trial.run_time),
      time_limit: duration(@trial.time_limit),
      memory_limit: settings.SizeBase.binary.parse_size(@trial.memory_limit else ""),
      shared_memory: @trial.shared_memory,
    },
    store: Store { folder: resolve(store.display(), @name) },
  }
}

fn overlap(a: Path, b: Path) -> Bool { io.is_within(a, b) or io.is_within(b, a) }

fn Simulation.check(self, store: Path, earlier: [Simulation]) {
  // Its own part of the store may be a link to somewhere else.
  if overlap(@folder, store) or overlap(@folder, @store.folder) {
    fail error.other("{@name}: its folder overlaps the store")
  }

  for other in earlier {
    if other.name == @name { fail error.other("two simulations are named {@name}") }
    if overlap(@folder, other.folder) {
      fail error.other("{@name}: its folder overlaps that of {other.name}")
    }

    if overlap(@store.folder, other.store.folder)
        or overlap(@store.folder, other.folder)
        or overlap(@folder, other.store.folder) {
      fail error.other("{@name} and {other.name}: one's store overlaps the other's files")
    }
  }

  if @save_timeout <= @quiet_time {
    fail error.other("{@name}: save_timeout has to be longer than quiet_time")
  }

  if @trial.command is none and @trial.time_limit <= @trial.run_time + @quiet_time {
    fail error.other(
      "{@name}: the trial's time_limit has to be longer than run_time plus quiet_time"
    )
  }
}

pub fn Simulation.checkpoint_and_skipped(self) -> Selection {
  Selection { patterns: @checkpoint.patterns + @trial.skip.patterns }
}

pub fn Config.simulation(self, name: Str) -> Simulation {
  @simulations.first_where(each => each.name == name)
    else fail error.other("no simulation is named {name}")
}
