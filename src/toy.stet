// A toy galaxy merger to try the coordinator on. It saves at SIGUSR1, as carelessly as a real code
// might: slowly, in place, and sometimes as garbage.
import bytes { Bytes }
import cli
import codec
import error
import io
import math { tau }
import sha256
import sockets
import tasks

pub data Options {
  restart: Bool,                // go on from toy.ckpt
  steps: Size = 3000,           // how many steps the whole merger takes
  step_time: Duration = 20ms,   // how long a step takes
  save_time: Duration = 300ms,  // how long a save takes
  garbage: Percent = 25,        // the percentage of saves that are garbage
  crash_every: Duration?,       // the mean time between crashes, outside trials
}

pub Options is cli.Cli

type Percent = Int where 0 <= it <= 100

const checkpoint: Path = "toy.ckpt"

// The checksum is at the start of the file, and the state comes after a hole.
const state_offset = 16 << 20

data Body { x: F64, y: F64, vx: F64, vy: F64 }
data Galaxies { step: Size, cores: List<Body>, stars: List<Body> }

Galaxies is Bytes

type Damage = truncated | scrambled

fn Galaxies.new() -> Galaxies {
  cores: List<Body> = [
    Body { x: -6.0, y: -1.0, vx: 0.2, vy: 0.0 },
    Body { x: 6.0, y: 1.0, vx: -0.2, vy: 0.0 },
  ]

  var stars = List<Body>()
  for core in cores {
    for index in 0..100 {
      stars.push(core.satellite(1.0 + F64(index) / 50.0, F64(index) * 0.382))
    }
  }

  Galaxies { step: 0, cores, stars }
}

// A star in a circular orbit around this core.
fn Body.satellite(self, radius: F64, turns: F64) -> Body {
  (cos, sin, speed) = ((turns * tau).cos(), (turns * tau).sin(), (1.0 / radius).sqrt())
  Body { x: @x + radius * cos, y: @y + radius * sin, vx: @vx - speed * sin, vy: @vy + speed * cos }
}

fn Body.fall_toward(edit self, cores: [Body]) {
  time_step = 0.02
  for core in cores {
    (dx, dy) = (core.x - @x, core.y - @y)
    pull = time_step / (dx * dx + dy * dy + 0.05).sqrt().powi(3)
    @vx += dx * pull
    @vy += dy * pull
  }

  @x += @vx * time_step
  @y += @vy * time_step
}

fn Galaxies.advance(edit self) {
  cores = copy @cores
  for edit star in @stars { star.fall_toward(cores) }
  for edit core in @cores { core.fall_toward(cores) }
  @step += 1
}

fn Galaxies.save(self, save_time: Duration, damage: Damage?) {
  var state = bytes.encode(self)
  file = io.open_to_write(checkpoint, durable: false)
  file.resize(0)
  file.write_at(0, sha256.sha256(state))
  _ = tasks.sleep(save_time)
  match damage {
    some(:truncated) => state.truncate(state.size / 2)
    some(:scrambled) => state[state.size / 2..].reverse()
    none => {}
  }

  file.write_at(state_offset, state)
  file.close()
}

fn Galaxies.load() -> Galaxies {
  file = io.open(checkpoint)
  state = file.reader(at: state_offset).read_all()
  checksum = file.read_exact(0, 32) else []
  if checksum != sha256.sha256(state) { fail error.other("toy.ckpt is garbage") }
  bytes.try_decode<Galaxies>(state) else fail error.other("toy.ckpt isn't this toy's")
}

fn pick_damage(garbage: Percent) -> Damage? {
  if Random.below(100) >= garbage { return none }
  if Random.below(2) == 0 { :truncated } else { :scrambled }
}

fn crashes_now(options: Options) -> Bool {
  life = options.crash_every else return false
  Env.get("CHECKPOINT_TRIAL") is none
    and Random.below(max(life.micros(), 1)) < options.step_time.micros()
}

// The last line has a checksum of the stars, which is the same however often the run restarted.
pub fn run(options: Options) {
  sockets.receive_signals([:usr1], signals => {
    var galaxies = if options.restart { Galaxies.load() } else { Galaxies.new() }
    Console.print("starting at step {galaxies.step}")
    while galaxies.step < options.steps {
      if crashes_now(options) { fail error.other("crashed at step {galaxies.step}") }
      galaxies.advance()
      if signals.next(wait: options.step_time) is none { continue }
      damage = pick_damage(options.garbage)
      galaxies.save(options.save_time, damage)
      Console.print(
        "saved {if damage is none { "well" } else { "garbage" }} at step {galaxies.step}"
      )
    }

    Console.print("merged: {codec.hex(sha256.sha256(bytes.encode(galaxies))[..8])}")
  })
}
