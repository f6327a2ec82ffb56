import file_details
import io
import sim
import system { FakeDisk, FakeLog }
import ./fakes { merger }

fn disk() -> FakeDisk {
  var fake = FakeDisk.new()
  for name in [
    "run/params", "run/snapshots/gas/density", "tables/cooling", "store/merger/output.log",
  ] {
    fake.files["/work/{name}"] = "old".bytes
  }

  fake
}

with Fs, Disk, FileInfo, FileControl = disk(), Log = FakeLog.new()

// The second at which a run with a minute's hang_time is taken for hung, if it is within ten
// minutes.
fn second_of_hang(
  run: fn() fails io.Error,
  should_compute: concurrent fn(Duration) -> Bool,
) -> Int? {
  sim.set_max_delay(0ms)
  began = Clock.monotonic()
  tasks.all(run, () => {
    has_hung = tasks.limit_waits(10m, () => {
      wait_for_hang(merger(), 1m, () => should_compute(Clock.monotonic() - began), 10)
    })

    if has_hung { some((Clock.monotonic() - began) / 1s) } else { none }
  }).1
}

fn after(delay: Duration, act: fn() fails io.Error) {
  _ = tasks.sleep(delay)
  act()
}

fn print_line() { io.append_lines("/work/store/merger/output.log", "step\n") }

table Act                       | is_life: Bool {
  nothing                       | false
  reads                         | false
  writes_behind_a_link          | false
  writes_in_the_store           | false
  prints                        | true
  overwrites_a_skipped_file     | true
  makes_a_hidden_file           | true
  makes_and_removes_a_file      | true
  makes_and_removes_a_deep_file | true
  renames                       | true
  removes                       | true
}

fn Act.perform(self) {
  match self {
    :nothing => {}
    :reads => _ = io.read("/work/run/params")
    :writes_behind_a_link => io.save("/work/tables/cooling", "new")
    :writes_in_the_store => io.save("/work/store/merger/record.json", "new")
    :prints => print_line()
    :overwrites_a_skipped_file =>
      io.open_to_write("/work/run/snapshots/gas/density").write_at(0, "new")
    :makes_a_hidden_file => io.save("/work/run/.step", "")
    :makes_and_removes_a_file => make_and_remove("/work/run/part")
    :makes_and_removes_a_deep_file => make_and_remove("/work/run/snapshots/gas/part")
    :renames => io.rename("/work/run/params", "/work/run/used")
    :removes => io.remove("/work/run/params")
  }
}

fn make_and_remove(path: Path) {
  io.save(path, "")
  io.remove(path)
}

// It looks every 3s.
test "a sign of life starts the time afresh, and nothing else does" {
  file_details.make_symlink("../tables", "/work/run/tables")
  file_details.make_symlink("../tables/cooling", "/work/run/cooling")
  act = each(Act.all)
  expect second_of_hang(() => after(59s, () => act.perform()), _ => true)
    == if act.is_life { 120 } else { 60 }
}

type Gap = Int where 1 <= it <= 59_999

test "a run is taken for hung a minute after its last sign of life, and never sooner" (
  gaps: [Gap; 6],
) {
  second =
    second_of_hang(() => for gap in gaps { after(Duration.from_ms(gap), print_line) }, _ => true)
  last_sign = gaps.sum(gap => Int(gap)) / 1000
  expect second is some(hung) and last_sign + 60 <= hung <= last_sign + 63
}

test "what's printed is still seen after the log has been rotated" {
  output = io.open_to_write("/work/store/merger/output.log")
  expect second_of_hang(
    () => {
      after(10s, () => io.remove("/work/store/merger/output.log"))
      io.save("/work/store/merger/output.log", "")
      for _ in 0..2 { after(50s, () => output.add("step\n")) }
    },
    _ => true,
  ) == 171
}

test "a run isn't judged until it should be computing, and then by a new look" {
  (prints, second) = each((false, 200), (true, 260))
  expect second_of_hang(
    () => if prints { after(199.9s, print_line) },
    time => not (30s <= time < 200s),
  ) == second
}

test "a run that can't be watched gets its whole time once it can be" {
  is_full = each(true, false)
  if is_full { Fs.free_bytes = 0 } else { Fs.denied = ["/work/store/merger/output.log"] }
  expect second_of_hang(
    () => {
      _ = tasks.sleep(299s)
      Fs.free_bytes = 1 << 30
      Fs.denied = []
    },
    _ => true,
  ) == 360

  expect Log.lines.count(line => line.contains("couldn't look for signs of life")) == 1
}

test "a folder that can't be read doesn't hide a hang" {
  io.make_folders("/work/run/lost+found")
  file_details.chmod("/work/run/lost+found", 0)
  expect second_of_hang(() => {}, _ => true) == 60 and Log.lines.is_empty()
}
