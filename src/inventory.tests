import exec { Exec }
import file_details
import tasks
import ./checkpoints { try_again, vet }
import ./coordinator
import ./fakes { merger }
import ./live_folder { prepare_start }
import ./runs { End, next_start, prove_live_files, run_until, save }

with coordinator

// Each setting matches some of these files, which a save writes all of.
const parts: List<Text> = ["a", "b", "c"]

fn matching(bits: Int) -> Simulation {
  var simulation = merger(keep: 1)
  simulation.checkpoint.patterns = parts.filter(part => has_part(bits, part))
  simulation
}

fn has_part(bits: Int, part: Str) -> Bool { ((bits >> (part[0] - 'a')) & 1) == 1 }

// The dates aren't whole seconds.
fn write_parts(names: [Text], contents: Str) {
  _ = tasks.sleep(100ms)
  for name in names { io.open_to_write("/work/run/{name}").write_at(0, contents) }
}

fn part_holds(name: Str) -> Text {
  io.read_text("/work/run/{name}") catch io.Error { reason: :missing, .. } { "nothing" }
}

// A run that leaves every part torn.
fn tear_parts(end: End, simulation: Simulation, proves_one: Bool) {
  run_until(end, simulation, () => {
    if proves_one {
      write_parts(parts, "good")
      prove_live_files(simulation)
    }

    _ = tasks.sleep(1s)
    write_parts(parts, "torn")
  })
}

// As a move does that keeps dates to the second.
fn blur_dates(nanos: Int) {
  _ = tasks.sleep(2s)
  top = io.Folder.open_to_edit("/work")
  for entry in listing.all_in(top).entries {
    :file(details) = entry.kind else continue
    modified = system.FileTime.from_seconds(details.modified.seconds, nanos)
    file_details.set_metadata(top, entry.name, modified: modified)
  }
}

fn is_kept(part: Str, contents: Str) -> Bool {
  Fs.files.any((name, held) => {
    name.contains("/unproven/") and name.ends_with("/{part}") and held == contents
  })
}

test "after any edit or move, a crash's files get no trial, and a resume only undoes the save" {
  (before, after, end) = (each(1..8), each(1..8), each(End.all))
  tear_parts(end, matching(before), proves_one: true)
  if each(none, 0, 999_999_999) is some(nanos) { blur_dates(nanos) }

  // The second time, the checkpoint is still one from before the edit.
  for _ in 0..2 {
    expect prepare_start(matching(after), []) == merger().restart
    expect Exec.calls.size == 1 and merger().store.proven_numbers() == [1]
    for part in parts {
      expect part_holds(part) == if has_part(before, part) { "good" } else { "torn" }
      if end is not :crash and has_part(before, part) { expect is_kept(part, "torn") }
    }

    tear_parts(end, matching(after), proves_one: false)
  }

  if end is :crash { expect not io.exists("/work/store/merger/unproven") }
}

test "with nothing proven, an edit gets no file tried or lost, and one that was added stays" {
  (before, after) = (each(1..8), each(1..8))
  tear_parts(each(End.all), matching(before), proves_one: false)
  expect prepare_start(matching(after), []) == merger().start and Exec.calls.is_empty()
  for part in parts {
    expect part_holds(part) == if has_part(before & after, part) { "nothing" } else { "torn" }
    expect is_kept(part, "torn") == has_part(after, part)
  }

  expect not io.exists("/work/store/merger/unproven/2")
}

// They have the size of the crash's files, and may be from the same second.
test "her own checkpoint is tried after any edit or move" {
  after = matching(each(1..8))
  tear_parts(each(End.crash, :crash_before_a_verdict), matching(each(1..8)), proves_one: true)
  if each(false, true) { blur_dates(0) }
  write_parts(after.checkpoint.patterns, "hers")
  expect prepare_start(after, []) == merger().restart and merger().store.newest() == 2
  expect after.checkpoint.patterns.all(part => part_holds(part) == "hers")
}

test "changing a file that she adds or drops doesn't get the crash's others tried, or lose it" {
  (before, after) = each((1, 3), (3, 1))
  tear_parts(:crash, matching(before), proves_one: true)
  is_removed = each(false, true)
  if is_removed { io.remove("/work/run/b") } else { write_parts(["b"], "hers") }
  _ = prepare_start(matching(after), [])
  expect Exec.calls.size == 1 and part_holds("a") == "good"
  expect is_removed or part_holds("b") == "hers" or is_kept("b", "hers")
}

test "if she only removes some of a crash's files, the rest are kept but not tried" {
  tear_parts(:crash, matching(3), proves_one: true)
  io.remove("/work/run/b")
  _ = prepare_start(matching(3), [])
  expect Exec.calls.size == 1 and is_kept("a", "torn")
}

test "a fresh trial gets the files that a resume would leave, after any edit" {
  (before, after) = (each(1..8), each(1..8))
  tear_parts(:crash, matching(before), proves_one: true)
  expect try_again(matching(after), 1, []) is :passed
  for part in parts {
    expect io.read_text("/work/store/merger/scratch/root/work/run/{part}")
      == if has_part(before, part) { "good" } else { "torn" }
  }
}

test "an older build's crash gets no trial, though it left no inventory" {
  expect vet(merger(), save("1"), []) == :proven
  io.save(
    merger().store.path(:record),
    `{"leftovers": {"ours": "#"}}`.replace("#", save("torn").fingerprint()),
  )
  is_hers = each(false, true)
  if is_hers { _ = save("by hand") }
  expect next_start() == if is_hers { "sim --restart: by hand" } else { "sim --restart: 1" }
  expect not io.exists("/work/store/merger/unproven")
}

// She might remove one that's said to be damaged.
test "a crash's files are still told from hers if the inventory is lost" {
  tear_parts(each(End.crash, :crash_before_a_verdict), matching(3), proves_one: true)
  io.remove(merger().store.path(:inventory))
  is_hers = each(false, true)
  if is_hers { write_parts(["a"], "hers") }
  _ = prepare_start(matching(3), [])
  expect part_holds("a") == if is_hers { "hers" } else { "good" }
}

test "with no inventory, a file that she has dropped from `checkpoint` is kept but not tried" {
  tear_parts(:crash, matching(3), proves_one: true)
  tear_parts(:crash, matching(1), proves_one: false)
  io.remove(merger().store.path(:inventory))
  _ = prepare_start(matching(1), [])
  expect Exec.calls.size == 1 and part_holds("a") == "good" and is_kept("b", "torn")
}
