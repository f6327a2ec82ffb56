import error
import exec { Exec, Script }
import file_details
import system
import tasks
import unix { Process }
import ./config { Words }
import ./fakes { merger }
import ./inventory
import ./live_folder { Unusable, prepare_start }
import ./coordinator { note }
import ./rewinding

with coordinator

// The next trial passes unless this is "garbage".
fn save(contents: Str) -> Listing {
  io.make_folders("/work/run/restart")
  io.save("/work/run/restart/0", contents)
  code = if contents == "garbage" { 1 } else { 0 }
  Exec.register("/proc/self/exe", Script { steps: [:sleep(1s)], code })
  merger().checkpoint.list(io.Folder.open_to_read("/work/run"))
}

fn crash_after_saving(contents: Str) {
  note(:starting(none))
  _ = save(contents)
  note(:ended(:crashed, inventory.take_stock(merger())))
}

// The command, and the checkpoint that it would find.
fn next_start() -> Text {
  command = prepare_start(merger(keep: 1), []).join(" ")
  found = io.read_text("/work/run/restart/0") catch io.Error { reason: :missing, .. } { "nothing" }
  "{command}: {found}"
}

test "it resumes from the newest checkpoint that passed" {
  expect next_start() == "sim: nothing"
  for contents in ["1", "22"] { expect vet(merger(keep: 1), save(contents), []) == :proven }
  garbage = save("garbage")
  expect tasks.cancel_when(() => vet(merger(), garbage, []), fakes.confine) == :failed
  crash_after_saving("torn")
  expect next_start() == "sim --restart: 22"
  expect io.list_names(merger().store.folder)
    == ["inventory.json", "no-stop", "own-folders.json", "proven", "record.json", "rejected"]
}

test "with nothing proven it starts over, and keeps what the crash left" {
  crash_after_saving("torn")
  expect next_start() == "sim: nothing"
  expect io.read_text("/work/store/merger/unproven/1/restart/0") == "torn"
}

test "keeping what a crash left doesn't fill the disk" {
  for rank in 1..20 {
    Fs.files["/work/run/restart/{rank}"] = List.filled(4096, u8(1))
  }

  crash_after_saving("torn")
  Fs.free_bytes = 50_000
  _ = next_start() catch _ { "" }
  expect Fs.free_bytes > 40_000 and io.list_names("/work/run/restart").size == 20
}

test "a checkpoint of the user's own is tried and adopted" {
  if each(true, false) { crash_after_saving("torn") }
  _ = save("three weeks")
  expect next_start() == "sim --restart: three weeks" and merger().store.newest() == 1
}

test "a checkpoint of the user's own that fails is left alone" {
  _ = save("garbage")
  expect tasks.cancel_when(next_start, fakes.confine) fails Unusable { .. }
  expect io.read_text("/work/run/restart/0") == "garbage"
}

test "what's found after the coordinator crashed is kept, but not trusted" {
  expect vet(merger(), save("1"), []) == :proven
  note(:starting(none))
  _ = save("torn, or run by hand")
  expect next_start() == "sim --restart: 1"
  expect io.read_text("/work/store/merger/unproven/1/restart/0") == "torn, or run by hand"
}

test "a power cut during a restore never gets a partial copy trusted" {
  expect vet(merger(), save("the proven one"), []) == :proven
  crash_after_saving("torn")
  changes = each(0..=50)
  Disk.power_loss_after = changes
  _ = next_start() catch _ { "" }
  if changes == 50 { expect Disk.power_loss_after > 0 }  // So no change was left out.
  Disk.restart(each(0..6))
  expect next_start() == "sim --restart: the proven one" and merger().store.newest() == 1
}

test "a power cut just after a restore doesn't make the copy look like the user's" {
  expect vet(merger(), save("the proven one"), []) == :proven
  crash_after_saving("torn")
  _ = next_start()
  io.sync("/work/run/restart")  // A file's name can reach the disk before its contents do.
  Disk.restart(each(0..10))
  expect next_start() == "sim --restart: the proven one" and merger().store.newest() == 1
}

test "a backup that she puts in after a restore has failed is tried and adopted" {
  expect vet(merger(), save("1"), []) == :proven
  crash_after_saving("torn")
  io.remove_tree("{merger().store.proven(1)}/restart")
  expect next_start() fails error.Error { .. }
  io.remove(merger().store.proven(1))
  _ = save("from her backup")
  expect next_start() == "sim --restart: from her backup"
}

test "a restore that fails halfway leaves nothing that has to be kept" {
  expect vet(merger(), save("the proven one"), []) == :proven
  crash_after_saving("torn")
  Disk.copy_range.answer_next(:failed(:full))
  expect next_start() fails io.Error { reason: :full, .. }
  expect next_start() == "sim --restart: the proven one"
  expect not io.exists("/work/store/merger/unproven")
}

test "what she puts in after a power cut during a restore isn't lost" {
  expect vet(merger(), save("the proven one"), []) == :proven
  crash_after_saving("torn")
  Disk.power_loss_after = each(0..=50)
  _ = next_start() catch _ { "" }
  Disk.restart(0)
  _ = save("a week by hand")
  _ = next_start()
  expect Fs.files.any((_, contents) => contents == "a week by hand")
}

test "her checkpoint isn't started over on, though a link to another disk hides it" {
  io.make_folders("/big/out/restart")
  io.save("/big/out/restart/0", "three weeks")
  file_details.make_symlink("/big/out", "/work/run/out")
  var simulation = merger()
  simulation.checkpoint.patterns = ["out/restart"]
  expect prepare_start(simulation, []) fails Unusable { .. }
}

test "wherever a link leads, files that the simulation would find aren't overlooked" {
  (link, below) = each(("out", "/deep/restart"), ("out/deep", "/restart"), ("out/deep/restart", ""))
  up = "../".repeat(link.count("/"))
  (target, real) = each(
    (Text("/big"), Text("/big")),
    ("{up}../big", "/work/big"),
    ("{up}kept/on/this/disk", "/work/run/kept/on/this/disk"),
  )

  io.make_folders(system.any_path("/work/run/{listing.parent_of(link)}"))
  io.make_folders(system.any_path("{real}{below}"))
  io.save(system.any_path("{real}{below}/0"), "three weeks")
  file_details.make_symlink(system.any_path(target), system.any_path("/work/run/{link}"))
  var simulation = merger()
  simulation.checkpoint.patterns = [each("out/deep/restart", "o*/*/re*", "*/deep/restart/0")]
  expect prepare_start(simulation, []) fails Unusable { .. }
  expect io.read_text("/work/run/out/deep/restart/0") == "three weeks"
}

fn with_folders(folder: Str, store: Str = "/work/store") -> Simulation {
  Simulation {
    ..merger(keep: 1),
    folder: system.any_path(folder),
    store: Store { folder: system.any_path("{store}/merger") },
  }
}

type Stranger = beside | same_name_elsewhere | inside | link_redirected | store_shared_by_a_link

test "another folder's run never uses or removes my checkpoints" {
  file_details.make_symlink("run", "/work/current")
  expect vet(with_folders("/work/current"), save("mine"), []) == :proven
  for folder in ["/work/run2", "/other/run", "/work/run/2"] {
    io.make_folders(system.any_path(folder))
  }

  stranger = match each(Stranger.all) {
    :beside => with_folders("/work/run2")
    :same_name_elsewhere => with_folders("/other/run")
    :inside => with_folders("/work/run/2")
    :link_redirected => {
      io.remove("/work/current")
      file_details.make_symlink("run2", "/work/current")
      with_folders("/work/current")
    }
    :store_shared_by_a_link => {
      file_details.make_symlink("/work/store", "/other/store")
      with_folders("/other/run", "/other/store")
    }
  }

  if each(true, false) {
    expect prepare_start(stranger, []) fails error.Error { .. }
    expect not io.exists("{stranger.folder}/restart")
  } else {
    io.save("{stranger.folder}/restart", "theirs")
    files = stranger.checkpoint.list(io.Folder.open_to_read(stranger.folder))
    expect vet(stranger, files, []) == :untried
  }

  expect merger().store.proven_numbers() == [1] and next_start() == "sim --restart: mine"
}

type Move = project | store | folder_behind_a_link

test "a folder is the same one after any moves that keep its real path or its place by the store" {
  expect vet(merger(), save("mine"), []) == :proven
  var top = "/work", folder = "run", store = "store"
  for step in 0..3 {
    match each(Move.all) {
      :project => {
        io.rename(system.any_path(top), system.any_path("/work{step}"))
        top = "/work{step}"
      }
      :store => {
        io.make_folders(system.any_path("{top}/{step}"))
        io.rename(system.any_path("{top}/{store}"), system.any_path("{top}/{step}/store"))
        store = "{step}/store"
      }
      :folder_behind_a_link => {
        file_details.make_symlink(system.any_path(folder), system.any_path("{top}/link{step}"))
        folder = "link{step}"
      }
    }

    expect prepare_start(with_folders("{top}/{folder}", "{top}/{store}"), []) == merger().restart
  }
}

test "with nothing proven, a name can be given to any folder" {
  expect next_start() == "sim: nothing"
  io.make_folders("/work/run2")
  expect prepare_start(with_folders("/work/run2"), []) == merger().start
}

fn trying_by(command: Words?) -> Simulation {
  var simulation = merger()
  simulation.trial.command = command
  simulation
}

test "a trial that never gets as far as her command gives no verdict, however it ends" {
  files = save("good")
  command: Words? = if each(true, false) { ["check"] } else { none }
  steps: List<exec.ScriptStep> = [:sleep(each(0s, 30s, 24h))]
  Exec.register("/proc/self/exe", Script { steps, code: each(1, 2, 101, 127) })
  expect vet(trying_by(command), files, []) == :untried
  expect not io.exists(merger().store.path(:rejected))
}

// The restart answers the signal as it should.
test "whichever of the coordinator's own calls fails, a good checkpoint isn't condemned" {
  files = save("good")
  Exec.register("/proc/self/exe", Script { steps: [:sleep(24h)], ignores_signals: true })
  Fs.files["/proc/{unix.first_child_pid}/status"] = fakes.status(parent: 1, caught: 0x200)
  var simulation = trying_by(none)
  (simulation.trial.run_time, simulation.quiet_time) = (1s, 20ms)
  calls = each(0..=600)
  Disk.failing_calls = [calls]
  (outcome, _) = tasks.race(
    () => vet(simulation, files, []),
    () => while tasks.sleep(50ms) is :woke {
      if Process.sent_signals.is_empty() { continue }

      // It names each save anew, so it's asked twice.
      saves = Process.sent_signals.size
      Fs.files["/work/store/merger/scratch/root/work/run/restart/{saves}"] = "again".bytes
    },
  )

  expect outcome is :proven | :untried

  // So none was left out.
  if calls == 600 {
    expect outcome == :proven and not Disk.failing_calls.is_empty()
  }
}

// Each setting matches some of these files, which a save writes all of.
const parts: List<Text> = ["a", "b", "c"]

fn matching(bits: Int) -> Simulation {
  var simulation = merger(keep: 1)
  simulation.checkpoint.patterns = parts.filter(part => has_part(bits, part))
  simulation
}

fn has_part(bits: Int, part: Str) -> Bool { ((bits >> (part[0] - 'a')) & 1) == 1 }

// The dates aren't whole seconds.
fn write_parts(names: [Text], contents: Str) {
  _ = tasks.sleep(100ms)
  for name in names { io.open_to_write("/work/run/{name}").write_at(0, contents) }
}

fn part_holds(name: Str) -> Text {
  io.read_text("/work/run/{name}") catch io.Error { reason: :missing, .. } { "nothing" }
}

type End = crash | crash_before_a_verdict | power_cut

// Starts a run, which leaves every part torn.
fn run_until(end: End, simulation: Simulation, proves_one: Bool) {
  Exec.register("/proc/self/exe", Script {})
  _ = prepare_start(simulation, [])
  note(:starting(simulation.store.newest()))
  if proves_one {
    write_parts(parts, "good")
    files = simulation.checkpoint.list(io.Folder.open_to_read("/work/run"))
    expect vet(simulation, files, []) == :proven
  }

  _ = tasks.sleep(1s)
  write_parts(parts, "torn")
  if end is :power_cut { return note(:ended(:with_the_coordinator, :unknown)) }
  note(:ended(:crashed, inventory.take_stock(simulation, is_judged: false)))
  if end is :crash { note(:judged) }
}

// As a move does that keeps dates to the second.
fn blur_dates(nanos: Int) {
  _ = tasks.sleep(2s)
  top = io.Folder.open_to_edit("/work")
  for entry in listing.all_in(top).entries {
    :file(details) = entry.kind else continue
    modified = system.FileTime.from_seconds(details.modified.seconds, nanos)
    file_details.set_metadata(top, entry.name, modified: modified)
  }
}

fn is_kept(part: Str, contents: Str) -> Bool {
  Fs.files.any((name, held) => {
    name.contains("/unproven/") and name.ends_with("/{part}") and held == contents
  })
}

test "after any edit or move, a crash's files get no trial, and a resume only undoes the save" {
  (before, after, end) = (each(1..8), each(1..8), each(End.all))
  run_until(end, matching(before), proves_one: true)
  if each(none, 0, 999_999_999) is some(nanos) { blur_dates(nanos) }

  // The second time, the checkpoint is still one from before the edit.
  for _ in 0..2 {
    expect prepare_start(matching(after), []) == merger().restart
    expect Exec.calls.size == 1 and merger().store.proven_numbers() == [1]
    for part in parts {
      expect part_holds(part) == if has_part(before, part) { "good" } else { "torn" }
      if end is not :crash and has_part(before, part) { expect is_kept(part, "torn") }
    }

    run_until(end, matching(after), proves_one: false)
  }

  if end is :crash { expect not io.exists("/work/store/merger/unproven") }
}

test "with nothing proven, an edit gets no file tried or lost, and one that was added stays" {
  (before, after) = (each(1..8), each(1..8))
  run_until(each(End.all), matching(before), proves_one: false)
  expect prepare_start(matching(after), []) == merger().start and Exec.calls.is_empty()
  for part in parts {
    expect part_holds(part) == if has_part(before & after, part) { "nothing" } else { "torn" }
    expect is_kept(part, "torn") == has_part(after, part)
  }

  expect not io.exists("/work/store/merger/unproven/2")
}

// They have the size of the crash's files, and may be from the same second.
test "her own checkpoint is tried after any edit or move" {
  after = matching(each(1..8))
  run_until(each(End.crash, :crash_before_a_verdict), matching(each(1..8)), proves_one: true)
  if each(false, true) { blur_dates(0) }
  write_parts(after.checkpoint.patterns, "hers")
  expect prepare_start(after, []) == merger().restart and merger().store.newest() == 2
  expect after.checkpoint.patterns.all(part => part_holds(part) == "hers")
}

test "changing a file that she adds or drops doesn't get the crash's others tried, or lose it" {
  (before, after) = each((1, 3), (3, 1))
  run_until(:crash, matching(before), proves_one: true)
  is_removed = each(false, true)
  if is_removed { io.remove("/work/run/b") } else { write_parts(["b"], "hers") }
  _ = prepare_start(matching(after), [])
  expect Exec.calls.size == 1 and part_holds("a") == "good"
  expect is_removed or part_holds("b") == "hers" or is_kept("b", "hers")
}

test "a fresh trial gets the files that a resume would leave, after any edit" {
  (before, after) = (each(1..8), each(1..8))
  run_until(:crash, matching(before), proves_one: true)
  expect try_again(matching(after), 1, []) is :passed
  for part in parts {
    expect io.read_text("/work/store/merger/scratch/root/work/run/{part}")
      == if has_part(before, part) { "good" } else { "torn" }
  }
}

test "an older build's crash gets no trial, though it left no inventory" {
  expect vet(merger(), save("1"), []) == :proven
  io.save(
    merger().store.path(:record),
    `{"leftovers": {"ours": "#"}}`.replace("#", save("torn").fingerprint()),
  )
  is_hers = each(false, true)
  if is_hers { _ = save("by hand") }
  expect next_start() == if is_hers { "sim --restart: by hand" } else { "sim --restart: 1" }
  expect not io.exists("/work/store/merger/unproven")
}

// She might remove one that's said to be damaged.
test "a crash's files are still told from hers if the inventory is lost" {
  run_until(each(End.crash, :crash_before_a_verdict), matching(3), proves_one: true)
  io.remove(merger().store.path(:inventory))
  is_hers = each(false, true)
  if is_hers { write_parts(["a"], "hers") }
  _ = prepare_start(matching(3), [])
  expect part_holds("a") == if is_hers { "hers" } else { "good" }
}

test "with no inventory, a file that she has dropped from `checkpoint` is kept but not tried" {
  run_until(:crash, matching(3), proves_one: true)
  run_until(:crash, matching(1), proves_one: false)
  io.remove(merger().store.path(:inventory))
  _ = prepare_start(matching(1), [])
  expect Exec.calls.size == 1 and part_holds("a") == "good" and is_kept("b", "torn")
}

test "if she only removes some of a crash's files, the rest are kept but not tried" {
  run_until(:crash, matching(3), proves_one: true)
  io.remove("/work/run/b")
  _ = prepare_start(matching(3), [])
  expect Exec.calls.size == 1 and is_kept("a", "torn")
}

// The copy may have the very place by the checkpoints that the original had before the link.
test "a copy of my project never uses my checkpoints, whichever part of the store is a link" {
  linked = each("/store", "/store/merger", "/store/merger/proven")
  (target, other) = (each("/big", "/work/big", "/copy"), each("/copy", "/big/copy"))
  has_run_since = each(false, true)
  expect vet(merger(), save("mine"), []) == :proven
  for top in [target, other] {
    io.make_folders(system.any_path("{top}{listing.parent_of(linked)}"))
  }

  (real, link) = (system.any_path("{target}{linked}"), system.any_path("/work{linked}"))
  io.rename(link, real)
  file_details.make_symlink(real, link)
  if has_run_since { expect next_start() == "sim --restart: mine" }

  if other != target {
    file_details.make_symlink(real, system.any_path("{other}{linked}"))
  }

  io.make_folders(system.any_path("{other}/run"))
  stranger = with_folders("{other}/run", "{other}/store")
  if not io.exists(stranger.store.path(:record)) {
    io.copy_file(merger().store.path(:record), stranger.store.path(:record))
  }

  expect prepare_start(stranger, []) fails error.Error { .. }
  expect next_start() == "sim --restart: mine"
}

test "a project can still be moved whole if a link in its store stays inside it" {
  io.make_folders("/work/disk/deep/merger")
  io.make_folders("/work/store")
  file_details.make_symlink("../disk/deep/merger", "/work/store/merger")
  expect vet(merger(), save("mine"), []) == :proven
  io.rename("/work", "/moved")
  expect prepare_start(with_folders("/moved/run", "/moved/store"), []) == merger().restart
}

fn stepping(pattern: Str) -> Simulation {
  var simulation = merger()
  simulation.checkpoint.patterns = [Text(pattern)]
  simulation
}

// A name that ends with a slash is a folder.
fn make_live(names: Str) {
  for name in names.words() {
    io.make_folders(system.any_path("/work/run/{listing.parent_of(name)}"))
    if not name.ends_with("/") { io.save(system.any_path("/work/run/{name}"), name) }
  }
}

fn folders_in(top: Path) -> Text {
  entries = io.walk(top, _ => true).filter(entry => entry.stat.kind is :folder)
  entries.map(entry => entry.name).sorted().join(" ")
}

// It proves that many saves, and then makes `torn` and dies.
fn run_steps(simulation: Simulation, saves: Int, torn: Str, end: End) {
  Exec.register("/proc/self/exe", Script {})
  _ = prepare_start(simulation, [])
  note(:starting(none))
  for step in 1..=saves {
    make_live("step{step}/data/restart")
    files = simulation.checkpoint.list(io.Folder.open_to_read("/work/run"))
    expect vet(simulation, files, []) == :proven
  }

  make_live(torn)
  if end is :power_cut { return note(:ended(:with_the_coordinator, :unknown)) }
  note(:ended(:crashed, inventory.take_stock(simulation, is_judged: false)))
  if end is :crash { note(:judged) }
}

type Way = resume | rewind | fresh_trial

// The folders that a restart from checkpoint 1, or from the newest for a resume, would find.
fn folders_after(way: Way, simulation: Simulation) -> Text {
  if way is :fresh_trial {
    expect try_again(simulation, 1, []) is :passed
    return folders_in("/work/store/merger/scratch/root/work/run")
  }

  if way is :rewind { rewinding.by_hand(simulation, 1) }
  _ = prepare_start(simulation, [])
  folders_in("/work/run")
}

test "wherever a save is cut short, a restart finds just the folders that its checkpoint did" {
  simulation = stepping(each("step*", "step*/data", "step*/data/restart", "*/*/restart"))
  torn = each("step3/", "step3/data/", "step3/data/restart", "step3/data/restart step3/plots/png/")
  (saves, way) = each((0, Way.resume), (2, :resume), (2, :rewind), (2, :fresh_trial))
  make_live("step0/data/")  // She made these.
  run_steps(simulation, saves, torn, each(End.all))
  kept = if way is :resume { saves } else { 1 }
  expect folders_after(way, simulation)
    == [0, 1, 2].first_items(kept + 1).map(step => "step{step} step{step}/data").join(" ")
}

test "a save's folder stays if it holds other files, or one that she made" {
  simulation = stepping("step*/data/restart")
  (torn, hers, left) = each(
    ("step3/data/restart step3/log", "", "step3"),
    ("step3/data/restart", "step3/mine/", "step3 step3/mine"),
  )
  run_steps(simulation, 1, torn, :crash)
  make_live(hers)
  expect folders_after(each(Way.all), simulation) == "step1 step1/data {left}"
}

test "an empty folder stays if no save made it" {
  simulation = stepping("*/data/restart")
  run_steps(simulation, 0, "", :crash)
  make_live("hers/")
  _ = prepare_start(simulation, [])
  note(:starting(none))
  make_live("logs/ step1/plots/ step1/data/restart")
  files = simulation.checkpoint.list(io.Folder.open_to_read("/work/run"))
  expect vet(simulation, files, []) == :proven
  note(:ended(:crashed, inventory.take_stock(simulation)))
  expect folders_after(each(Way.all), simulation) == "hers logs step1 step1/data step1/plots"
}

test "in an older build's store, a folder is hers unless it looks like a save's" {
  note(:starting(none))
  make_live("out/step1/restart out/step_notes/ plots/")
  _ = prepare_start(stepping("out/step*/restart"), [])
  expect folders_in("/work/run") == "out out/step_notes plots"
}
