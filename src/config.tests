import file_details
import system { FakeDisk }

with Fs, Disk, FileInfo, FileControl = FakeDisk.new()

const merger = `{"name": "merger", "folder": "a", "start": ["./sim"], "restart": ["./sim", "-r"],`
  + ` "signal": "SIGUSR1", "checkpoint": ["out/*.chk"]}`

fn load_with(simulations: [Text]) -> Config {
  io.make_folders("work")
  io.save("work/sims.json", "\{\"simulations\": [{simulations.join(",")}]}")
  load("work/sims.json", "work")
}

fn complaint(simulations: [Text]) -> Text {
  _ = load_with(simulations) catch e { return "{e}" }
  "none"
}

fn merger_with(field: Str) -> Text { merger.replace(`"signal"`, field + `, "signal"`) }

test "paths start from the file's folder, and the rest has defaults" {
  simulation = load_with([merger]).simulation("merger")
  expect simulation.folder.display() == "/here/work/a"
  expect simulation.store.folder.display() == "/here/work/checkpoints/merger"
  expect simulation.signal == :usr1 and simulation.policy.assumed_life == 86_400_000
  expect simulation.trial.memory_limit is none and not simulation.trial.shared_memory
}

test "a trial's limits are read" {
  field = `"trial": {"time_limit": "2m", "memory_limit": "8G"}`
  trial = load_with([merger_with(field)]).simulation("merger").trial
  expect trial.time_limit == 2m and trial.memory_limit == 8 << 30
}

test "rewind_after is optional, and a whole number from 1 up" {
  expect load_with([merger]).simulation("merger").rewind_after is none
  expect load_with([merger_with(`"rewind_after": 1`)]).simulation("merger").rewind_after == 1
  field = `"rewind_after": ` + each("0", "-1", "1.5", `"2"`, "true")
  expect complaint([merger_with(field)]).contains("rewind_after")
}

test "hang_time is optional, and any duration above zero" {
  expect load_with([merger]).simulation("merger").hang_time is none
  (written, length) = each((`"30m"`, 30m), (`"1us"`, 1us), (`"7d"`, 168h))
  expect load_with([merger_with(`"hang_time": ` + written)]).simulation("merger").hang_time
    == length
}

test "any other hang_time is refused by name" {
  field = `"hang_time": ` + each(`"0s"`, `"-1m"`, `"30"`, `"never"`, `""`, "30", "true")
  expect complaint([merger_with(field)]).contains("hang_time")
}

test "a mistake is named" {
  expect complaint([]).contains("has to list a simulation")
  expect complaint([merger.replace("SIGUSR1", "KILL")])
    .contains("a signal that a program can catch")
  expect complaint([merger.replace("out/", "../")]).contains("a name inside the folder")
  expect complaint([merger.replace("merger", "../x")]).contains("letters, digits")
  expect complaint([merger.replace(`["./sim"]`, "[]")]).contains("a program and its arguments")
  expect complaint([merger_with(`"quiet_time": "0s"`)]).contains("a length of time")
  expect complaint([merger_with(`"quiet_time": "2h"`)]).contains("longer than quiet_time")
  expect complaint([merger_with(`"trial": {"time_limit": "15s"}`)]).contains("longer than run_time")
  expect complaint([merger_with(`"keep": 0`)]).contains("keep")
  expect complaint([merger_with(`"kep": 1`)]).contains("kep")
}

test "folders are kept apart, however they're spelled" {
  disc = merger.replace("merger", "disc")
  expect complaint([merger, merger]).contains("two simulations")
  expect complaint([merger.replace(`"a"`, `"."`)]).contains("overlaps the store")
  io.make_folders("work/a/inner")
  file_details.make_symlink("a/inner", "work/b")
  expect complaint([merger, disc.replace(`"a"`, `"b"`)]).contains("overlaps that of merger")
  expect complaint([merger, disc.replace(`"a"`, `"ab"`)]) == "none"
}

// A resume clears out a live folder, and each supervisor clears out its own store.
test "a link can't put one's store in a live folder, or in another's store" {
  disc = merger.replace("merger", "disc").replace(`"a"`, `"b"`)
  for folder in ["a", "b"] { io.make_folders("work/{folder}/out") }
  (name, other) = each(("merger", "disc"), ("disc", "merger"))
  io.make_folders("work/checkpoints/{other}")
  file_details.make_symlink(
    system.any_path(each("../a/out", "../b/out", other)),
    "work/checkpoints/{name}",
  )
  expect complaint([merger, disc]).contains("overlaps")
}
