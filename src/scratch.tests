import system { FakeDisk }
import ./fakes { FakeHoles, merger }
import ./holes { Holes }

fn disk() -> FakeDisk {
  var fake = FakeDisk.new()
  for name in ["tables", "run/params", "run/restart/0", "run/restart/1", "run/snapshots/0"] {
    fake.files["/work/{name}"] = "live".bytes
  }

  fake.files["/work/store/merger/candidate/restart/0"] = "candidate".bytes
  fake
}

with Fs, Disk, FileInfo, FileControl = disk(), Holes = FakeHoles {}

test "a trial gets the candidate and the inputs, and not the live checkpoint or what's skipped" {
  folder = prepare(merger(), merger().checkpoint)
  expect io.walk(folder, _ => true).map(entry => entry.name).join(" ")
    == "params restart restart/0 snapshots"
  expect io.read_text("{folder}/restart/0") == "candidate"
  expect io.read_text("{folder}/../tables") == "live"
}

test "removing the scratch copy leaves what it links to" {
  _ = prepare(merger(), merger().checkpoint)
  merger().store.tidy()
  expect io.exists("/work/tables") and io.exists("/work/run/params")
}
