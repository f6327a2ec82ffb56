import tasks
import ./coordinator
import ./fakes { merger }
import ./supervised { has_logged, live, pretend, save_stars, starts, supervise }

with coordinator

fn open_live(name: Str) -> io.File {
  io.make_folders(live(listing.parent_of(name)))
  io.open_to_write(live(name))
}

// The quiet time is 5s. The temporary file may take the name of a log that's still open.
test "what's proven is the whole save, wherever and however slowly its parts are written" {
  set_time_limit(120s)
  pretend()
  temporary = each("part", ".part", "tmp/deep/part", "energy.log")
  (delay, writing_time, gap) = (each(0s, 4s), each(1s, 6s, 50s), each(0s, 200ms))
  _log = open_live("energy.log")
  _ = supervise(2m + 10s, () => {
    io.rename(live("energy.log"), live("energy.log.1"))
    save_stars()
    _ = tasks.sleep(delay)
    file = open_live(temporary)
    _ = tasks.sleep(writing_time)
    file.close()
    _ = tasks.sleep(gap)
    io.rename(live(temporary), live("restart/1"))
  })

  expect io.list_names("{merger().store.proven(1)}/restart") == ["0", "1"]
}

type Logging = kept_open | kept_open_and_renamed | skipped | opened_for_each_line

test "no way of keeping a log holds up a save" {
  pretend()
  way = each(Logging.all)
  var log: io.File? = if way is :kept_open | :kept_open_and_renamed {
    open_live("log")
  } else {
    none
  }

  _ = supervise(70s, () => {
    save_stars()
    if way is :kept_open_and_renamed { io.rename(live("log"), live("log.1")) }
    if way is :skipped { log = open_live("snapshots/log") }
    for _ in 0..4 {
      file = open_live(if way is :opened_for_each_line { "log" } else { "snapshots/other" })
      file.add("a line")
      _ = tasks.sleep(1s)
      file.close()
      _ = tasks.sleep(1s)
    }

    expect merger().store.newest() == 1
  })

  expect merger().store.newest() == 1
}

test "a file that holds a save until its time runs out is named" {
  pretend()
  has_written = each(true, false)
  _ = supervise(12m, () => {
    if has_written { save_stars() }
    _file = open_live("part")
    _ = tasks.sleep(11m)
  })

  expect has_logged("no checkpoint: it still had part open for writing")
}

fn warnings() -> List<Text> {
  Log.lines.filter_map(line => {
    (files, _) = (try line.cut_text("a resume won't put back ").1).cut_text(", which")
    Text(files)
  })
}

type Use = created | changed | linked | untouched | removed | temporary

test "a warning names exactly the files that a save wrote and a resume wouldn't put back" {
  pretend()
  (name, is_left_out) =
    each(("rng", true), (".deep/down/rng", true), ("restart/rng", false), ("snapshots/rng", false))
  use = each(Use.all)
  io.make_folders(live(listing.parent_of(name)))
  if use is :changed | :untouched | :removed { io.save(live(name), "old") }
  _ = supervise(90s, () => {
    if use is :created | :changed | :temporary { io.save(live(name), "newer") }
    if use is :linked { file_details.make_symlink(".", live(name)) }
    save_stars(1s)
    if use is :removed | :temporary { io.remove(live(name)) }
  })

  is_written = use is :created | :changed | :linked
  expect warnings().join("; ") == if is_left_out and is_written { name } else { "" }
}

// Each save writes one more file than the last, and the run crashes between them.
test "a warning names five files in order and counts the rest, and none is warned of again" {
  pretend(life: 90s)
  (count, first) = each((1, "a"), (5, "a, b, c, d, e"), (8, "a, b, c, d, e and 3 more"))
  var written = count
  _ = supervise(3m, () => {
    for index in reverse 0..written { io.save(live("abcdefghi"[index..index + 1]), "{written}") }
    save_stars()
    written += 1
  })

  expect starts() == 2
  expect warnings() == [Text(first), Text("abcdefghi"[count..count + 1])]
}

test "a save that runs out of time is warned of too, as `checkpoint` may match none of it" {
  pretend()
  _ = supervise(12m, () => io.save(live("state"), "stars"))
  expect warnings() == ["state"]
}
