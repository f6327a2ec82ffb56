// These tests run the real main on a simulated machine. The scripts in test/ use real processes.
import server/scenarios {
  CommandResult, check_all_or_nothing, check_concurrent, run_command, start_command, write_file,
}

test "the toy ends with the same stars after a restart" with scenarios {
  scenarios.run(main, autostart: false, () => {
    first = start_command("toy --steps 100 --garbage 0")
    scenarios.wait(1s)
    first.signal(:usr1)
    expect first.wait_for_exit(1m) == 0

    whole = run_command("toy --steps 100").stdout.lines()
    restarted = run_command("toy --steps 100 --restart").stdout.lines()
    expect restarted[0] != whole[0] and restarted[1] == whole[1]

    write_file("toy.ckpt", "nonsense")
    expect run_command("toy --restart").stderr == "checkpointer: toy.ckpt is garbage\n"
  })
}

const simulation_a = `{"name": "a", "folder": "a", "start": ["sim"], "restart": ["sim", "-r"],`
  + ` "signal": "USR1", "checkpoint": ["restart"]}`

const config_file = `{"simulations": [` + simulation_a + `]}`

const record_file = `{"history": {"save_costs": [75000], "lives": [600000]}, "crashes": 1}`

fn with_config(scene: fn()) {
  files: [(Str, Str)] = [("sims.json", config_file), ("checkpoints/a/record.json", record_file)]
  scenarios.run(main, autostart: false, files: files.map(x => (x.0, x.1.bytes)), scene)
}

test "the status gives the evidence, and follows stop and resume" with scenarios {
  with_config(() => {
    expect run_command("status sims.json").stdout.lines() == [
      "a: not running",
      "  newest proven  none",
      "  cost of a save 1m15s",
      "  crashes        1, and one is expected every 12h5m0s",
      "  interval       42m34s",
    ]

    expect run_command("stop sims.json a").exit_code == 0
    expect run_command("status sims.json").stdout.starts_with("a: on hold\n")
    expect run_command("resume sims.json a").exit_code == 0
    expect run_command("status sims.json").stdout.starts_with("a: not running\n")
  })
}

test "each simulation has a status of its own, and a stop changes only that one" with scenarios {
  with_config(() => {
    other = simulation_a.replace(`"a"`, `"b"`)
    write_file("sims.json", `{"simulations": [` + "{simulation_a}, {other}" + "]}")
    write_file("checkpoints/a/no-stop", "")
    write_file(
      "checkpoints/a/record.json",
      `{"history": {"save_costs": [10000, 30000], "lives": [3600000, 7200000], "current_life": 0,`
        + ` "crashes_since_save": 2}, "crashes": 2, "phase": "running", "leftovers": "unknown"}`,
    )

    before = """
      a: went down with the coordinator
        newest proven  none
        cost of a save 20s
        crashes        2, and one is expected every 9h0m0s
        interval       9m29s
      b: not running
        newest proven  none
        cost of a save not measured yet
        crashes        0, and one is expected every 24h0m0s
        interval       1m0s
      """
    expect run_command("status sims.json") == CommandResult { stdout: "{before}\n" }
    expect run_command("stop sims.json b") == CommandResult {}
    expect run_command("stop sims.json c").exit_code == 1
    after = before.replace("b: not running", "b: on hold")
    expect run_command("status sims.json") == CommandResult { stdout: "{after}\n" }
  })
}

test "the status lists proven and withdrawn checkpoints, highest first" with scenarios {
  with_config(() => {
    for place in ["proven/000007", "withdrawn/000008", "proven/000009", "withdrawn/000010"] {
      write_file("checkpoints/a/{place}/restart", "stars")
    }

    lines = run_command("status sims.json").stdout.lines()
    (newest, some(time)) = lines[1].cut_text(", from ") else panic("one is proven")
    expect newest.ends_with("proven/000009")
    expect lines[5..].join("\n") == """
        checkpoint 10, from {time}, withdrawn
        checkpoint 9, from {time}
        checkpoint 8, from {time}, withdrawn
        checkpoint 7, from {time}
      """
  })
}

test "a stop is recorded whole or not at all" with scenarios {
  with_config(() => check_all_or_nothing("stop sims.json a", reads: ["status sims.json"]))
}

test "a folder that isn't there yet is another one, until she says that it moved" with scenarios {
  with_config(() => {
    write_file("checkpoints/a/proven/000001/restart", "stars")
    write_file("other.json", config_file.replace(`"folder": "a"`, `"folder": "new/b/"`))
    expect run_command("resume sims.json a --moved").exit_code == 0
    expect run_command("resume other.json a").exit_code == 1
    expect run_command("resume other.json a --moved").exit_code == 0
    write_file("new/b/params", "")
    expect run_command("resume other.json a").exit_code == 0
    expect run_command("resume sims.json a").exit_code == 1
  })
}

fn with_checkpoints(scene: fn()) {
  places = ["withdrawn/000001", "proven/000002", "proven/000003"]
  files = places.map(place => ("checkpoints/a/{place}/restart", place))
    + [("sims.json", config_file), ("a/params", "")]
  scenarios.run(main, autostart: false, files: files.map(x => (x.0[..], x.1.bytes)), scene)
}

test "a rewind prints nothing, and leaves a hold, the crashes and the interval alone"
    with scenarios {
  with_checkpoints(() => {
    write_file("checkpoints/a/record.json", record_file)
    expect run_command("stop sims.json a").exit_code == 0
    before = run_command("status sims.json").stdout.lines()
    expect run_command("rewind sims.json a 1") == CommandResult {}
    after = run_command("status sims.json").stdout.lines()
    expect after[0] == "a: on hold" and after[2..5] == before[2..5]
    expect after[1].contains("proven/000001")
    expect after[5..].map(line => line.ends_with(", withdrawn")) == [true, true, false]
  })
}

test "a rewind to a checkpoint that isn't there names those that are" with scenarios {
  number = each(-1, 0, 4, Int.max_value())
  with_checkpoints(() => {
    stderr = "checkpointer: a has no checkpoint {number}. It has 3, 2, 1\n"
    expect run_command("rewind sims.json a {number}") == CommandResult { exit_code: 1, stderr }
  })
}

test "a rewind by one step is made whole or not at all" with scenarios {
  with_checkpoints(() => check_all_or_nothing("rewind sims.json a 2", reads: ["status sims.json"]))
}

test "a rewind takes turns with her other commands" with scenarios {
  set_time_limit(120s)
  other = each("rewind sims.json a 3", "stop sims.json a")
  with_checkpoints(() => check_concurrent("rewind sims.json a 1", other, reads: [
    "status sims.json",
  ]))
}

test "mistakes are reported" with scenarios {
  with_config(() => {
    expect run_command("stop sims.json b")
      == CommandResult { exit_code: 1, stderr: "checkpointer: no simulation is named b\n" }
    expect run_command("status missing.json").exit_code == 1
    expect run_command("run").exit_code == 2
    expect run_command("rewind sims.json a last").exit_code == 2
    expect run_command("rewind sims.json a 1").stderr.ends_with("It has none\n")
  })
}
