// These tests run the real main on a simulated machine. The scripts in test/ use real processes.
import server/scenarios { run_command, start_command, write_file }

test "the toy ends with the same stars after a restart" with scenarios {
  scenarios.run(main, autostart: false, () => {
    first = start_command("toy --steps 100 --garbage 0")
    scenarios.wait(1s)
    first.signal(:usr1)
    expect first.wait_for_exit(1m) == 0

    whole = run_command("toy --steps 100").stdout.lines()
    restarted = run_command("toy --steps 100 --restart").stdout.lines()
    expect restarted[0] != whole[0] and restarted[1] == whole[1]

    write_file("toy.ckpt", "nonsense")
    expect run_command("toy --restart").stderr == "checkpointer: toy.ckpt is garbage\n"
  })
}
