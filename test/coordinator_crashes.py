#!/usr/bin/env python3
"""Kills the coordinator again and again. A checkpoint that really restarts has to be there each time."""
import random
import shutil
import subprocess
import tempfile
from lab import *

configure(toy("a", "--steps", "100000", "--garbage", "30", keep=1, shortest_interval="1ms",
              assume_crash_every="1ms"))


def restart_step(checkpoint):
    """The step that a copy of it restarts from."""
    with tempfile.TemporaryDirectory(dir=".") as folder:
        shutil.copy(checkpoint / "toy.ckpt", folder)
        result = subprocess.run([PROGRAM, "toy", "--restart", "--steps", "0"], cwd=folder,
                                capture_output=True, text=True, check=True)
        return int(result.stdout.split()[3])


coordinator = Coordinator()
coordinator.wait_for("checkpoint 1 passed")
kills, newest = 15, 0
for kill in range(kills):
    pid = coordinator.pid("a")
    time.sleep(random.uniform(0, 1.5))
    coordinator.process.kill()
    coordinator.exit_code()
    wait_until(lambda: not is_alive(pid))

    steps = [restart_step(checkpoint) for checkpoint in proven("a")]
    assert steps and steps[-1] >= newest, (steps, newest)
    newest, number = steps[-1], int(proven("a")[-1].name)

    coordinator = Coordinator()
    assert int(coordinator.wait_for(r"resuming from checkpoint (\d+)")) == number

coordinator.pid("a")
assert record("a")["crashes"] == kills and "is garbage" not in output("a")
