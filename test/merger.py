#!/usr/bin/env python3
"""Runs toys to their end through crashes and garbage, and checks what they resumed from."""
import os
import re
import signal
from lab import *

steps = ["--steps", "600"]
configure(
    # Its saves take longer than the quiet time, so only the open file shows that they aren't over.
    toy("slow", *steps, "--garbage", "0", "--save-time", "400ms"),
    toy("flaky", *steps, "--garbage", "40", "--crash-every", "6s"),
    toy("garbage", *steps, "--garbage", "100"),
)
coordinator = Coordinator()

coordinator.wait_for("slow: checkpoint 2 passed")
os.kill(coordinator.pid("slow"), signal.SIGKILL)
coordinator.wait_for("garbage: the checkpoint failed its trial")
os.kill(coordinator.pid("garbage"), signal.SIGKILL)
assert "another coordinator" in command("run", "sims.json").stderr
assert coordinator.exit_code() == 0

expected = command("toy", *steps, "--step-time", "0s").stdout.splitlines()[-1]
for name in ["slow", "flaky", "garbage"]:
    assert output(name).splitlines()[-1] == expected, output(name)
    good = {"0", *re.findall(r"saved well at step (\d+)", output(name))}
    assert set(re.findall(r"starting at step (\d+)", output(name))) <= good, output(name)
    assert "is garbage" not in output(name)

log = "\n".join(coordinator.said("slow: .*"))
before, resumed = re.split(r"resuming from checkpoint (\d+)", log)[:2]
assert resumed == re.findall(r"checkpoint (\d+) passed", before)[-1], log
assert record("slow")["crashes"] == 1 and min(record("slow")["history"]["save_costs"]) >= 400
assert len(proven("slow")) == 2

for file in [Path("slow/toy.ckpt"), proven("slow")[-1] / "toy.ckpt"]:
    assert file.stat().st_size > 16 << 20 and file.stat().st_blocks * 512 < 1 << 20

assert proven("garbage") == [] and len(coordinator.said("garbage: starting from the beginning")) == 2
assert Path("checkpoints/garbage/unproven/1/toy.ckpt").exists()
assert Path("checkpoints/garbage/rejected/checkpoint/toy.ckpt").exists()

again = command("run", "sims.json")
assert again.returncode == 0 and again.stderr.count("already finished") == 3, again
