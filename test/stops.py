#!/usr/bin/env python3
"""Stops a simulation in each deliberate way. None of them may count as a crash."""
import os
import re
import signal
from lab import *

# No save falls due, so each one here is the last before a stop.
configure(toy("a", "--steps", "100000", "--garbage", "0", shortest_interval="1h",
              trial={"run_time": "1s"}))


def wait_until_listening(start):
    wait_until(lambda: output("a").count("starting at") == start)
    time.sleep(0.5)


coordinator = Coordinator()
pid = coordinator.pid("a")
wait_until_listening(1)
assert command("stop", "sims.json", "a").returncode == 0
coordinator.wait_for("a: stopped")
assert not Path(f"/proc/{pid}").exists() and len(proven("a")) == 1
time.sleep(2)
assert len(coordinator.said("running as")) == 1

assert command("resume", "sims.json", "a").returncode == 0
wait_until_listening(2)
assert re.findall(r"starting at step (\d+)", output("a"))[1:] == re.findall(r"well at step (\d+)", output("a"))
os.kill(coordinator.pid("a", start=2), signal.SIGTERM)
coordinator.wait_for("a: on hold")

command("resume", "sims.json", "a")
wait_until_listening(3)
coordinator.process.send_signal(signal.SIGINT)
assert coordinator.exit_code() == 0 and coordinator.said("checkpoint 2 passed")

# The machine shuts down, and signals everything. The next run goes on by itself.
coordinator = Coordinator()
wait_until_listening(4)
os.kill(coordinator.pid("a"), signal.SIGTERM)
coordinator.process.terminate()
assert coordinator.exit_code() == 0

# A second Ctrl-C doesn't wait for a slow trial.
simulation = json.loads(Path("sims.json").read_text())["simulations"][0]
configure({**simulation, "trial": {"command": ["sleep", "100"]}})
coordinator = Coordinator()
wait_until_listening(5)
coordinator.process.send_signal(signal.SIGINT)
coordinator.wait_for("a: saved in")
wait_until(lambda: record("a")["phase"] == "stopping")
coordinator.process.send_signal(signal.SIGINT)
assert coordinator.exit_code() == -signal.SIGINT

coordinator = Coordinator()
coordinator.wait_for("resuming from checkpoint 2")
coordinator.pid("a")
assert record("a")["crashes"] == 0 and record("a")["history"]["lives"] == []

# Nor does it count if she's too quick for the supervisor, which looks five times a second.
for _ in range(5):
    coordinator.process.send_signal(signal.SIGINT)
    coordinator.wait_for("saving and stopping")
    coordinator.process.send_signal(signal.SIGINT)
    coordinator.exit_code()
    coordinator = Coordinator()
    coordinator.pid("a")
    assert record("a")["crashes"] == 0
