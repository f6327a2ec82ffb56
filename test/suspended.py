#!/usr/bin/env python3
"""Suspends healthy runs for longer than hang_time. That's no crash, and no part of a save's cost."""
from signal import SIGCONT, SIGSTOP
from lab import *


def simulation(name, text, **fields):
    return {**script_with_trial_command(name, f"echo $$ > ../{name}.pid\n{text}", ["true"]), **fields}


def pause(*pids):
    for pid in pids:
        os.kill(pid, SIGSTOP)
    time.sleep(5)
    for pid in reversed(pids):
        os.kill(pid, SIGCONT)


def pid_of(name):
    wait_until(lambda: Path(f"{name}.pid").exists() and Path(f"{name}.pid").read_text())
    return int(Path(f"{name}.pid").read_text())


prints = "while :; do echo step; sleep 0.2; done"
saves = "trap 'date +%N > a.chk' USR1"
watched = {"hang_time": "3s", "shortest_interval": "1h"}
configure(
    simulation("computes", prints, **watched),
    # What's suspended has left its parent and its session.
    simulation("waits", f"setsid -f sh -c 'echo $$ > ../rank.pid; {prints}'", **watched),
    simulation("saves", saves, shortest_interval="100ms"),
    simulation("saves_watched", f"{saves}\n{prints}", hang_time="3s", save_timeout="3s", shortest_interval="100ms"),
    # It's suspended between the two files of its first save.
    simulation("is_halfway", "trap 'echo 1 > a.chk; kill -STOP $$; echo 1 > b.chk; trap \"\" USR1' USR1", quiet_time="1s"),
)
coordinator = Coordinator()
pids = [pid_of(name) for name in ["computes", "rank", "saves", "saves_watched"]]
coordinator.wait_for("saves: checkpoint 2 passed")
coordinator.wait_for("saves_watched: checkpoint 2 passed")
wait_until(Path("is_halfway/a.chk").exists)

# The second time, the runs are continued before the coordinator can see that they were suspended.
for others in [[], [coordinator.process.pid]]:
    pause(*others, *pids)
    os.kill(pid_of("is_halfway"), SIGCONT)
    for name in ["saves", "saves_watched"]:
        passed = name + r": checkpoint \d+ passed"
        coordinator.wait_for(passed, len(coordinator.said(passed)) + 2)
        assert max(record(name)["history"]["save_costs"]) < 2000, record(name)
    coordinator.wait_for("is_halfway: checkpoint 1 passed")
    assert not coordinator.said(".*crashed.*"), coordinator.said(".*crashed.*")

assert (proven("is_halfway")[0] / "b.chk").exists()

# A real hang is still caught afterward.
os.kill(pid_of("rank"), 9)
coordinator.wait_for("waits: crashed: it hung")
assert len(coordinator.said("crashed")) == 1
