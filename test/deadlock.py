#!/usr/bin/env python3
"""A deadlock that meets a save isn't taken for a costly save."""
from lab import *

# Its first run deadlocks when it's asked for its second save. Its second has no saves to answer.
deadlocks = """[ -e ran ] && exit 0
touch ran
trap '[ -e a.chk ] && { trap : USR1; while :; do sleep 0.1; done; }; echo good > a.chk' USR1
while :; do echo step; sleep 0.1; done"""
configure({**script_with_trial_command("a", deadlocks, ["true"]), "hang_time": "3s", "save_timeout": "4s"})
coordinator = Coordinator()
coordinator.wait_for("checkpoint 1 passed")
cost = record("a")["history"]["save_costs"]

assert coordinator.exit_code() == 0 and coordinator.said("wrote no checkpoint file in time")
assert record("a")["crashes"] == 1 and coordinator.said("crashed: it hung")
assert record("a")["history"]["save_costs"] == cost and len(cost) == 1, record("a")
