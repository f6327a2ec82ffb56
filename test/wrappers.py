#!/usr/bin/env python3
"""Runs a simulation from a bash script with an EXIT trap, which catches the save signal only to die."""
from lab import *

# The waits give the toy time to set up its handler, even on a busy machine.
simulation = toy("a", "--garbage", "0", shortest_interval="4s", trial={"run_time": "4s"})
wrapper = ["bash", "-c", 'trap "echo cleaning up" EXIT; "$@"', "job.sh"]
configure({**simulation, "start": wrapper + simulation["start"], "restart": wrapper + simulation["restart"]})
coordinator = Coordinator()

outcome = coordinator.wait_for("a: (?:crashed.*|.* its trial.*)")
assert "passed" in outcome, outcome
