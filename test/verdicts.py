#!/usr/bin/env python3
"""A code that names each save anew passes its trial. A save whose trial runs out of time is rejected."""
from lab import *

names_anew = """trap 'echo stars > $(mktemp -u out/XXXXXXXX).chk' USR1
until [ -z "$CHECKPOINT_TRIAL" ] && [ -d ../checkpoints/anew/proven/000001 ]; do sleep 0.05; done
exit"""
waits_for_rejection = """trap 'echo stars > a.chk' USR1
until [ -e ../checkpoints/slow/rejected/checkpoint/a.chk ]; do sleep 0.05; done
exit"""
configure(
    script("anew", names_anew),
    script_with_trial_command("slow", waits_for_rejection, ["sleep", "60"], time_limit="1s"),
)

result = command("run", "sims.json")
assert (result.returncode, result.stdout) == (0, "") and proven("slow") == [], result
assert "anew: checkpoint 1 passed its trial" in result.stderr, result
assert "slow: the checkpoint failed its trial: it took longer than 1s" in result.stderr, result
