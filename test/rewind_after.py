#!/usr/bin/env python3
"""The third checkpoint passes a trial, but every run from it crashes, and the second is damaged in the store."""
from lab import *

# Each save has a name of its own. No trial may read the live one, whichever checkpoint it's given.
trial = ["sh", "-c", 'grep -q . *.chk && ! cat "$0"/*.chk', str(Path("a").resolve())]
simulation = script_with_trial_command("a", """
[ -e 1.chk ] || exit 9
[ ! -e ran ] || exit 0
touch ran
step=1
trap '[ $step = 3 ] || { rm $step.chk; step=$((step + 1)); echo stars > $step.chk; }' USR1
until [ -d ../checkpoints/a/proven/000003 ]; do sleep 0.05; done
: > ../checkpoints/a/proven/000002/2.chk
exit 9
""", trial)
Path("a/1.chk").write_text("first\n")
configure({**simulation, "keep": 3, "rewind_after": 1})

coordinator = Coordinator()
outcome = coordinator.wait_for(".*crashed from checkpoint.*")
assert outcome.endswith("a: rewound to checkpoint 1, because 1 run crashed from checkpoint 3"), outcome
assert coordinator.exit_code() == 0 and coordinator.said(r"resuming from checkpoint (\d+)") == ["1", "3", "1"]
assert coordinator.said(r"checkpoint (\d+) a fresh trial") == ["2", "1"]
assert Path("checkpoints/a/withdrawn/000003/3.chk").read_text() == "stars\n" and record("a")["crashes"] == 2
