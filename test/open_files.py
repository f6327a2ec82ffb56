#!/usr/bin/env python3
"""A file that's opened during a save holds it, but a log that's always open or is skipped doesn't."""
from lab import *

renames = """echo old > b.chk
save() { trap '' USR1; echo new > a.chk; { sleep 1; echo new; mv b.tmp b.chk; } > b.tmp; }
trap save USR1"""
has_saved = ["test", "-s", "a.chk"]
configure(
    # Its quiet time leaves room for a busy machine to be slow in opening b.tmp.
    {**script_with_trial_command("renames", renames, ["cmp", "a.chk", "b.chk"]), "quiet_time": "600ms"},
    script_with_trial_command("logs", "exec 8>> energy.log; trap 'echo new > a.chk; echo saved >&8' USR1", has_saved),
    script_with_trial_command("skips", "trap 'echo new > a.chk; exec 8>> next.log' USR1", has_saved, skip=["*.log"]),
    {**script_with_trial_command("stuck", "trap 'exec 8> b.tmp; echo new > a.chk' USR1", has_saved),
     "save_timeout": "2s"},
)
coordinator = Coordinator()

for name in ["renames", "logs", "skips"]:
    verdict = coordinator.wait_for(f"{name}: .* its trial.*")
    assert "passed" in verdict, verdict
coordinator.wait_for("stuck: no checkpoint: it still had b.tmp open for writing")
