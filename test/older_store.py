#!/usr/bin/env python3
"""An older build's run went down in a power cut. It resumes from the proven file, and the torn one is kept."""
from lab import *

checks_its_files = "grep -qx good a.chk; grep -qx torn ../checkpoints/a/unproven/1/a.chk; exit"
configure(script_with_trial_command("a", checks_its_files, ["true"]))
Path("a/a.chk").write_text("torn\n")
store = Path("checkpoints/a")
(store / "proven/000001").mkdir(parents=True)
(store / "proven/000001/a.chk").write_text("good\n")
(store / "record.json").write_text('{"phase": "running", "leftovers": "unknown"}')
(store / "no-stop").touch()

for words in ["it went down with the last coordinator, which is a crash", "already finished"]:
    result = command("run", "sims.json")
    assert (result.returncode, result.stdout) == (0, "") and words in result.stderr, result
