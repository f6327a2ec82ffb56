#!/usr/bin/env python3
"""Shows a limit that README.md gives, and its remedy: a restart that quietly starts over passes."""
from lab import *

saves_garbage = "trap 'echo garbage > out/a.chk' USR1"
load = "grep -qs stars out/a.chk || echo starting from the beginning"
configure(
    script("trusted", f"{load}; {saves_garbage}"),
    script("checked", f"{load}; {saves_garbage}", command=["grep", "-q", "stars", "out/a.chk"]),
)
coordinator = Coordinator()

coordinator.wait_for("trusted: checkpoint 1 passed")
coordinator.wait_for("checked: the checkpoint failed its trial: it exited with 1")
coordinator.process.terminate()
assert coordinator.exit_code() == 0 and proven("checked") == []
