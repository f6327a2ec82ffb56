#!/usr/bin/env python3
"""A backup that a restart makes while it loads isn't taken for its answer to the save signal."""
import signal
from lab import *

backs_up = """trap 'asked=1' USR1
[ -e a.chk ] && { sleep 0.5; cp a.chk a.chk.bak; sleep 1; grep -qx good a.chk || exit 7; }
while :; do
  sleep 0.05
  [ "$asked" ] || continue
  asked=
  if [ -e bad ]; then echo torn; else echo good; fi > a.chk
done"""
names_each_save = "trap 'echo good > out/$(mktemp -u XXXXXX).chk' USR1"
configure({**script("a", backs_up), "checkpoint": ["a.chk*"], "keep": 1}, script("anew", names_each_save))
coordinator = Coordinator()

# After the resume, the backup is part of each checkpoint.
for start in [1, 2]:
    pid = coordinator.pid("a", start)
    coordinator.wait_for(r"a: checkpoint \d+ passed", len(coordinator.said(r"a: checkpoint \d+ passed")) + 1)
    Path("a/bad").touch()
    verdicts = len(coordinator.said("a: .* its trial"))
    coordinator.wait_for("a: .* its trial", verdicts + 2)
    assert [(each / "a.chk").read_text() for each in proven("a")] == ["good\n"], coordinator.said("a: .*")
    assert (proven("a")[0] / "a.chk.bak").exists() == (start == 2)
    Path("a/bad").unlink()
    os.kill(pid, signal.SIGKILL)

coordinator.wait_for("anew: checkpoint 2 passed")
assert not coordinator.said("anew: the checkpoint failed")
