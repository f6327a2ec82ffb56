#!/usr/bin/env python3
"""Gives the coordinator simulations that are awkward to try, written as shell scripts."""
import os
from lab import *

here = Path.cwd()
Path("tables").write_text("cooling\n")

niceness = min(os.nice(0) + 10, 19)
in_trial = 'test -z "$CHECKPOINT_TRIAL" ||'
configure(
    script("plain", f'grep -q cooling ../tables; echo $$ >> energy.log; {saves}\n{in_trial} test $(nice) = {niceness}'),
    script("writes", f"echo $$ >> {here}/writes/energy.log; {saves}"),
    script("reads", f"{in_trial} cat {here}/reads/out/a.chk; {saves}"),
    script("hangs", f"{in_trial} exec sleep 100; {saves}", time_limit="1s"),
    # No single process is over the limit. Without fullblock, the save signal cuts dd's read short.
    script("swells", f"""{in_trial} {{ for i in 1 2 3 4; do dd if=/dev/zero bs=40M iflag=fullblock | sleep 100 & done; wait; }}
           {saves}""", memory_limit="100M"),
    # These leave their parent and its session, as a launcher's daemons do.
    script("strays", f"""{in_trial} {{ for i in 1 2 3 4; do setsid -f sh -c 'dd if=/dev/zero bs=40M | sleep 100'; done; sleep 20; }}
           {saves}""", memory_limit="100M"),
    script("deaf", ""),
    script("talks", f"echo loaded > /dev/stdout; echo warning >> /dev/stderr; {saves}"),
)
coordinator = Coordinator()

coordinator.wait_for("plain: checkpoint 2 passed")
assert "passed" in coordinator.wait_for("talks: .* its trial.*")
coordinator.wait_for("hangs: the checkpoint failed its trial: it took longer than 1s")
coordinator.wait_for("swells: the checkpoint failed its trial: it used more than 100.0 MiB")
assert "it used more than 100.0 MiB" in coordinator.wait_for("strays: .* its trial.*")
coordinator.wait_for("deaf: no checkpoint: it isn't handling its save signal")
for name in ["writes", "reads"]:
    coordinator.wait_for(f"{name}: the checkpoint failed its trial")

coordinator.process.terminate()
assert coordinator.exit_code() == 0
assert not coordinator.said("crashed") and len(coordinator.said("running as")) == 8
for name in ["writes", "reads"]:
    assert "Permission denied" in Path(f"checkpoints/{name}/rejected/trial.log").read_text()
for name in ["writes", "reads", "hangs", "swells", "strays", "deaf"]:
    assert proven(name) == []
for name in ["plain", "writes"]:
    assert len(Path(name, "energy.log").read_text().split()) == 1
assert not list(Path("checkpoints").glob("*/scratch"))
