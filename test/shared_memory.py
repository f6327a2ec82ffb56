#!/usr/bin/env python3
"""Runs simulations that use /dev/shm, which a trial can only write if she says so."""
import shutil
import tempfile
from lab import *

shm = Path(tempfile.mkdtemp(dir="/dev/shm"))
atexit.register(shutil.rmtree, shm, ignore_errors=True)
log_row = f'echo "${{CHECKPOINT_TRIAL:-live}}" >> {shm}/rows'
own_segment = f"echo ranks > {shm}/segment.$$"
configure(
    script("appends", f"{log_row}; {saves}"),
    script("ranks", f"{own_segment}; {saves}", shared_memory=True),
)
coordinator = Coordinator()

wait_until(lambda: coordinator.said("appends: .* its trial"))
assert (shm / "rows").read_text() == "live\n"
coordinator.wait_for("ranks: checkpoint 1 passed")

coordinator.process.terminate()
assert coordinator.exit_code() == 0
assert (shm / "rows").read_text() == "live\n" and proven("appends") == []
assert "Permission denied" in Path("checkpoints/appends/rejected/trial.log").read_text()
