#!/usr/bin/env python3
"""A running coordinator lets her rewind only a simulation that it's leaving alone."""
import signal
from lab import *

gate = Path("gate").resolve()
gate.touch()
trial = ["sh", "-c", 'until test -e "$0"; do sleep 0.05; done', str(gate)]
configure({**script_with_trial_command("a", "trap 'date +%N > a.chk' USR1", trial), "keep": 1000})
coordinator = Coordinator()


def is_refused():
    result = command("rewind", "sims.json", "a", "1")
    assert result.returncode == 0 or (result.returncode == 1 and "stop the simulation first" in result.stderr), result
    return result.returncode == 1


coordinator.wait_for("checkpoint 2 passed")
assert is_refused()

# It's on hold, but its last save is still being tried.
gate.unlink()
time.sleep(1)
wait_until(Path("checkpoints/a/scratch/tried").exists)
os.kill(coordinator.pid("a"), signal.SIGTERM)
coordinator.wait_for("a: on hold")
assert is_refused() and not Path("checkpoints/a/withdrawn").exists()

gate.touch()
wait_until(lambda: not is_refused())
command("resume", "sims.json", "a")
assert coordinator.wait_for(r"resuming from checkpoint (\d+)") == "1"

# The coordinator dies. That's still a crash, and what she puts there after the rewind is tried.
coordinator.pid("a", start=2)
coordinator.process.kill()
wait_until(lambda: not is_refused())
Path("a/a.chk").write_text("hers")
coordinator = Coordinator()
number = int(coordinator.wait_for(r"resuming from checkpoint (\d+)"))
assert Path(f"checkpoints/a/proven/{number:06}/a.chk").read_text() == "hers" and record("a")["crashes"] == 1
