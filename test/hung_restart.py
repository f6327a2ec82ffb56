#!/usr/bin/env python3
"""A restart that hangs fails its trial, even when the kernel writes its files back meanwhile."""
from lab import *

# On ext4, a file with this many runs of data takes one more block once it reaches the disk.
saves_garbage = """save() {
  for run in $(seq 20); do echo garbage | dd of=out/a.chk bs=1M seek=$run 2> /dev/null; done
}"""

# The kernel would do this by itself, after half a minute.
hangs = """if test -z "$CHECKPOINT_TRIAL"; then trap save USR1; else trap 'sync out/a.chk' USR1; fi"""

configure(script("a", f"{saves_garbage}\n{hangs}", time_limit="3s"))
coordinator = Coordinator()

verdict = coordinator.wait_for("a: .* its trial.*")
assert "it took longer than 3s" in verdict and proven("a") == [], verdict
