#!/usr/bin/env python3
"""She's warned, once, of a file that a save writes and `checkpoint` doesn't match."""
from lab import *

ranks = "trap 'for rank in 0 1 2; do date +%N > rank$rank; done' USR1"
configure({**script_with_trial_command("a", ranks, ["true"]), "checkpoint": ["rank0", "rank1"]})
coordinator = Coordinator()

coordinator.wait_for("checkpoint 3 passed")
warnings = coordinator.said("a: .*rank2.*")
assert len(warnings) == 1, warnings
assert all(words in warnings[0] for words in ["resume won't put", "checkpoint", "trial.skip"])
