#!/usr/bin/env python3
"""Replaces the program's files under a running coordinator. Its saves get no verdict, and are kept."""
import shutil
import signal
import lab
from lab import *


def install():
    shutil.rmtree("bin", ignore_errors=True)
    shutil.copytree(PROGRAM + ".foreign", "bin/main.foreign")
    shutil.copy(PROGRAM, "bin/main")


install()
lab.PROGRAM = os.path.abspath("bin/main")
configure(script_with_trial_command("a", "trap 'date +%N > a.chk' USR1", ["true"]))
coordinator = Coordinator()
coordinator.wait_for("checkpoint 1 passed")

# It's held meanwhile, so that no trial starts while the files are half replaced.
coordinator.process.send_signal(signal.SIGSTOP)
install()
coordinator.process.send_signal(signal.SIGCONT)
complaint = coordinator.wait_for("a: (?:couldn't try the checkpoint|the checkpoint failed).*")
assert "couldn't try" in complaint and "main (deleted).foreign" in complaint, complaint
coordinator.process.terminate()
assert coordinator.exit_code() == 0 and not Path("checkpoints/a/rejected").exists()

last_save = Path("a/a.chk").read_text()
Coordinator().wait_for("resuming from checkpoint")
assert Path("checkpoints/a/unproven/1/a.chk").read_text() == last_save
