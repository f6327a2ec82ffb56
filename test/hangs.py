#!/usr/bin/env python3
"""Runs that hang in different ways, beside some that only seem to. Each hang is one crash."""
from lab import *

# Each finishes in its second run.
hung = {
    "sleeps": "echo step 1; sleep 60",
    "spins": "while :; do :; done",
    "exits_with_0": "trap 'exit 0' TERM; sleep 60 & wait",
    "tears_a_save": "trap 'sleep 1; echo torn > a.chk; exit 1' TERM; sleep 60 & wait",
    "has_a_link": "ln -s ../outlasts_them neighbor; sleep 60",
}


def repeat(step):
    return f"for i in $(seq 25); do {step}; sleep 0.2; done"


alive = {
    "prints": repeat("echo $i") + "\n" + repeat("echo $i >&2"),
    "writes_a_skipped_file": "mkdir -p snapshots/gas; exec 3> snapshots/gas/density\n" + repeat("echo $i >&3"),
    "leaves_no_file": repeat("touch out/part; rm out/part"),
    "keeps_size_and_time": repeat("cp -p sim.sh copy"),
    "loses_its_log": "sleep 1; rm ../checkpoints/loses_its_log/output.log\n" + repeat("echo $i"),
    "outlasts_them": "until [ -e ../has_a_link/done ]; do echo step | tee -a energy.txt; sleep 0.2; done",
    "is_unwatched": "sleep 5",
}


def simulation(name, first_run):
    text = f"[ -e ran ] && {{ touch done; exit 0; }}\ntouch ran\n{first_run}\nexit 0"
    fields = script_with_trial_command(name, text, ["test", "-s", "a.chk"], skip=["snapshots/*"])
    return {**fields, "shortest_interval": "1m", **({} if name == "is_unwatched" else {"hang_time": "3s"})}


# This one hangs from its second checkpoint, and finishes from its first.
poisoned = {**simulation("poisoned", "grep -qx first a.chk || sleep 60"), "rewind_after": 1}
for number, text in [(1, "first\n"), (2, "poisoned\n")]:
    os.makedirs(f"checkpoints/poisoned/proven/{number:06}")
    Path(f"checkpoints/poisoned/proven/{number:06}/a.chk").write_text(text)

configure(poisoned, *(simulation(*each) for each in {**hung, **alive}.items()))
coordinator = Coordinator()
assert coordinator.exit_code() == 0

crashes = sorted(coordinator.said(r"(\w+): crashed: (.*)"))
assert crashes == [(name, "it hung, with no sign of life for 3s") for name in sorted([*hung, "poisoned"])], crashes
assert all(record(name)["crashes"] == 1 and Path(name, "done").exists() for name in hung)
assert not any(record(name)["crashes"] or Path(name, "done").exists() for name in alive)
assert command("status", "sims.json").stdout.count("crashes        1,") == len(crashes)
assert coordinator.said("poisoned: rewound to checkpoint 1") and Path("poisoned/a.chk").read_text() == "first\n"

# It had its time to exit, though its wrapper died at once, and what it wrote meanwhile got no trial.
assert Path("checkpoints/tears_a_save/unproven/1/a.chk").read_text() == "torn\n" and not proven("tears_a_save")
