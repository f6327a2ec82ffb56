#!/usr/bin/env python3
"""A code that makes a folder for each save, and restarts from its latest, survives a crash in a save."""
from lab import *

# Its first run dies in a save. A later one says which folder it read, and finishes.
dies = """for d in step*; do [ -d $d ] && last=$d; done
[ "$last" ] && { test -s $last/restart || exit 7; }
[ -e ran ] && { echo "from ${last:-nothing}"; exit 0; }
touch ran
save() { n=$((n + 1)); mkdir step$n; : > step$n/restart; [ $n = $fatal ] && exit 9; echo $n > step$n/restart; }
trap save USR1"""
cases = {"a": ("step*/restart", 3, "step2"), "b": ("step*/restart", 1, "nothing"), "c": ("step*", 1, "nothing")}
configure(*({**script_with_trial_command(name, f"fatal={fatal}\n{dies}", ["true"]), "checkpoint": [pattern]}
            for name, (pattern, fatal, _) in cases.items()))
coordinator = Coordinator()

for name, (_, _, folder) in cases.items():
    coordinator.pid(name, 2)
    assert coordinator.wait_for(f"{name}: (finished|crashed: it exited with 7)") == "finished"
    assert output(name) == f"from {folder}\n" and Path(name, "out").is_dir()
assert coordinator.exit_code() == 0

assert command("rewind", "sims.json", "a", "1").returncode == 0 and not list(Path("a").glob("step?"))
assert command("resume", "sims.json", "a").returncode == 0
assert command("run", "sims.json").returncode == 0 and output("a").endswith("from step1\n")
