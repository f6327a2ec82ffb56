#!/usr/bin/env python3
"""A crash's files get no trial after `checkpoint` is edited or the project is moved with tar."""
import shutil
from lab import *

# Its first run saves once and tears the file. A later one only finishes from the good save.
tears = """[ -e a.chk ] && { grep -qx good a.chk && test -s rng.state && touch done; exit 0; }
trap 'trap "" USR1; echo good > a.chk; echo r > rng.state' USR1
until [ -d ../checkpoints/a/proven/000001 ]; do sleep 0.05; done
echo torn > a.chk
kill -$(cat signal) $(cat pid)
exit 9"""
top = Path.cwd()


def crash(project, checkpoint, signal):
    """The coordinator gets that signal as the run dies."""
    (top / project).mkdir()
    os.chdir(top / project)
    simulation = {**script_with_trial_command("a", tears, ["true"]), "checkpoint": checkpoint, "keep": 1}
    configure(simulation)
    Path("a/signal").write_text(signal)
    coordinator = Coordinator()
    Path("a/pid").write_text(str(coordinator.process.pid))
    coordinator.exit_code()
    return simulation


def expect_plain_resume():
    result = command("run", "sims.json")
    assert "resuming from checkpoint 1" in result.stderr and "trial" not in result.stderr, result
    assert Path("a/done").exists() and [each.name for each in proven("a")] == ["000001"], result


one, both = ["a.chk"], ["a.chk", "rng.state"]
for signal in ["TERM", "KILL"]:
    for old, new in [(one, both), (both, one)]:
        configure({**crash(f"{signal}{len(old)}", old, signal), "checkpoint": new})
        expect_plain_resume()

crash("moved", one, "TERM")
subprocess.run("mkdir ../new; tar cf - . | tar xf - -C ../new", shell=True, check=True)
shutil.copytree(top / "new", top / "hers")
os.chdir(top / "new")
expect_plain_resume()

os.chdir(top / "hers")
Path("a/a.chk").write_text("good\n")
assert "resuming from checkpoint 2" in command("run", "sims.json").stderr
