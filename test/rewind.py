#!/usr/bin/env python3
"""Goes back by hand past a finished run's last files, and forward again."""
import shutil
from lab import *

configure(script_with_trial_command("a", """
grep -qx first a.chk || exit 9
if [ -e ran ]; then next=000003; else next=000002; fi
touch ran
trap 'trap "" USR1; echo later > a.chk' USR1
until [ -d ../checkpoints/a/proven/$next ]; do sleep 0.05; done
echo final > a.chk
exit
""", ["test", "-s", "a.chk"]))
Path("a/a.chk").write_text("first\n")
assert command("run", "sims.json").returncode == 0
for number, checkpoint in enumerate(proven("a"), 1):
    os.utime(checkpoint, (number, number))


def rewind(number):
    """Returns the checkpoints that the status lists afterward."""
    result = command("rewind", "sims.json", "a", number)
    assert (result.returncode, result.stdout, result.stderr) == (0, "", ""), result
    return command("status", "sims.json").stdout.splitlines()[5:]


before = everything()
result = command("rewind", "sims.json", "a", "7")
assert result.returncode == 1 and "no checkpoint 7. It has 2, 1" in result.stderr and everything() == before, result

first, second = "  checkpoint 1, from 1970-01-01T00:00:01Z", "  checkpoint 2, from 1970-01-01T00:00:02Z"
assert rewind("1") == [second + ", withdrawn", first]
assert Path("checkpoints/a/unproven/1/a.chk").read_text() == "final\n" and record("a")["hold"] == "finished"
assert rewind("000002") == [second, first]
rewind("1")
shutil.move("checkpoints/a/withdrawn", "archive")

assert command("resume", "sims.json", "a").returncode == 0
result = command("run", "sims.json")
assert result.returncode == 0 and "resuming from checkpoint 1" in result.stderr, result
shutil.move("archive", "checkpoints/a/withdrawn")
third, *others = rewind("2")
assert re.fullmatch("  checkpoint 3, from .*Z, withdrawn", third) and others == [second, first]
