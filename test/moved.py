#!/usr/bin/env python3
"""An old name with a new folder is refused until she says that it moved. A whole project may move."""
from lab import *

old = finishes_after_one_checkpoint("a")
new = {**script_with_trial_command("b", "exit", ["true"]), "name": "a", "restart": ["test", "-s", "a.chk"]}
configure(old)
assert command("run", "sims.json").returncode == 0 and proven("a")

configure(script_with_trial_command("other", "touch started; exit", ["true"]), new)
before = everything()
for words in [["resume", "sims.json", "a"], ["run", "sims.json"], ["rewind", "sims.json", "a", "1"]]:
    result = command(*words)
    assert result.returncode == 1 and everything() == before, result
    for part in [str(Path("a").resolve()), str(Path("b").resolve()), "new name", "resume CONFIG NAME --moved"]:
        assert part in result.stderr, result

assert command("resume", "sims.json", "a", "--moved").returncode == 0
result = command("run", "sims.json")
assert result.returncode == 0 and "a: resuming" in result.stderr, result

parts = list(Path().iterdir())
Path("elsewhere").mkdir()
for part in parts:
    part.rename("elsewhere" / part)
assert command("resume", "elsewhere/sims.json", "a").returncode == 0
result = command("run", "elsewhere/sims.json")
assert result.returncode == 0 and "a: resuming" in result.stderr, result

# A store from an older build takes the folder that it's next run with, even if nothing starts.
os.chdir("elsewhere")
Path("checkpoints/a/record.json").write_text('{"hold": "finished"}')
configure(old)
assert "already finished" in command("run", "sims.json").stderr
configure(new)
assert "--moved" in command("run", "sims.json").stderr
