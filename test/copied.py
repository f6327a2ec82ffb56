#!/usr/bin/env python3
"""A copy of a project is refused if its simulation's part of the store is a link to the original's."""
from lab import *

top = Path.cwd()
for is_linked_first in [True, False]:
    place = top / str(is_linked_first)
    for folder in ["disk", "project/checkpoints/a"]:
        (place / folder).mkdir(parents=True)
    os.chdir(place / "project")

    def link():
        Path("checkpoints/a").rename(place / "disk/a")
        Path("checkpoints/a").symlink_to(place / "disk/a")

    if is_linked_first:
        link()
    configure(finishes_after_one_checkpoint("a"))
    assert command("run", "sims.json").returncode == 0 and proven("a")
    if not is_linked_first:
        link()

    os.chdir(place)
    subprocess.run(["cp", "-a", "project", "copy"], check=True)
    before = everything()
    for words in [["run", "copy/sims.json"], ["resume", "copy/sims.json", "a"], ["rewind", "copy/sims.json", "a", "1"]]:
        result = command(*words)
        assert result.returncode == 1 and "--moved" in result.stderr and everything() == before, result

    assert command("resume", "project/sims.json", "a").returncode == 0
    assert "resuming" in command("run", "project/sims.json").stderr
    assert command("resume", "copy/sims.json", "a", "--moved").returncode == 0
    assert "resuming" in command("run", "copy/sims.json").stderr
    assert "--moved" in command("run", "project/sims.json").stderr
