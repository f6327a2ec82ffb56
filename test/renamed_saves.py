#!/usr/bin/env python3
"""Shows a remedy that README.md gives: a save is whole if `checkpoint` matches its temporary names."""
from lab import *

saves_slowly = """save() {
  echo new > out/a.chk
  { sleep 1; echo new; } > out/b.chk.tmp
  mv out/b.chk.tmp out/b.chk
}
test -e out/b.chk || echo old > out/b.chk
trap save USR1"""

configure({**script("a", saves_slowly), "checkpoint": ["out/*.chk*"], "quiet_time": "500ms"})
Coordinator().wait_for("checkpoint 1 passed")

files = {file.name: file.read_text() for file in proven("a")[0].glob("out/*")}
assert files == {"a.chk": "new\n", "b.chk": "new\n"}, files
