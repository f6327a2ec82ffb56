#!/usr/bin/env python3
"""Adopts, restores and rewinds a terabyte of sparse file, some dense data and thousands of small files."""
import os
from lab import *

os.makedirs("a/restart/ranks")
block, offsets = os.urandom(1 << 16), [index << 30 for index in range(1, 1000)]
with open("a/restart/mesh", "wb") as mesh:
    for offset in offsets:
        os.pwrite(mesh.fileno(), block, offset)
    mesh.truncate(1 << 40)
dense = os.urandom(1 << 20) * 100 + b"end"
Path("a/restart/dense").write_bytes(dense)
names = [b"%d" % rank for rank in range(3000)] + [b"not utf-8 \xff", b"a\nb"]
for name in names:
    with open(b"a/restart/ranks/" + name, "wb") as rank:
        rank.write(name)
os.symlink("ranks/7", "a/restart/latest")
blocks, made = os.stat("a/restart/mesh").st_blocks, os.stat("a/restart/dense").st_ctime_ns

configure({"name": "a", "folder": "a", "start": ["false"], "restart": ["true"], "signal": "USR1",
           "checkpoint": ["restart"], "trial": {"command": ["grep", "-q", "7", "restart/latest"]}})
coordinator = Coordinator()
assert coordinator.exit_code() == 0 and coordinator.said("resuming from checkpoint 1")
assert os.stat("a/restart/dense").st_ctime_ns != made


def check(top):
    assert (top / "dense").read_bytes() == dense and os.readlink(top / "latest") == "ranks/7"
    assert all((top / "ranks" / os.fsdecode(name)).read_bytes() == name for name in names)
    details = (top / "mesh").stat()
    assert details.st_size == 1 << 40 and details.st_blocks < blocks * 1.01
    with open(top / "mesh", "rb") as mesh:
        for offset in offsets:
            assert os.pread(mesh.fileno(), len(block) + 2, offset - 1) == b"\0" + block + b"\0"


check(proven("a")[0] / "restart")
check(Path("a/restart"))

# These are now a finished run's files.
Path("a/restart/dense").touch()
assert command("rewind", "sims.json", "a", "1").returncode == 0
check(Path("checkpoints/a/unproven/1/restart"))
