#!/usr/bin/env python3
"""A script with an EXIT trap dies of the save signal while it prepares, unless it has README.md's remedy."""
from lab import *


def job(name, first_line, last_line):
    simulation = toy(name, "--garbage", "0", shortest_interval="400ms")
    Path(name, "job.sh").write_text(f"{first_line}\ntrap 'echo cleaning up' EXIT\nsleep {last_line}\n")
    wrapper = ["bash", "job.sh"]
    return {**simulation, "start": wrapper + simulation["start"], "restart": wrapper + simulation["restart"]}


configure(
    job("dies", "", '100; "$@"'),
    job("mended", "trap '' USR1", '2; "$@"'),
    job("nested", "trap '' USR1", """2; (trap - USR1; exec bash -c 'trap "date > toy.ckpt" USR1; while sleep 0.05; do :; done')"""),
)
coordinator = Coordinator()

wait_until(lambda: coordinator.said("dies: on hold") or len(coordinator.said("dies: running as")) > 2)
assert coordinator.said("dies: on hold: .*save signal killed it") and len(coordinator.said("dies: running as")) == 2
assert re.search("dies: on hold: .*save signal killed it", command("status", "sims.json").stdout)

for name in ["mended", "nested"]:
    coordinator.wait_for(f"{name}: checkpoint 1 passed")
    assert not coordinator.said(f"{name}: crashed")
