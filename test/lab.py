"""What the scripts share. They run the built program, $PROGRAM, in an empty folder."""
import atexit
import json
import os
import re
import subprocess
import time
from pathlib import Path

PROGRAM = os.environ["PROGRAM"]


def toy(name, *options, **fields):
    """A toy simulation in a new folder, with times that are short enough for a test."""
    Path(name).mkdir()
    start = [PROGRAM, "toy", "--save-time", "50ms", *options]
    return {
        "name": name, "folder": name, "start": start, "restart": start + ["--restart"],
        "signal": "USR1", "checkpoint": ["toy.ckpt"], "quiet_time": "150ms",
        "shortest_interval": "300ms", "assume_crash_every": "1s", "trial": {"run_time": "100ms"},
        **fields,
    }


def script(name, text, **trial):
    """A simulation behind a wrapper, which SIGUSR1 would kill."""
    start = ["sh", "-c", "sh ./sim.sh; exit $?"]
    simulation = toy(name, start=start, restart=start, checkpoint=["out/*.chk"])
    simulation["trial"].update(trial)
    Path(name, "out").mkdir()
    Path(name, "sim.sh").write_text(f"set -e\n{text}\nwhile :; do sleep 0.05; done\n")
    return simulation


def script_with_trial_command(name, text, command, **trial):
    """A simulation that saves *.chk in its own folder, and whose trial is that command and not a restart."""
    return {**script(name, text, command=command, **trial), "checkpoint": ["*.chk"], "quiet_time": "200ms"}


def finishes_after_one_checkpoint(name):
    """A simulation that runs until its first save has been proven."""
    waits = f"until test -d ../checkpoints/{name}/proven/000001; do sleep 0.05; done"
    return script_with_trial_command(name, f"trap 'date +%N > a.chk' USR1; {waits}; exit", ["true"])


saves = "trap 'date +%N > out/a.chk' USR1"


def configure(*simulations):
    Path("sims.json").write_text(json.dumps({"simulations": simulations}))


def command(*words):
    return subprocess.run([PROGRAM, *words], capture_output=True, text=True, timeout=120)


def record(name):
    return json.loads(Path(f"checkpoints/{name}/record.json").read_text())


def proven(name):
    return sorted(Path(f"checkpoints/{name}/proven").glob("*"))


def output(name):
    return Path(f"checkpoints/{name}/output.log").read_text()


def everything():
    return {path: path.stat().st_ctime_ns for path in Path().rglob("*")}


def is_alive(pid):
    try:
        return "\nState:\tZ" not in Path(f"/proc/{pid}/status").read_text()
    except OSError:
        return False


def wait_until(is_true):
    deadline = time.monotonic() + 60
    while not is_true():
        assert time.monotonic() < deadline, f"gave up waiting, after:\n{Path('log').read_text()}"
        time.sleep(0.02)


class Coordinator:
    def __init__(self):
        with open("log", "w") as log:
            self.process = subprocess.Popen([PROGRAM, "run", "sims.json"], stderr=log)
        atexit.register(self.process.kill)

    def said(self, pattern):
        return re.findall(pattern, Path("log").read_text())

    def wait_for(self, pattern, times=1):
        """Returns the latest match, once the log has that many."""
        wait_until(lambda: len(self.said(pattern)) >= times)
        return self.said(pattern)[-1]

    def pid(self, name, start=1):
        return int(self.wait_for(name + r": running as process (\d+)", start))

    def exit_code(self):
        return self.process.wait(timeout=120)
