# Reviews

## 2027-01-06, at ebb779d
Tried on the built program, with shell and Python simulations:
- Hangs: 19 values of `hang_time`, a child that ignores SIGTERM in its own session, and a hang that meets
  a save or a stop.
- Files: odd names and dates, a proven checkpoint cut short or emptied, a record cut short, and 100,000
  folders.
- A trial that goes for the live files by full path, link and hard link.
- A killed coordinator, a second one, `nohup`, a missing command beside a good simulation, wrapper scripts,
  and a config that's edited between runs.

Not tried: a full disk, a network disk, MPI, or a user other than root.

### Bugs
Bugs 1 to 3 use this sims.json:

    {"simulations": [{"name": "a", "folder": "a", "start": ["sh", "sim.sh"], "restart": ["sh", "sim.sh"],
      "signal": "USR1", "checkpoint": ["a.chk"], "quiet_time": "200ms", "shortest_interval": "3s",
      "assume_crash_every": "10s", "trial": {"run_time": "200ms"}}]}

Bugs 1 and 2 use this a/sim.sh:

    [ -e a.chk ] && { cat a.chk rng.state || exit 7; }
    trap 'echo good > a.chk; echo r > rng.state' USR1
    while :; do sleep 0.1; [ -e die ] && { rm die; echo torn > a.chk; exit 9; }; done

**1. After `checkpoint` is edited, a crash's torn files become the proven checkpoint.**
- Input: set `"keep": 1`, and run until checkpoint 1 passes. `touch a/die`, and send the coordinator
  SIGTERM as soon as it logs the crash. Add `rng.state` to `checkpoint`, as the log advised. Run again.
- Right: it resumes from checkpoint 1, with `good`, as it does without the edit. NOTES.md says "Files
  that a crash or a stop left are never tried", and nobody touched these.
- Seen: "trying the checkpoint that's already in its folder", then "resuming from checkpoint 2", which
  holds `torn`. Checkpoint 1 is removed, so no good copy is left anywhere.

**2. After a power cut and an edit of `checkpoint`, a good proven checkpoint never resumes.**
- Input: with `"checkpoint": ["a.chk", "rng.state"]`, run until checkpoint 1 passes, and `kill -9` the
  coordinator. Change it to `["a.chk"]`, as she would to stop copying a log. Run again.
- Right: it resumes from checkpoint 1, which is whole. SPEC.md says "it resumes from the newest checkpoint
  that passed". At the least, it's held with a reason that `status` shows.
- Seen: `couldn't start it: ".../a/rng.state": it already exists` at every try, while `status` says "about
  to start".
- The opposite edit, which the log advises, fails too. The only `rng.state` goes to unproven/1, and
  checkpoint 1 is restored without the file that it passed its trial with. Every run exits with 7 and
  counts as a crash.

**3. With `"signal": "INT"`, a simulation behind a plain wrapper script never gets a checkpoint.**
- Input: set that, `"save_timeout": "2s"` and `"trial": {"command": ["true"]}`. a/sim.sh is the two lines
  `python3 sim.py` and `echo done`, with no trap. a/sim.py is:

      import signal, time
      signal.signal(2, lambda *a: open("a.chk", "w").write("x"))
      while 1: time.sleep(.1)

- Right: sim.py is signalled and saves. NOTES.md allows SIGINT as the save signal, and says that "a wrapper
  script is passed over". It works with USR1, or with `exec python3 sim.py`.
- Seen: under sh and bash, "no checkpoint: it wrote no checkpoint file in time", even for a stop's last
  save. Each try takes all of `save_timeout`, and lengthens the interval.

**4. A checkpoint that's spread over very many folders takes minutes to try.** This needs a very large run.
- Input: a/processorN/restart, of one byte each, with `"checkpoint": ["processor*/restart"]` and
  `"trial": {"command": ["true"]}`.
- Right: about the time of `["processor*"]`, which copies the same files. That's 9s for 32,000 folders,
  and 34s for 100,000.
- Seen: 1.5s for 4,000, 31s for 32,000, and 303s for 100,000.

### For the owner to decide
Each was seen, and could hurt a user. README.md or NOTES.md already allows for these:
- **A deadlock that meets a save is caught late, and spreads the saves out.** With `hang_time` 5s and
  `save_timeout` 20s, it was caught after 23s, and the interval went from 2s to 24s. That's the usual case
  when the interval is below `hang_time`. By the formula, 10s saves and the defaults give 22m, so with a
  `hang_time` of 30m one early hang makes that over 2h. It's the open question in NOTES.md, and sits badly
  with rule 5 there.
- **The coordinator's own signals can hide a deadlock.** A Python code that's stuck on a lock still runs
  its save handler. With `hang_time` 3s it was "running" after 30s, and 41 checkpoints of the stuck run had
  passed. Should a save that was asked for be a sign of life?
- **A healthy run is ended as hung** if it only writes through a memory mapping, though its file changes
  ten times a second. That's against the ticket's "never". So is one whose output is buffered, which the
  ticket accepts.
- **Garbage pushes out the last good checkpoint** in two saves, if `restart` quietly starts afresh.
- **A save is proven half new and half old** if a temporary file that `checkpoint` doesn't match is closed
  for longer than `quiet_time` before its rename.
- An emptied newest checkpoint stops every start, even with `rewind_after` and a good older one.
- A code that catches a plain `kill` and exits with 0 is "finished".

Neither page warns of these:
- **Suspending the whole job makes a hang.** After SIGSTOP to the coordinator and the run for longer than
  `hang_time`, and then SIGCONT, a run that prints every second was ended. A batch system may do that.
- **A run that finishes by itself during a stop's last save loses its final checkpoint files.** It's
  "stopped", and `resume` replaces them with the older proven ones, with no copy in unproven/.
- If output.log is a link to /dev/null, a run that only prints is ended as hung.
- One damaged record.json makes `run` and `status` fail for every simulation.

### What's called proved
In a scratch copy, these four slips together left `stet prove` passing. README.md now calls each part
only tested.
- Comparing a look at a save with itself, so that a change is never noticed.
- Keeping one proven checkpoint, whatever `keep` is.
- Dating a look for signs of life an hour late, so that a short silence is a hang.
- Never clearing the count of crashes since the last save.
