# Reviews
Bugs 1, 2 and 5 to 8 have since been fixed, as have the cost of a deadlock that meets a save and the hang
that a suspension made. Bugs 3, 4 and 9 to 12 are open.

## 2027-01-06, at ebb779d
Tried on the built program, with shell and Python simulations:
- Hangs: 19 values of `hang_time`, a child that ignores SIGTERM in its own session, and a hang that meets
  a save or a stop.
- Files: odd names and dates, a proven checkpoint cut short or emptied, a record cut short, and 100,000
  folders.
- A trial that goes for the live files by full path, link and hard link.
- A killed coordinator, a second one, `nohup`, a missing command beside a good simulation, wrapper scripts,
  and a config that's edited between runs.

Not tried: a full disk, a network disk, MPI, or a user other than root.

### Bugs
Bugs 1 to 3 use this sims.json:

    {"simulations": [{"name": "a", "folder": "a", "start": ["sh", "sim.sh"], "restart": ["sh", "sim.sh"],
      "signal": "USR1", "checkpoint": ["a.chk"], "quiet_time": "200ms", "shortest_interval": "3s",
      "assume_crash_every": "10s", "trial": {"run_time": "200ms"}}]}

Bugs 1 and 2 use this a/sim.sh:

    [ -e a.chk ] && { cat a.chk rng.state || exit 7; }
    trap 'echo good > a.chk; echo r > rng.state' USR1
    while :; do sleep 0.1; [ -e die ] && { rm die; echo torn > a.chk; exit 9; }; done

**1. After `checkpoint` is edited, a crash's torn files become the proven checkpoint.**
- Input: set `"keep": 1`, and run until checkpoint 1 passes. `touch a/die`, and send the coordinator
  SIGTERM as soon as it logs the crash. Add `rng.state` to `checkpoint`, as the log advised. Run again.
- Right: it resumes from checkpoint 1, with `good`, as it does without the edit. NOTES.md says "Files
  that a crash or a stop left are never tried", and nobody touched these.
- Seen: "trying the checkpoint that's already in its folder", then "resuming from checkpoint 2", which
  holds `torn`. Checkpoint 1 is removed, so no good copy is left anywhere.

**2. After a power cut and an edit of `checkpoint`, a good proven checkpoint never resumes.**
- Input: with `"checkpoint": ["a.chk", "rng.state"]`, run until checkpoint 1 passes, and `kill -9` the
  coordinator. Change it to `["a.chk"]`, as she would to stop copying a log. Run again.
- Right: it resumes from checkpoint 1, which is whole. SPEC.md says "it resumes from the newest checkpoint
  that passed". At the least, it's held with a reason that `status` shows.
- Seen: `couldn't start it: ".../a/rng.state": it already exists` at every try, while `status` says "about
  to start".
- The opposite edit, which the log advises, fails too. The only `rng.state` goes to unproven/1, and
  checkpoint 1 is restored without the file that it passed its trial with. Every run exits with 7 and
  counts as a crash.

**3. With `"signal": "INT"`, a simulation behind a plain wrapper script never gets a checkpoint.**
- Input: set that, `"save_timeout": "2s"` and `"trial": {"command": ["true"]}`. a/sim.sh is the two lines
  `python3 sim.py` and `echo done`, with no trap. a/sim.py is:

      import signal, time
      signal.signal(2, lambda *a: open("a.chk", "w").write("x"))
      while 1: time.sleep(.1)

- Right: sim.py is signalled and saves. NOTES.md allows SIGINT as the save signal, and says that "a wrapper
  script is passed over". It works with USR1, or with `exec python3 sim.py`.
- Seen: under sh and bash, "no checkpoint: it wrote no checkpoint file in time", even for a stop's last
  save. Each try takes all of `save_timeout`, and lengthens the interval.

**4. A checkpoint that's spread over very many folders takes minutes to try.** This needs a very large run.
- Input: a/processorN/restart, of one byte each, with `"checkpoint": ["processor*/restart"]` and
  `"trial": {"command": ["true"]}`.
- Right: about the time of `["processor*"]`, which copies the same files. That's 9s for 32,000 folders,
  and 34s for 100,000.
- Seen: 1.5s for 4,000, 31s for 32,000, and 303s for 100,000.

### For the owner to decide
Each was seen, and could hurt a user. README.md or NOTES.md already allows for these:
- **A deadlock that meets a save is caught late, and spreads the saves out.** With `hang_time` 5s and
  `save_timeout` 20s, it was caught after 23s, and the interval went from 2s to 24s. That's the usual case
  when the interval is below `hang_time`. By the formula, 10s saves and the defaults give 22m, so with a
  `hang_time` of 30m one early hang makes that over 2h. It's the open question in NOTES.md, and sits badly
  with rule 5 there.
- **The coordinator's own signals can hide a deadlock.** A Python code that's stuck on a lock still runs
  its save handler. With `hang_time` 3s it was "running" after 30s, and 41 checkpoints of the stuck run had
  passed. Should a save that was asked for be a sign of life?
- **A healthy run is ended as hung** if it only writes through a memory mapping, though its file changes
  ten times a second. That's against the ticket's "never". So is one whose output is buffered, which the
  ticket accepts.
- **Garbage pushes out the last good checkpoint** in two saves, if `restart` quietly starts afresh.
- **A save is proven half new and half old** if a temporary file that `checkpoint` doesn't match is closed
  for longer than `quiet_time` before its rename.
- An emptied newest checkpoint stops every start, even with `rewind_after` and a good older one.
- A code that catches a plain `kill` and exits with 0 is "finished".

Neither page warns of these:
- **Suspending the whole job makes a hang.** After SIGSTOP to the coordinator and the run for longer than
  `hang_time`, and then SIGCONT, a run that prints every second was ended. A batch system may do that.
- **A run that finishes by itself during a stop's last save loses its final checkpoint files.** It's
  "stopped", and `resume` replaces them with the older proven ones, with no copy in unproven/.
- If output.log is a link to /dev/null, a run that only prints is ended as hung.
- One damaged record.json makes `run` and `status` fail for every simulation.

### What's called proved
In a scratch copy, these four slips together left `stet prove` passing. README.md now calls each part
only tested.
- Comparing a look at a save with itself, so that a change is never noticed.
- Keeping one proven checkpoint, whatever `keep` is.
- Dating a look for signs of life an hour late, so that a short silence is a hang.
- Never clearing the count of crashes since the last save.

## 2027-01-06, at 6cdb25f
This second review looked where the first didn't. No code has changed, so the bugs above are still open.
Tried on the built program:
- Checkpoints: a new folder for each save, links inside one, and a 1 TiB sparse file in 100,000 pieces.
- Trials: a slow loader, forked workers, sockets in TMPDIR, and a restart that compiles its code.
- Endings: a closed terminal, SIGTERM to the run or its trial along with the coordinator, a wrapper's 30s
  of grace, and children that are still writing when their parent crashes.
- A project that's moved or copied, two configs for one folder, huge settings, and 150 simulations at once.

Still not tried: a full disk, a network disk, MPI, or a user other than root.

### Bugs
They're numbered on from those above, worst first. Each starts from the sims.json above. Where a/sim.py is
given, a/sim.sh is `exec python3 sim.py`. "The plain script" is this a/sim.sh:

    trap 'echo good > a.chk' USR1
    while :; do sleep 0.1; [ -e die ] && { rm die; echo torn > a.chk; exit 9; }; done

**5. Garbage passes its trial if the restart makes a backup while it loads.**
- Input: `"checkpoint": ["a.chk*"]`. Run until checkpoint 1 passes, and `touch a/bad`. a/sim.py is:

      import os, shutil, signal, sys, time
      asked = []
      signal.signal(10, lambda *a: asked.append(1))
      if os.path.exists("a.chk"):
          time.sleep(1); shutil.copy("a.chk", "a.chk.bak"); time.sleep(1)
          if open("a.chk").read() != "good": sys.exit(7)
      while 1:
          time.sleep(.1)
          if asked: asked.clear(); open("a.chk", "w").write("torn" if os.path.exists("bad") else "good")

- Right: the torn saves fail, and checkpoint 1 stays. This restart refuses a bad file, as README.md
  advises, and never answers the signal. NOTES.md says "Being alive isn't enough".
- Seen: 2 and 3 "passed", both hold `torn`, and checkpoint 1 is removed. Each resume then exits with 7.
  Garbage also passes with the default `run_time` and `quiet_time`, if the two sleeps are 12s and 8s. With
  `["a.chk"]` it's refused.

**6. With a folder for each save, one crash during a save stops every resume.**
- Input: `"checkpoint": ["step*/restart"]` and `"rewind_after": 2`. Run until checkpoint 2 passes, and
  `touch a/die`. a/sim.sh restarts from its latest folder:

      n=0
      for d in step*; do [ -d $d ] && last=$d; done
      [ $last ] && { n=$(cat $last/restart) || exit 7; }
      trap 'n=$((n+1)); mkdir step$n; [ -e die ] && { rm die; : > step$n/restart; exit 9; }
        echo $n > step$n/restart' USR1
      while :; do sleep 0.1; done

- Right: it goes on from checkpoint 2, as it does with `["step*"]`. The pattern matches every file of a
  save, as README.md asks, and the log warned of nothing.
- Seen: the resume empties step3 and leaves it there, so each run exits with 7. The good checkpoint 1 then
  "failed" its fresh trial. `rewind` to 1 doesn't help, and leaves step2 empty too.
- `["step*"]` fails as well if the crash is in the first save (`touch a/die` before the run). An empty step1
  stays, though the pattern matches it, and each start "from the beginning" exits with 7.

**7. After a project is moved with tar, a crash's torn files become the proven checkpoint.**
- Input: the plain script and `"keep": 1`. Run until checkpoint 1 passes, `touch a/die`, and send the
  coordinator SIGTERM as soon as it logs the crash. Then `mkdir ../new; tar cf - . | tar xf - -C ../new`,
  and run there.
- Right: it resumes from checkpoint 1, as it does after `cp -a`. README.md says "a whole project can be
  moved", and NOTES.md that "Files that a crash or a stop left are never tried".
- Seen: "resuming from checkpoint 2", which holds `torn`, and checkpoint 1 is removed. That's the harm of
  bug 1, with no edit of the config.

**8. A copy of a project uses and removes the original's checkpoints, if checkpoints/a is a link.**
- Input: the plain script, and checkpoints/a as a link by full path to an empty folder elsewhere, as for a
  bigger disk. `cp -a . ../copy`, and change `good` to `other` in the copy's script. Run the original until
  checkpoint 1 passes, and Ctrl-C it. Then run the copy.
- Right: `run` refuses, as it does if checkpoints itself is the link. Nothing moved, and the original is
  still there. That's rule 8 in NOTES.md.
- Seen: the copy logs "resuming from checkpoint 2". Two saves later, all of the original's proven
  checkpoints are gone, and those in their place hold `other`.

**9. A trial that uses 1 GiB is failed for using over 11.8 GiB, if it has forked workers.**
- Input: `"trial": {"run_time": "5s"}`, with the default limit on a 24 GiB machine. a/sim.py is:

      import os, signal, time
      table = b"x" * 2**30
      for _ in range(16):
          if not os.fork(): time.sleep(9999)
      signal.signal(10, lambda *a: open("a.chk", "w").write("good"))
      while 1: time.sleep(.1)

- Right: it passes, as it does with 4 workers. They share the table, and AnonPages for the whole machine,
  with the live run and the trial, peaked at 2.1 GiB.
- Seen: every save "failed its trial: it used more than 11.8 GiB". After a stop it starts from the beginning.

**10. A code that makes a socket in TMPDIR fails every trial if the project's path is longish.**
- Input: a project whose full path has 50 characters or more. a/sim.py is:

      import multiprocessing, signal, time
      manager = multiprocessing.Manager()
      signal.signal(10, lambda *a: open("a.chk", "w").write("good"))
      while 1: time.sleep(.1)

- Right: it passes, as it does with 49. The live run works, and it's the coordinator that chooses the
  trial's TMPDIR. Rule 9 in NOTES.md says that its own failure never condemns a checkpoint.
- Seen: every save "failed its trial", with "AF_UNIX path too long" in rejected/trial.log.

**11. A link that stays inside the checkpoint is refused, if it goes through another.**
- Input: `"checkpoint": ["out"]`, and the plain script with this as its trap's command:
  `mkdir -p out/s1; echo x > out/s1/state; ln -sfn s1 out/latest; ln -sfn latest/state out/restart`.
- Right: it's tried. NOTES.md only refuses a link that leads out.
- Seen: "the link out/restart leads out of the checkpoint" at every save, so nothing is ever proven.

**12. `stop` after a power cut erases that crash.**
- Input: the plain script. `kill -9` the coordinator, so that `status` says "went down with the
  coordinator". Then `stop`, `resume` and `run`.
- Right: 1 crash, as without the `stop`. The run was already dead, and README.md says that this counts.
- Seen: 0 crashes, and no line about it in the log.

### For the owner to decide
Each was seen. NOTES.md already allows for these:
- **A save that a code makes on SIGTERM is deleted.** If a shutdown signals the run along with the
  coordinator, the next start replaces that save with the older proven one, and keeps no copy. The same goes
  for a whole save that was asked for, if the run is killed within `quiet_time` of it.
- **A restart that compiles a program fails every trial.** `cc -o m m.c && ./m` gives "Permission denied",
  since a change of mode does nothing there. README.md doesn't warn of it.

Neither page warns of these:
- A SIGTERM that reaches the trial of a stop's last save, as a shutdown's may, condemns that good save. The
  next start is from the one before.
- Two configs with different stores run two copies in one folder at once, with no warning.
- Two hard links to one checkpoint file come back as two files, so later saves only change one of them.
- A good save "fails" if the simulation gets to its end, and exits with 0, within `trial.run_time`.
