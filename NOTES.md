# Notes

## Rules that must always hold
1. I'm only ever resumed from the newest checkpoint that passed a trial and isn't withdrawn.
2. My last proven checkpoint stays until a newer one has passed and is safely on disk, wherever the
   coordinator crashes. A rewind only withdraws it once the chosen one is proven.
3. A trial never disturbs my live run's files.
4. What's set aside is the whole checkpoint, after the writing has finished, with its holes intact. So a
   save waits for any suspended process of its run.
5. Costlier saves never bring my saves closer together, and a crash never spreads them out.
6. Stopping a simulation on purpose never counts as a crash.
7. A log that I keep open all along never stops my saves.
8. Until I say that it moved, another folder's run never uses or removes my checkpoints, even if it's in a
   copy of my project.
9. The coordinator's own failure never condemns a checkpoint.
10. Going back never destroys a checkpoint. Wherever it's cut short, my next start is from the one
    chosen or from where it would have been before, never from a third.
11. Going back never gets a number used twice, even after I empty withdrawn/.
12. My run is never taken for hung without `hang_time`, within `hang_time` of a sign of life, or during a
    save that it was asked for.
13. Suspending my run never counts as a crash.
14. Files that a crash or a stop left are never tried, even after an edit of `checkpoint` or a move that
    keeps their dates to the second. But if I add or change one of a crash's checkpoint files, the set is
    mine and gets its trial.

## Other rules
### Asking for a save
- The signal goes to the outermost process that catches or blocks it, so a wrapper script is passed over. One
  that blocks every signal needs a thread in sigwait. If there's none, nothing is sent and the save fails.
- A bash script with an EXIT trap is passed over if anything below it handles the signal, even mpirun.
  Otherwise it's signalled, since it may be what does the saving.
- Another file in the folder holds a save while it's open for writing, unless it already was at the signal,
  `trial.skip` matches it or its folder can't be read. A file is the same one after a rename, and a new one
  that takes its name isn't. A log that's renamed out of `trial.skip` during a save holds that one.
- The warning of files that a resume won't put back comes when a save finishes or runs out of time. It
  names five at most, in order of name. Those that it only counts have been warned of too.
- A checkpoint with a link that leads out of it is refused. A link that would hide one holds the simulation.
- A checkpoint isn't copied or tried unless the store's disk would still have room for another save.

### The interval
- The cost is the mean of the last five saves. It includes any time that another file holds one past its quiet
  time. A save that runs out of time costs all of `save_timeout`, even if it wrote nothing.
- The time between crashes is the mean running time over the last eight, and includes the time since. The
  assumption counts as one crash until there have been eight.
- After two crashes with no save since, the interval is halved, after three it's a third, and so on until
  there's a save. It's never below the shortest interval.
- After a failed save or trial, the next comes after the shortest interval. That doubles with each
  failure in a row, up to the usual interval. But a save or a trial that ran out of time is followed
  by the usual interval. A retry outlasts the simulation's crash, but not the coordinator's.
- The interval runs from the end of a save, but a save waits for the last one's trial. So does a
  restart after a crash, since that trial may prove a newer checkpoint.

### Trials
- A trial restart has succeeded when it answers the save signal by rewriting every checkpoint file, or else
  answers two signals in turn, each with some new or changed one. Its save doesn't wait for other open files.
- A trial is niced by 10, and has a TMPDIR of its own. It may write devices, such as /dev/null or a GPU. Its
  changes to a file's mode, owner, times or attributes seem to work, but do nothing.
- A trial gives no verdict if it ends, or goes over a limit, before her command is tried, or if the
  coordinator can't watch it. A command that's missing or can't be run has been tried, and fails.
- A trial is called off, with no verdict, once half of the room that it started with has gone, whoever
  took it. That's looked at twice a second.

### Hangs and suspensions
- A sign of life is anything that a run prints, on either stream, or any change in its folder or below,
  whoever makes it and even if `trial.skip` matches it. Using the processor isn't one. Links aren't followed,
  and a folder that can't be read isn't looked at.
- A run can be taken for hung from its start until a stop is asked for, even while its checkpoint is tried.
- A look for signs of life that fails starts the run's time afresh, and is logged once for each run. So does
  one that finds under 1 MiB free on the store's disk, since what the run prints may then be lost.
- A hung run gets no last save, just SIGTERM, and SIGKILL 30s later. However it exits, that's one crash, and
  the log says that it hung. A stop meanwhile only keeps it from being restarted.
- A save's silence counts toward `hang_time` once the save has run out of time. After a hang, the saves that
  ran out of time since the last sign of life are taken back, as if they had never been asked for.
- A run is suspended while any of its processes is stopped, even by a debugger. A SIGCONT to the coordinator
  is taken for the end of a suspension of every run. Its `hang_time` then starts afresh.
- A save that meets a suspension is left out of the cost, and is tried as usual. That time counts toward
  neither `quiet_time` nor `save_timeout`, and only a stop gives up on it, once `save_timeout` is up. It does
  count as running time, and toward a trial's `time_limit`.

### Endings
- A stop has one try at a last checkpoint. Then comes SIGTERM, and SIGKILL 30s later.
- A death by SIGTERM, SIGINT or SIGHUP is deliberate, whoever sent it, unless the run had been taken for hung.
  The simulation then waits for her. SIGKILL is a crash.
- A run has died of the save signal if it was sent one at any time, and was then killed by that signal
  or exited with 128 plus its number. That counts as a crash. The row outlasts the coordinator, and any
  other ending, a stop or the hold itself starts it again.
- If the save signal is SIGTERM, SIGINT or SIGHUP, a death by it during a save is taken for the save
  signal's doing, so the first one is restarted, but it isn't a crash. At any other time it's deliberate.
- A restart waits 1s. That doubles, up to 5m, while runs end with no new proven checkpoint. Without
  `rewind_after`, the coordinator never gives up.
- On a full disk `stop` fails and stops nothing, but Ctrl-C works. If the store can't be changed at all,
  as when it has become read-only, that looks like a crash to the next coordinator.
- Holds and finishes outlast the coordinator. `resume` lifts either, and starts no coordinator.

### The live folder at a start
- Checkpoint files that she put in the folder, or that a finished run left, get a trial before the next
  start. If they pass, they're the newest. If not, they're left alone and the simulation is held.
- Files that a crash or a stop left are replaced by the newest proven checkpoint. First they go to
  unproven/ if nothing is proven, if the last save got no verdict (it or its trial ran out of time, or no
  trial could be held), if the coordinator didn't see the run or a restore end, or if she has changed them in
  a way that earns no trial. With nothing proven, the simulation starts from the beginning.
- Removing some of a crash's files earns the rest no trial. After an edit of `checkpoint`, only a change to a
  file that both settings match earns one, unless the folder has no such file.
- After such an edit, a resume puts back every file that its checkpoint holds. It clears another only if both
  the new setting and the one that the checkpoint was saved with match it.
- A start from the beginning clears what the last run's `checkpoint` and the new one both match. A file that
  only the new one matches stays, and is also copied to unproven/.
- An empty folder goes with a save's files if `checkpoint` could match something in it, it isn't hers, and it
  wasn't there when the checkpoint was set aside. Empty folders inside it go too.
- A folder is hers if she made it before the first start. So is one that she makes between runs, or that an
  older build's store is found with, unless `checkpoint` matches it or something in it by a wildcard.

### Going back
- `rewind` holds no trial, and lifts no hold or finish. A withdrawn checkpoint doesn't count toward `keep`, and
  rewinding to one brings back only that one.
- `rewind` clears the same files and folders that a resume would. The files go to unproven/ if the next start
  would have tried or kept them. Any that she puts there afterward get a trial.
- If `rewind` can't clear them, it exits with 1 and says that the rewind stands. The next start moves them. If
  the folder can't be read at all, nothing is rewound.
- A rewind that's cut short may have withdrawn some checkpoints below the newest, or made the chosen one
  proven again. Running it again finishes it. A start or another `rewind` waits for one that's under way.
- A row is of runs that resumed from one checkpoint and crashed or hung with nothing newer proven, and it's
  counted even without `rewind_after`. A restore that fails isn't part of it. It starts again after each
  search, and after any other ending of a run.
- The row and the count of unattended rewinds outlast the coordinator, and `resume` or `rewind` clears both.
  New proven checkpoints don't clear the count.
- A search, or the hold in its place, comes after the restart's wait. Files that she has put in the
  folder by then get their trial instead.
- A fresh trial gets the files and folders that a resume from that checkpoint would leave. One that fails is
  copied to rejected/, and stays proven unless an older one passes. One that has been emptied is passed over.
- A fresh trial that runs out of time or gives no verdict ends the search with nothing withdrawn, since that
  checkpoint may be good. A stop or `resume` does so at once.
- A search that dies with the coordinator is held again, and a rewind that does may not count toward the two.

### The store
- A folder is the same one if its real path, or its place relative to the checkpoints, is as it was when it
  last ran. If a link takes the checkpoints out of the project, a copy is refused and a move needs `--moved`.
  A store from an older build takes the folder that it's next run with.
- If a simulation has a proven or withdrawn checkpoint from another folder, `run` starts nothing, and `resume`
  and `rewind` fail. `stop` and `status` don't ask. If that comes about under a running coordinator, its saves
  get no verdict and it isn't started again.
- One coordinator uses a store at a time.
- The exit code is 2 for a wrong command line, and 1 for any other failure.
