# Notes

## Rules that must always hold
1. I'm only ever resumed from the newest checkpoint that passed a trial and isn't withdrawn.
2. My last proven checkpoint stays until a newer one has passed and is safely on disk, wherever the
   coordinator crashes. A rewind only withdraws it once the chosen one is proven.
3. A trial never disturbs my live run's files.
4. What's set aside is the whole checkpoint, after the writing has finished, with its holes intact. So a
   save waits for any suspended process of its run.
5. Costlier saves never bring my saves closer together, and a crash never spreads them out.
6. Stopping a simulation on purpose never counts as a crash.
7. A log that I keep open all along never stops my saves.
8. Until I say that it moved, another folder's run never uses or removes my checkpoints, even if it's in a
   copy of my project.
9. The coordinator's own failure never condemns a checkpoint.
10. Going back never destroys a checkpoint. Wherever it's cut short, my next start is from the one
    chosen or from where it would have been before, never from a third.
11. Going back never gets a number used twice, even after I empty withdrawn/.
12. My run is never taken for hung without `hang_time`, within `hang_time` of a sign of life, or during a
    save that it was asked for.
13. Suspending my run never counts as a crash.
14. Files that a crash or a stop left are never tried, even after an edit of `checkpoint` or a move that
    keeps their dates to the second. But if I add or change one of a crash's checkpoint files, the set is
    mine and gets its trial.

## Other rules
- A file that was open at the save signal is the same one after a rename, and a new one that takes its
  name isn't. Folders that can't be read and files that `trial.skip` matches aren't looked at, so a log
  that's renamed out of `trial.skip` during a save holds that one.
- A trial's own save doesn't wait for other open files. It's thrown away, and a restart that's still
  loading may open its log after the signal.
- The time that another file holds a save past its quiet time is part of the save's cost.
- The warning of files that a resume won't put back comes when a save finishes or runs out of time. It
  names five at most, in order of name. Those that it only counts have been warned of too.
- The signal goes to the outermost process that catches or blocks it, so a wrapper script is passed
  over. One that blocks every signal needs a thread in sigwait. If there's none, nothing is sent and the save counts as failed.
- A bash script with an EXIT trap is passed over if anything below it handles the signal, even mpirun.
  Otherwise it's signalled, since it may be what does the saving.
- A save that runs out of time costs all of `save_timeout`, even if it wrote nothing, since a slow save
  may write only at its end. One that met a suspension costs nothing, and if it finishes it's tried as usual.
- A process that a debugger has stopped is suspended. A SIGCONT to the coordinator is taken for the end of a
  suspension of every run, since it can't have seen what they did meanwhile.
- Time that's spent suspended still counts as running time, and toward a trial's `time_limit`.
- After two crashes with no save since, the interval is halved, after three it's a third, and so on until
  there's a save. It's never below the shortest interval.
- After a failed save or trial, the next comes after the shortest interval. That doubles with each
  failure in a row, up to the usual interval. But a save or a trial that ran out of time is followed
  by the usual interval. A retry outlasts the simulation's crash, but not the coordinator's.
- The interval runs from the end of a save, but a save waits for the last one's trial. So does a
  restart after a crash, since that trial may prove a newer checkpoint.
- A restart waits 1s. That doubles, up to 5m, while runs end with no new proven checkpoint. Without
  `rewind_after`, the coordinator never gives up.
- A run has died of the save signal if it was sent one at any time, and was then killed by that signal
  or exited with 128 plus its number. That counts as a crash. The row outlasts the coordinator, and any
  other ending, a stop or the hold itself starts it again.
- If the save signal is SIGTERM, SIGINT or SIGHUP, a death by it during a save is taken for the save
  signal's doing, so the first one is restarted, but it isn't a crash. At any other time it's deliberate.
- A stop is deliberate if it's made through the coordinator, or is a death by SIGTERM, SIGINT or SIGHUP,
  whoever sent it, unless the run had been taken for hung. After such a death the simulation waits for
  her. SIGKILL is a crash. A code that catches a plain `kill` is judged by its exit code.
- A run should be computing from its start until a stop is asked for, except during a save that it was
  asked for. That includes the time while its checkpoint is copied and tried.
- A deadlock that meets a save is only caught when `save_timeout` is up. The save's silence does count then,
  so the run gets no more time. Any save that ran out of time since its last sign of life is then left out
  of the cost, and of the count of crashes since a save, as if it had never been asked for.
- Once a run has been taken for hung, nothing takes that back. A stop while it's being ended gets no last
  save, and the hang still counts as a crash, but the run isn't restarted.
- Making, renaming or removing anything in the folder is a sign of life, whoever does it. What's in a
  folder that can't be read, such as lost+found, isn't looked at.
- A look for signs of life that fails starts the run's time afresh, and is logged once for each run. So does
  one that finds under 1 MiB free on the store's disk, since what the run prints may then be lost.
- Simulations die with the coordinator, so that two copies never write to one folder. That's a crash.
- A stop has one try at a last checkpoint. Then comes SIGTERM, and SIGKILL 30s later.
- On a full disk `stop` fails and stops nothing, but Ctrl-C works. If the store can't be changed at all,
  as when it has become read-only, that looks like a crash to the next coordinator.
- Holds and finishes outlast the coordinator. `resume` lifts either, and starts no coordinator.
- Checkpoint files that she put in the folder, or that a finished run left, get a trial before the next
  start. If they pass, they're the newest. If not, they're left alone and the simulation is held.
- Files that a crash or a stop left are replaced by the newest proven checkpoint. First they go to
  unproven/ in the store, which only she empties, if nothing is proven, if the last save got no verdict
  (it or its trial ran out of time, or no trial could be held), if the coordinator didn't see the run or a
  restore end, or if she has changed them in a way that earns no trial. With nothing proven, the
  simulation starts from the beginning.
- Removing some of a crash's files earns the rest no trial. After an edit, only a change to a file that both
  settings match earns one, unless the folder has no such file.
- A start from the beginning clears what the last run's `checkpoint` and the new one both match. A file that
  only the new one matches stays, and is also copied to unproven/.
- An empty folder is taken for a later save's if `checkpoint` could match something in it, she didn't make
  it, and it wasn't there when the checkpoint was set aside. Empty folders inside it go with it.
- A folder that she makes between runs is hers too, unless `checkpoint` matches it or something in it by a
  wildcard. The folders that an older build's store is found with are judged in the same way.
- A fresh trial of an older checkpoint gets the files and folders that a resume from it would leave.
- A resume waits for room to keep unproven files, since they may be weeks newer than the proven ones.
- A resume doesn't rewind files that aren't part of the checkpoint, such as logs.
- A checkpoint with a link that leads out of it is refused.
- A checkpoint isn't copied or tried unless the store's disk would still have room for another save.
- A trial restart has succeeded when it answers the save signal by rewriting every checkpoint file, or else
  answers two signals in turn, each with some new or changed one. Being alive isn't enough. A trial command
  of her own is optional, and has to exit with 0.
- A trial can't write /dev/shm unless she sets `trial.shared_memory`. By that she vouches that no run
  keeps a file there under a fixed name.
- A trial is called off, with no verdict, once half of the room that it started with has gone, whoever
  took it. That's looked at twice a second.
- A trial gives no verdict if it ends, or goes over a limit, before her command is tried, or if the
  coordinator can't watch it. A command that's missing or can't be run has been tried, and fails.
- In a trial, changes of a file's mode, owner, times or attributes seem to work, but do nothing.
- If a folder stops being a simulation's own under a running coordinator, as when a link is redirected
  or after `resume --moved` with another config, its saves get no verdict and it isn't started again.
- If `rewind` can't clear the checkpoint's files out of the folder, it exits with 1 and says that the
  rewind stands. The next start moves them. If the folder can't be read at all, nothing is rewound.
- A rewind that's cut short may have withdrawn some checkpoints below the newest, or made the chosen one
  proven again. Running it again finishes it.
- A start waits for a `rewind` that's under way, and so does another `rewind`.
- Crashes from one checkpoint are counted even without `rewind_after`. A run from the beginning doesn't
  count, nor does a restore that fails.
- A search, or the hold in its place, comes after the restart's wait. Files that she has put in the
  folder by then get their trial instead.
- A fresh trial that runs out of time ends the search, since going on would withdraw a checkpoint that may
  be good. So an older one that hangs its restart has to be passed by hand.
- A stop calls off a search's trial at once. So does `resume`, since it clears the row. A search that
  dies with the coordinator is held again, and a rewind that does may not count toward the two.
- A checkpoint that fails a fresh trial is copied to rejected/, and stays proven unless an older one
  passes. One that has been emptied is passed over.
- New proven checkpoints don't clear the count of unattended rewinds, however many there are.
- `stop` and `status` don't ask whose folder it is.
- One coordinator uses a store at a time.
- The exit code is 2 for a wrong command line, and 1 for any other failure.
