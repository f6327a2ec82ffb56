# Notes

## Open questions
- **When has a trial restart succeeded?** A restart command normally runs for weeks, and one that
  hangs on a bad file looks just like one that works. So being alive isn't enough: the restarted
  copy has to answer the save signal with a new checkpoint. She can give a trial command of her own
  instead, which has to exit with 0.
- **Which stops are deliberate?** Those made through the coordinator, and a simulation's death by
  SIGTERM, SIGINT or SIGHUP, as after a plain `kill`. A batch system or an out-of-memory daemon that
  sends SIGTERM looks the same, so the simulation then waits for her. SIGKILL is a crash.
- **Do simulations outlive the coordinator?** No. They die with it, so that two copies never write
  to one folder. That loses work as a power cut does, so it counts as a crash.

## Rules that must always hold
1. I'm only ever resumed from a checkpoint that passed a trial restart, and from the newest one.
2. My last proven checkpoint stays until a newer one has passed and is safely on disk, wherever the
   coordinator crashes.
3. A trial never disturbs my live run's files.
4. What's set aside is the whole checkpoint, after the writing has finished, with its holes intact.
5. Costlier saves never bring my saves closer together, and a crash never spreads them out.
6. Stopping a simulation on purpose never counts as a crash.
