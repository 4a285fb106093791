# Reviews

## 2027-01-08, after `MOVE` (25f4c9e)
No bug found.

### What was tried, on the built server
- Odd, huge, cut-off and pipelined requests, mistakes in the county's file, and the edges of the
  margin and the hold time.
- 400 frames of random keys, moves, pages, alerts and lost connections. The log had just the frames
  that `STATUS` had shown, and each page was done once on each of its transmitters. In a minute with
  five connections acting at once, `STATUS` never showed a clash.
- Wrong tokens, 12,000 silent strangers, a site that floods on 16 connections, and a console that
  stops reading.
- Shutdowns and kills while busy, a frozen process, two servers on one folder, and data from the builds
  before pages and before `MOVE`.
- Writes and syncs that fail or hang, and a queue of unsaved calls that overflows. The data folder
  moved, replaced or reached through a link, and each of its files removed, cut short or altered.
- 1,000 transmitters and sites with 800 pages queued, where the slowest `STATUS` took 44 ms, and a log
  of two million entries.
- Not tried: a client that vanishes without closing its connection.

### For the owner to decide, worst first
1. **The server can start on damaged data, though README.md and NOTES.md say that it won't.** After
   210,000 entries and a clean stop, one byte was flipped in the middle of `data/store/*.table`. The
   server started with no warning, and `CALLS 115000` gave `ERR down`. It went on saving, and only
   later did its standard error say that "writes to disk tables will stop too, and restarting won't fix
   it". This is the store's documented way of starting, so it isn't counted as a bug. Damage to the
   journal, and a table that was missing or cut short, were refused. Should the start check the whole
   log, or should the rule say less?
2. **A restart can lose an evacuation alert, while the log seems to show it as done.** `ALERT 5` gave
   `OK 1` and finished. After a restart a new `ALERT 5` also gave `OK 1`, and the server was killed as
   that played. The log had `page=1 ended=done` for every transmitter, and nothing of the second alert.
   README.md says to resend what the log doesn't show as `done`, and only the times tell the two apart.
   Even a clean shutdown leaves no trace of an alert that's still waiting, in the log or on standard
   error, and nor does another console's `CANCEL` of one. Should numbers outlast a restart, and should a
   dropped alert be logged?
3. **A clean shutdown on a failing disk loses the waiting calls and controls, and exits with 0.** With
   writes failing, Ann keyed, unkeyed and sent `DISABLE lake`. After SIGTERM and a restart the log was
   empty and the lake was enabled. NOTES.md gives this loss only for a crash. Should the exit code say so?
4. **Nothing limits one console's alerts as the time-out limits its key.** After eight of `ALERT 600`
   from Ann, Bo's `KEY` gave `ERR busy` on all three transmitters. That queue lasts 16 minutes, unless he
   cancels each alert, and a faulty console can refill it.
5. **Presses that cost no time can hold a routine page off for good.** With `KEY south` and `UNKEY`
   twice a second, `PAGE 10 south` was still unfinished after six seconds, when the trial ended.
6. **An alert counts as played while the server is frozen.** After `ALERT 10` the process was stopped
   for three seconds. It then logged all three turns as `done`, with times at which it wasn't running.
7. **A steady caller's reply goes to the wrong hill once the site is sidelined.** With `stuck_frames`
   20 and the lake reporting `80x60`, `KEY` gave `OK central` in place of south. `FORCE lake` and `MOVE`
   put it right. This follows from rule 9.

These gaps behave as README.md and NOTES.md describe, and the owner has already settled them:
- One odd frame let a dead carrier take a live call, and its reply, from another site.
- Five frames of quality 21 after a call sent the reply to the wrong hill.
- An alert of 50 frames gave a held key its full time again.
- A kill straight after `DISABLE` was answered with `OK` lost that control.

A build from before `MOVE` refuses to start on a log that has a `moved` entry, and leaves it unharmed.
README.md doesn't warn of this.
