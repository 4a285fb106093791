# Reviews

## 2027-01-08, after `MOVE` (25f4c9e)
No bug found.

### What was tried, on the built server
- Odd, huge, cut-off and pipelined requests, mistakes in the county's file, and the edges of the
  margin and the hold time.
- 400 frames of random keys, moves, pages, alerts and lost connections. The log had just the frames
  that `STATUS` had shown, and each page was done once on each of its transmitters. In a minute with
  five connections acting at once, `STATUS` never showed a clash.
- Wrong tokens, 12,000 silent strangers, a site that floods on 16 connections, and a console that
  stops reading.
- Shutdowns and kills while busy, a frozen process, two servers on one folder, and data from the builds
  before pages and before `MOVE`.
- Writes and syncs that fail or hang, and a queue of unsaved calls that overflows. The data folder
  moved, replaced or reached through a link, and each of its files removed, cut short or altered.
- 1,000 transmitters and sites with 800 pages queued, where the slowest `STATUS` took 44 ms, and a log
  of two million entries.
- Not tried: a client that vanishes without closing its connection.

### For the owner to decide, worst first
1. **The server can start on damaged data, though README.md and NOTES.md say that it won't.** After
   210,000 entries and a clean stop, one byte was flipped in the middle of `data/store/*.table`. The
   server started with no warning, and `CALLS 115000` gave `ERR down`. It went on saving, and only
   later did its standard error say that "writes to disk tables will stop too, and restarting won't fix
   it". This is the store's documented way of starting, so it isn't counted as a bug. Damage to the
   journal, and a table that was missing or cut short, were refused. Should the start check the whole
   log, or should the rule say less?
2. **A restart can lose an evacuation alert, while the log seems to show it as done.** `ALERT 5` gave
   `OK 1` and finished. After a restart a new `ALERT 5` also gave `OK 1`, and the server was killed as
   that played. The log had `page=1 ended=done` for every transmitter, and nothing of the second alert.
   README.md says to resend what the log doesn't show as `done`, and only the times tell the two apart.
   Even a clean shutdown leaves no trace of an alert that's still waiting, in the log or on standard
   error, and nor does another console's `CANCEL` of one. Should numbers outlast a restart, and should a
   dropped alert be logged?
3. **A clean shutdown on a failing disk loses the waiting calls and controls, and exits with 0.** With
   writes failing, Ann keyed, unkeyed and sent `DISABLE lake`. After SIGTERM and a restart the log was
   empty and the lake was enabled. NOTES.md gives this loss only for a crash. Should the exit code say so?
4. **Nothing limits one console's alerts as the time-out limits its key.** After eight of `ALERT 600`
   from Ann, Bo's `KEY` gave `ERR busy` on all three transmitters. That queue lasts 16 minutes, unless he
   cancels each alert, and a faulty console can refill it.
5. **Presses that cost no time can hold a routine page off for good.** With `KEY south` and `UNKEY`
   twice a second, `PAGE 10 south` was still unfinished after six seconds, when the trial ended.
6. **An alert counts as played while the server is frozen.** After `ALERT 10` the process was stopped
   for three seconds. It then logged all three turns as `done`, with times at which it wasn't running.
7. **A steady caller's reply goes to the wrong hill once the site is sidelined.** With `stuck_frames`
   20 and the lake reporting `80x60`, `KEY` gave `OK central` in place of south. `FORCE lake` and `MOVE`
   put it right. This follows from rule 9.

These gaps behave as README.md and NOTES.md describe, and the owner has already settled them:
- One odd frame let a dead carrier take a live call, and its reply, from another site.
- Five frames of quality 21 after a call sent the reply to the wrong hill.
- An alert of 50 frames gave a held key its full time again.
- A kill straight after `DISABLE` was answered with `OK` lost that control.

A build from before `MOVE` refuses to start on a log that has a `moved` entry, and leaves it unharmed.
README.md doesn't warn of this.

## 2027-01-08, a second look (6f5c487)
One bug found, in the case that the first review didn't try.

### Bug
1. **A client that vanishes can keep its place for over 15 minutes.**
   - Input: on the sample county, Bo signs in 16 times and sends `KEY north` on one connection. That
     connection then goes silent without closing, and Bo tries a new sign-in every five seconds. (On
     loopback, a socket filter that drops every packet, set on the client by `SO_ATTACH_FILTER`, stands
     in for the lost link.)
   - Right answer: `OK` within 200 s. NOTES.md says that such a connection keeps its place "until TCP
     keepalive drops it after 100 to 200 s".
   - What it did: the key timed out after 60 s, as it should, but Bo was refused until **1,005 s**.
     Another console, whose 16 connections each stopped receiving just before the reply to a `STATUS`,
     was shut out for **940 s**. One whose 16 vanished while idle got back in after 195 s, as promised.

   So it happens to a console that loses its link while keyed or partway through a poll. It shuts a
   client out only once all 16 of its places are taken.

### What else was tried, on the built server
- 60 runs of 400 frames, with random tuning and reports that came early, out of order, late or never.
  The selected site, the steering and all 1,014 calls agreed with a model written for this review.
- Shutdowns during a key, a call and a page, with a client that floods, stops reading, vanishes or
  leaves half a line. Each logged all three and kept the controls, within four seconds.
- Slow writes and syncs during a shutdown, a handover by `STET_TAKE_OVER`, one data folder inside
  another, a folder with other files in it, and a county whose sites were reordered or removed.
- Tokens that look like HTTP or aren't ASCII, numbers up to 2^63 - 1, and a half-closed connection.
- A site that redials with a wrong token 200 times a second, on a server with 448 slots, and 800
  connections that read the log flat out. Consoles still signed in or keyed within 50 ms.
- Seven minutes with 200 sites and 18,000 sign-ins. No file was left open, and memory stayed under 25 MB.
- Not tried: a change of the machine's date, a suspended machine, backups, and the limit on wrong
  tokens, which doesn't apply on loopback.

### For the owner to decide, worst first
1. **While the disk hangs, a console that polls the log can hold up its own `UNKEY`.** Ann keyed north,
   and sent `STATUS` and `CALLS` twice a second without waiting for replies. Her `UNKEY` at 10 s took
   effect at 21 s, and meanwhile Bo's `KEY central` gave `ERR busy`. Replies are held back too: after
   `KEY north` and six `CALLS` in one write, with a time-out of 2 s, both `OK north` and `TIMEOUT north`
   came at 6 s. Each `CALLS` kept to its one second, so this isn't counted as a bug. Should `CALLS` fail
   at once while the disk is known to hang, or should README.md say to read the log on another connection?
2. **A clear site on a lossy link loses the whole call, and the reply.** For 50 frames the ridge reported
   21, and the lake reported 90 but missed every fifth frame. The log had
   `lake:4:best,ridge:46:fallback`, `KEY` gave `OK north`, and `SITES` showed the lake as `ok` with
   `late=0`. This follows from the rules on dropping out and on `hold_frames`. Should one missing report
   count as dropping out?
3. **The first review's point 3 also holds for a disk that's only slow.** With each write taking 3 s, a
   shutdown lost three calls and a `DISABLE`, and exited with 0. At 1.5 s it lost nothing. SIGHUP, which
   closing the terminal sends, ends the server like a crash.
4. **One start with a site missing from the county's file enables that site for good.** The lake was
   disabled, the server ran for half a second without it, and with the right file the lake was `ok`.
   NOTES.md allows this. Should the start warn of a control that it drops?
5. **A token with a space in it is accepted at the start, and can never sign in.** With
   `ann:correct horse battery staple`, Ann got `ERR denied`. Should the start refuse it?
