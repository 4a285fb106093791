# Notes

## Rules that must always hold
**The vote**

1. If any healthy receiver can hear me, exactly one is selected, and it's one that can.
2. While the selected receiver still hears me, a rival takes over only after staying better by the
   set margin, unless a dispatcher forces it.
3. Receivers are compared on what they heard at the same moment, however their reports were delayed.
4. A stuck receiver is sidelined, so it can't go on holding the channel, even after one `FORCE`.
5. When I force a site that isn't disabled and has a usable signal, I hear it at once.

**The reply**

6. When one healthy site carried the last second of a call, up to four frames of tail or noise
   elsewhere don't move my reply, unless I force a site.
7. What a sidelined receiver carried never steers a reply.
8. Overlapping transmitters are never on the air together, whether for keys, pages or both.
9. A stuck key always times out, and stays off the air until it's released. Neither moves nor short
   breaks in its connection win it more time.
10. `MOVE` never drops my reply. Straight after it, my key is on the transmitter that its `OK` names,
    or else where it was.
11. A disk that hangs never keeps me on the air for two seconds past my `UNKEY`.

**Pages**

12. Short of a cancel or a restart, a page finishes just when each of its transmitters has played it
    whole, once.
13. Only its own turns and earlier alerts ever delay an alert, and a routine page never blocks my
    reply.
14. A page number that's in the log is never given to another page.

**The log**

15. The log says which sites carried each call, and counts each frame of a moved reply once, under
    the transmitter that sent it. It keeps every call that it has shown.
16. If a shutdown exits with 0, nothing that was waiting to be saved is lost.

**Clients**

17. No site or console ever has more than 16 connections signed in.

## Other rules
These are the rules that neither SPEC.md nor README.md gives.

**The vote**
- A second report for a frame replaces the first, and a script plays on after its site disconnects.
- A tie in the vote goes to the site that's listed first. After any change of site, every rival
  starts again.
- Only usable frames count toward being stuck, even at a disabled site, and a gap of under a second
  doesn't start the count again. A site whose noise wanders is never stuck, however long it lasts, and
  is left for a dispatcher to disable.
- A dead carrier that has come back is voted on and logged like any call, until it's stuck again.
- After `FORCE`, the count toward being stuck starts with the next frame that's voted on. The force
  stays set if the site sticks again.
- A disabled site can't be forced, and disabling the forced site ends the force.
- The reason in `STATUS` stays `forced` after `AUTO`, until the site changes. The log gives the reason
  at the start of a site's leg of a call, so it doesn't show that a site was forced partway through.
- A command can change the selected site between two votes. Steering, like the log, counts a frame
  only for the site that was selected when it was voted on.

**Keys and pages**
- A console holds one key. Receivers are voted on while it's keyed.
- `UNKEY` is `OK` when nothing is keyed.
- If a key is cut off just before its `UNKEY`, the `TIMEOUT` or `PREEMPTED` line comes ahead of that
  reply. The line is sent even if another of the console's connections has unkeyed since.
- A page's length and number are written in digits alone, so `CANCEL -1` gives `ERR bad`.

**The log**
- Calls are numbered in the order that they end, and are listed once they're on disk. One with over 64
  legs goes on as a new call.
- Identical entries for a key that's pressed or moved several times within one frame are logged once.
- The frame in which a key is moved counts under its new transmitter. The old stretch is logged ahead
  of any routine turns that the move cuts off.

**Saving and stopping**
- The radios don't stop when the log can't be saved. Calls, controls and the latest page's number are
  saved in the background, normally within a frame. So a crash loses the calls and turns in progress
  and what isn't saved yet, even a control that was answered with `OK`.
- While the disk fails, up to 10,000 calls wait (`unsaved` in `STATUS`), and later ones are only
  counted (`lost`). Those make a shutdown exit with 1, unless the disk recovered and saved the queue
  first. So does a page number that may not be saved.
- A shutdown logs the turns on the air as `cancelled`. If it has saved everything, it waits for a disk
  that hangs, to close its files.
- A restart keeps the log and the disabled and forced sites, apart from sites that have left the
  county's file. It releases every key, and forgets the steering and which receivers were stuck.

**Clients**
- A connection whose client vanished without closing it keeps its place, and any key, for about 150 s.
  `UNKEY` or the time-out ends the key sooner. A client that leaves so many replies unread that its
  system takes no more is also dropped, after 60 to 150 s.
