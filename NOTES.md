# Notes

## Open questions
1. What should `MOVE` do when its transmitter clashes with something else on the air? The ticket
   doesn't say, and rules 5 and 14 rule out just moving. Today it does as `KEY` does: another
   console's key or an alert gives `ERR busy`, and a routine turn is cut off.
2. Should a shutdown exit with 1 for calls that a full queue turned away (`lost` in `STATUS`)? They
   never waited to be saved. Today they count among those that may be lost, unless the disk recovered
   and saved the queue before the shutdown.

## Rules that must always hold
1. If any healthy receiver can hear me, exactly one is selected, and it's one that can.
2. While the selected receiver still hears me, a rival takes over only after staying better by the
   set margin, unless a dispatcher forces it.
3. Receivers are compared on what they heard at the same moment, however their reports were delayed.
4. A stuck receiver is sidelined, so it can't go on holding the channel.
5. Overlapping transmitters are never on the air together, whether for keys, pages or both.
6. A stuck key always times out, however often it's moved, and stays off the air until it's released.
7. The log says which sites carried each call, and keeps every call that it has shown.
8. When one healthy site carried the last second of a call, up to four frames of tail or noise
   elsewhere don't move my reply, unless I force a site.
9. What a sidelined receiver carried never steers a reply.
10. When I force a site that isn't disabled and has a usable signal, I hear it at once, but one
    `FORCE` never lets a dead carrier hold the channel for good.
11. Short breaks in its connection never win a stuck key more time on the air.
12. No site or console ever has more than 16 connections signed in.
13. Short of a cancel or a restart, a page finishes just when each of its transmitters has played it
    whole, once.
14. Only its own turns and earlier alerts ever delay an alert, and a routine page never blocks my
    reply.
15. `MOVE` never drops my reply. Straight after it, my key is on the transmitter that its `OK` names,
    or else where it was.
16. The log counts each frame of a moved reply once, under the transmitter that sent it.
17. A page number that's in the log is never given to another page.
18. A disk that hangs never keeps me on the air for two seconds past my `UNKEY`.
19. If a shutdown exits with 0, nothing that was waiting to be saved is lost.

## Other rules
The owner has decided these, which SPEC.md leaves open:
- When the selected receiver drops out, the best remaining one is selected at once. The margin only
  protects a receiver that is still healthy and usable.
- A forced site wins whenever it's healthy and usable. Otherwise the vote goes on, since a mayday at
  another site would be lost.
- A receiver is stuck when its usable signal stays flat for a long time, as a dead carrier's does.
  Length alone isn't enough, and a site with noise that wanders is left for a dispatcher to disable.
- Every `FORCE` that's answered `OK` starts that site's count toward being stuck again, with the next
  frame that's voted on. No other command does. The force stays set if the site sticks again.
- One odd frame, or a second with no usable signal, brings a stuck receiver back, since that may be a
  mayday.
- If only stuck or disabled receivers have a signal, nothing is selected.
- The radios don't stop when the log can't be saved. Calls, controls and the latest page's number are
  saved in the background, normally within a frame. So a crash loses the calls in progress and what
  isn't saved yet, even a control that was answered with `OK`.
- The server won't start on damaged data or a failing disk, or if any logged entry can't be read.
- Only a site or a console with a token may connect, since a console can key a transmitter.
- A press that begins and ends within one frame costs no time, and identical ones in a frame share
  one entry in the log. So do a moved key's identical entries.
- A shutdown logs the turns on the air as `cancelled`. A crash loses them, like any call in progress.
- The time that an alert keeps a console off the air counts toward its break, exactly as after a lost
  connection, so an alert of 50 frames gives a stuck key its full time again.

The program also keeps to these:
- A connection whose client vanished without closing it keeps its place, and any key, for about 150 s.
  `UNKEY` or the time-out ends the key sooner. A client that leaves so many replies unread that its
  system takes no more is also dropped, after 60 to 150 s.
- A site that doesn't report a frame in time has no signal in it. A second report for a frame
  replaces the first, and a script plays on after its site disconnects.
- A tie in the vote goes to the site that's listed first. After any change of site, every rival
  starts again.
- Only usable frames count toward being stuck, even at a disabled site. A gap of under a second
  doesn't start the count again.
- A stuck receiver comes back as soon as its latest `stuck_frames` usable frames vary by more than
  the flat band, or after a second with no usable signal. It then takes the full time to be sidelined
  again, and until it is, its carrier is voted on and logged like any call.
- A disabled site can't be forced, and disabling the forced site ends the force.
- The reason in `STATUS` stays `forced` after `AUTO`, until the site changes. The log gives the reason
  at the start of a site's turn, so it doesn't show that a site was forced partway through.
- A command can change the selected site between two votes. Steering, like the log, counts a frame
  only for the site that was selected when it was voted on.
- A console holds one key, which only its `MOVE` takes to another transmitter, even if the steering
  moves. Receivers are voted on while it's keyed.
- The frame in which a key is moved counts under its new transmitter. The old stretch is logged ahead
  of any routine turns that the move cuts off.
- Closing the connection that pressed a key releases it, unless it has timed out. `UNKEY` works from
  any of the console's connections, and is `OK` when nothing is keyed.
- If a key is cut off just before its `UNKEY`, the `TIMEOUT` or `PREEMPTED` line comes ahead of that
  reply. The line is sent even if another of the console's connections has unkeyed since.
- A page's length and number are written in digits alone, so `CANCEL -1` gives `ERR bad`.
- A restart keeps the log and the disabled and forced sites, apart from sites that have left the
  county's file. It releases every key, and forgets the steering and which receivers were stuck.
- Calls are numbered in the order that they end, and are listed once they're on disk. One with over 64
  turns goes on as a new call.
- While the disk fails, up to 10,000 calls wait (`unsaved` in `STATUS`), and later ones are only
  counted (`lost`).
- A page number that may not be saved also makes a shutdown exit with 1. A shutdown that has saved
  everything still waits for a disk that hangs, to close its files.
