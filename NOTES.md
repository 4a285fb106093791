# Notes

## Open questions
SPEC.md leaves these open. Each has the answer that the program gives today.

- **Does a rival have to wait when the selected receiver drops out?** The spec's first two rules
  disagree here. Hearing the firefighter comes first, so the best remaining receiver is selected at
  once. The margin only protects a receiver that is still healthy and usable.
- **Does a forced site stay selected when it hears nothing?** No, since a mayday at another site
  would be lost. It wins whenever it's healthy and usable, and otherwise the vote goes on.
- **What makes a receiver "stuck"?** A usable signal whose quality stays flat for a long time, as a
  dead carrier's does. Length alone isn't enough, or a busy fireground would sideline every site. A
  site with noise that wanders is left for a dispatcher to disable.
- **What if only stuck or disabled receivers have a signal?** Nothing is selected.
- **Which transmitter is "the right" one?** The one that serves the site that was selected last,
  however long ago. A dispatcher can name another.
- **Should the radios stop when the log can't be saved?** No. Calls and controls are saved in the
  background, normally within a frame. So a crash loses the calls in progress and what isn't saved
  yet, even a control that was answered with `OK`.
- **Who may connect?** Only a site or a console with a token, since a console can key a transmitter.

## Rules that must always hold
1. If any healthy receiver can hear me, exactly one is selected, and it's one that can.
2. While the selected receiver still hears me, a rival takes over only after staying better by the
   set margin, unless a dispatcher forces it.
3. Receivers are compared on what they heard at the same moment, however their reports were delayed.
4. A stuck receiver is sidelined, so it can't go on holding the channel.
5. Transmitters with overlapping coverage are never keyed together.
6. A stuck key always times out, and stays off the air until it's released.
7. The log says which sites carried each call, and keeps every call that it has shown.

## Other rules
- A site that doesn't report a frame in time has no signal in it. A second report for a frame
  replaces the first, and a script plays on after its site disconnects.
- A tie goes to the site that's listed first. After any change of site, every rival starts again.
- A stuck receiver comes back as soon as its usable signal leaves the flat band, or after a second
  with no usable signal. It then takes the full time to be sidelined again, and until it is, its
  carrier is voted on and logged like any call.
- A disabled site can't be forced, and disabling the forced site ends the force.
- Steering forgets a site that's disabled or stuck, and goes back to the one selected before it. With
  none, as after a restart, it uses the county's first transmitter.
- A console holds one key, which stays on its transmitter if the steering moves. Receivers are voted
  on while it's keyed.
- Closing the connection that pressed a key releases it, unless it has timed out. `UNKEY` works from
  any of the console's connections, and is `OK` when nothing is keyed.
- A restart keeps the log and the disabled and forced sites, apart from sites that have left the
  county's file. It releases every key, and forgets which receivers were stuck.
- Calls are numbered in the order that they end, and are listed once they're on disk. One with over 64
  turns goes on as a new call. A key that chatters within one frame is logged once.
- While the disk fails, up to 10,000 calls wait (`unsaved` in `STATUS`), and later ones are only
  counted (`lost`).
