# Notes

## Open questions
SPEC.md leaves these open. Each has the answer that the program gives today.

- **Does a rival have to wait when the selected receiver drops out?** The spec's first two rules
  disagree here. Hearing the firefighter comes first, so the best remaining receiver is selected at
  once. The margin only protects a receiver that is still healthy and usable.
- **Does a forced site stay selected when it hears nothing?** No, since a mayday at another site
  would be lost. It wins whenever it's healthy and usable, and otherwise the vote goes on.
- **What makes a receiver "stuck"?** A usable signal whose quality stays flat for a long time, as a
  dead carrier's does. Length alone isn't enough, or a busy fireground would sideline every site. A
  site with noise that wanders is left for a dispatcher to disable.
- **What if only stuck or disabled receivers have a signal?** Nothing is selected.
- **Which transmitter is "the right" one?** The one that serves the site that was selected last,
  however long ago. A dispatcher can name another.

## Rules that must always hold
1. If any healthy receiver can hear me, exactly one is selected, and it's one that can.
2. While the selected receiver still hears me, a rival takes over only after staying better by the
   set margin, unless a dispatcher forces it.
3. Receivers are compared on what they heard at the same moment, however their reports were delayed.
4. A stuck receiver can't hold the channel.
5. Transmitters with overlapping coverage are never keyed together.
6. A stuck key always times out, and stays off the air until it's released.
7. The log says which sites carried each call, and keeps every call that it has shown.
