# Fire Radio Receiver Voter

A firefighter's handheld radio may be heard by several hilltop receivers, each with different noise.
This TCP server is the *voter*, the equipment that picks the clearest of them moment by moment. It
sends the dispatcher's reply through the transmitter that answers that receiver, never lets two
transmitters with overlapping coverage be on the air together, and logs which site carried each call.
It also plays pages and evacuation alerts across the county.

There's no audio. Receiver *sites* report a signal *quality* from 0 to 100 for each *frame* of 100 ms,
and dispatch *consoles* poll the voter and *key* a transmitter, which puts it on the air.

## Voting on a call
Build the server, and start it for the sample county with tokens for two sites and one console.

    stet build
    export SITE_TOKENS=ridge:trial-token-of-ridge,lake:trial-token-of-lake
    export CONSOLE_TOKENS=ann:trial-token-of-ann
    tmp/main --listen 127.0.0.1:7400 --county county.json --data data

Then paste this into bash in another terminal. It plays a firefighter who talks for five seconds while
walking from the ridge to the lake, and then Ann's reply.

    exec {ridge}<>/dev/tcp/127.0.0.1/7400 {lake}<>/dev/tcp/127.0.0.1/7400 {ann}<>/dev/tcp/127.0.0.1/7400
    ask() { echo "$2" >&$1; read -r -u $1 reply; }
    ask $ridge "SITE trial-token-of-ridge"
    ask $lake "SITE trial-token-of-lake"
    ask $ann "CONSOLE trial-token-of-ann"

    ask $ridge TIME; first=$((${reply#OK } + 10))
    ask $ridge "REPORT $first 85x10 75x10 60x10 40x10 25x10"
    ask $lake "REPORT $first 10x10 45x10 65x10 75x10 90x10"
    sleep 8

    printf 'CALLS\nKEY\nUNKEY\n' >&$ann; timeout 1 cat <&$ann

On a new data folder it prints this, with the time of your own call:

    OK 1
    1 2027-01-08T01:59:39.905468Z RX frames=50 sites=ridge:34:best,lake:16:better
    OK south
    OK

The ridge was the best receiver at first, and carried 34 frames. The lake took over once it had stayed
clearly better for half a second, and carried the last 16. So Ann's `KEY` went to the lake's
transmitter, which is south. Ctrl-C stops the server.

For a longer incident, run `./demo.sh tmp/main`. It starts a server of its own on the same port, and
takes about ten seconds.

## The county's file
[county.json](county.json) lists the transmitters, the pairs of them whose coverage overlaps, and the
receiver sites, each with the transmitter that answers it. An optional `"tuning"` object changes any
of these settings:

| Setting | Default | Meaning |
|-|-|-|
| `align_frames` | 3 | How long after a frame ends the voter waits for its reports |
| `usable_quality` | 20 | The lowest quality that's usable |
| `margin`, `hold_frames` | 10, 5 | A rival takes over after being at least this much better, for this many frames in a row |
| `flat_band`, `stuck_frames` | 4, 300 | A receiver is stuck once its usable signal has varied by no more than this, for this many frames |
| `call_gap_frames` | 10 | The silence that ends a call |
| `key_timeout_frames` | 600 | The longest that a key stays on the air, even across short breaks in its connection, and the longest page |

## The protocol
A request is one line of up to 4,096 bytes. The first is `SITE token` or `CONSOLE token`, and if that
isn't answered with `OK`, the connection closes. A reply is `OK …` or `ERR word`
([the words](src/rejection.stet)), and a listing is `OK n` followed by n lines. A dash means "none".

| Who | Request | What it does |
|-|-|-|
| anyone | `TIME` | Gives the current frame, by which sites stamp their reports. It's 0 at each start |
| anyone | `STATUS` | Gives the selected site and why, the steering, and the keys and pages on the air |
| anyone | `SITES` | Lists each site's health (`ok`, `stuck` or `disabled`), quality and count of late frames |
| anyone | `PAGES` | Lists the unfinished [pages](#pages-and-alerts) by rank |
| anyone | `CALLS [n]` | Lists the latest 50 calls, or the 50 after number n |
| site | `REPORT frame quality…` | Reports one quality for each frame from that one on, up to a minute ahead. The frame may be `now`, and `70x30` is thirty frames of 70 |
| console | `DISABLE site`, `ENABLE site` | Takes a site out of the vote, or puts it back |
| console | `FORCE site`, `AUTO` | Selects a site whenever it's healthy and usable, or goes back to the vote. `FORCE` also brings back a [stuck site](#stuck-receivers) |
| console | `KEY [transmitter]`, `UNKEY` | Keys the steered or the named transmitter, or lets go |
| console | `MOVE [transmitter]` | [Moves the console's key](#moving-a-reply) to the steered or the named transmitter |
| console | `PAGE frames [transmitter…]`, `ALERT frames [transmitter…]` | Asks for a routine or an urgent page of that length, on the named transmitters or else on all, and gives its number |
| console | `CANCEL number` | Ends any console's unfinished page at once |

Here are two polls and their replies.

    STATUS
    OK frame=50 selected=lake reason=better forced=- steer=south keyed=- timed_out=- unsaved=0 lost=0

    CALLS
    OK 2
    1 2027-01-08T01:59:39.905468Z RX frames=50 sites=ridge:34:best,lake:16:better
    2 2027-01-08T01:59:46.905468Z TX frames=10 transmitter=south console=ann ended=unkeyed

The log calls each of its entries a *call*. An `RX` entry is a call that was received, a `TX` entry is
a dispatcher's reply, and `PAGE` and `ALERT` entries are [turns of pages](#pages-and-alerts).

Each site and each console may have 16 connections signed in at once. A further sign-in gets
`ERR too_many`, which doesn't count as a wrong token. A client that vanishes gives up its place within
200 s of the loss, or of the first line that it then failed to receive. A live connection may stay
quiet for any time, and survives a ten-second break in its link.

## The vote
The voter waits a few frames for each frame's reports, so that it compares what the sites heard at the
same moment. A site that doesn't report a frame in time has no signal in it. A receiver is *healthy*
if it's neither disabled nor [stuck](#stuck-receivers), and only the healthy ones with a usable signal
take part. If there are none, nothing is selected.

The part of a call that one site carried is a *leg*. The log gives each leg's site, its frames, and
the reason that the site was selected:
- It was the `best` when nothing was selected.
- It stayed `better` than the selected site, by `margin` for `hold_frames`.
- It was the `fallback`, the clearest that remained when the selected site dropped out. That switch is
  made at once.
- It was `forced` by a dispatcher. While a forced site isn't healthy and usable the vote goes on, so
  that a mayday at another site isn't lost.

## Stuck receivers
A firefighter who can't move has a steady signal, and is sidelined like a dead carrier. `FORCE` makes
that site healthy at once, and starts its count toward being stuck again from nothing. After another
`stuck_frames` of flat signal it's sidelined again, so repeat `FORCE` for as long as you hear a voice.

A stuck receiver also comes back by itself after one odd frame, or a second with no usable signal,
since that may be a mayday. So a dead carrier that glitches can take the channel for another
`stuck_frames` each time. The remedy is to `DISABLE` that site.

## Where the reply goes
Steering takes the latest ten voted frames in which a site was selected, however long ago and across
calls, or all of them if there are fewer. It picks the transmitter whose sites carried the most of
those, and a tie goes to the tied transmitter whose site carried a frame last.
- When a site is disabled or found stuck, all the frames that it has carried are forgotten for good,
  and older frames of other sites count in their place. With no frames, the reply goes to the
  county's first transmitter.
- While the forced site is selected, the reply goes to its transmitter at once. Its frames count like
  any others.

Signal quality can't say for certain where the caller is. A very short call may not move the
steering, and enough noise will: five frames can be enough after a call that one site carried. A
dispatcher who knows better can name a transmitter in `KEY` or `MOVE`.

## Keys and their time-out
A key stays on the air until its console sends `UNKEY` on any of its connections, or until it times
out. `KEY` gets `ERR busy` if another key or an alert is on that transmitter, or on one that overlaps
it.

Two lines come unasked, between replies, to the connection that pressed a key. `TIMEOUT transmitter`
says that it timed out, and that console can't key again until it has sent `UNKEY`, even if it
reconnects. `PREEMPTED transmitter` says that an alert cut it off, which doesn't lock the console out.

A key is also released when an alert cuts it off or the connection that pressed it ends, and the
console keeps the time that the key had left. If it keys again fewer than 50 frames later, on any
transmitter, the new key has only that time. A longer break, even one that an alert caused, gives it
the full time again, and so does an `UNKEY` or a restart. A press that begins and ends within one frame
costs no time.

## Moving a reply
`MOVE` takes the console's key to another transmitter in one step, and answers `OK transmitter`. It
works from any of the console's connections, and the key still belongs to the one that pressed it.
The key keeps its place in `keyed` and the time that it had left, and a later `TIMEOUT` or `PREEMPTED`
names its new transmitter. Moving it to where it is already changes nothing.

An unknown name gets `ERR no_such_transmitter`, and after that a console with no key on the air gets
`ERR not_keyed`. Like `KEY`, a move gets `ERR busy` if it would clash with another console's key or an
alert, and cuts off the routine turns that it clashes with. A refused move leaves the key where it
was. Each stretch on one transmitter has its own entry in the log.

    CALLS
    OK 2
    1 2027-01-08T11:02:15.305468Z TX frames=4 transmitter=north console=ann ended=moved
    2 2027-01-08T11:02:15.705468Z TX frames=6 transmitter=central console=ann ended=unkeyed

## Pages and alerts
A *page* is a recorded announcement that the voter plays by itself, and an *alert* is an urgent one.
It plays on if its console unkeys or disconnects, and uses none of its key time. A console may have
eight unfinished pages of each kind.

**A restart forgets unfinished pages,** so send again any that the log doesn't show as `done` on every
transmitter. A shutdown names each on standard error, as in `alert 2 from bo is unfinished`. Numbers
go on across restarts, from the highest that was given or logged. One that isn't in the log can be
given again only if a crash or a failing disk kept it from being saved, since a page never waits for
the disk. A build that started again at 1 won't open data in which a number has been saved.

Each of a page's transmitters plays it in one unbroken *turn*. Turns and keys *clash* if their
transmitters are the same or overlap. As each frame begins, whatever has had its time ends. Waiting
turns are then tried by *rank*, alerts first and then older first, and within a page in the county's
order.
- A routine turn starts unless it clashes with anything on the air, or with a waiting turn of a page
  that outranks it. An accepted `KEY` or `MOVE` cuts it off at once if they clash.
- An alert's turn starts by the same rule, but counts only alerts' turns. It cuts off the keys and
  routine turns that it clashes with, and while it plays, a `KEY` or `MOVE` that would clash gets
  `ERR busy`.
- A turn that was cut off waits again, and plays from its beginning.

`keyed` in `STATUS` lists the turns on the air after the keys, as in `keyed=north:bo,south:1`. Each
time a turn leaves the air it's logged, with how long it played, as `done`, `preempted` or `cancelled`.

    PAGES
    OK 2
    2 ALERT console=bo frames=4 done=- on_air=north waiting=-
    1 PAGE console=ann frames=10 done=- on_air=south waiting=north

    CALLS
    OK 1
    1 2027-01-08T10:12:03.405468Z PAGE frames=3 transmitter=north console=ann page=1 ended=preempted

## Running it in service
Only a client with a token can connect. Give each site and console its own, made from 16 random bytes.
Connections aren't encrypted, so keep the server on a private network. Send its standard error to a
pipe and not to a file, or a disk that hangs under that file stops the server at its next message.

Each start reads the whole log before it listens, so a long log makes it slower. On a fast disk, a
million entries take under a second if they're short, and about eight seconds if each is a call of 64
legs. The server won't start on damaged data, for which it exits with 4, or on a failing disk. To get
the radios back meanwhile:
1. Keep the old data folder as it is, since it has the log.
2. Start the server with `--data` naming a new folder on a sound disk, and with `DATA_THERE` unset.
   Its log starts again at call 1, and its pages at number 1.
3. Set the controls again with `DISABLE` and `FORCE`, since the new folder has none.

`CALLS` gets `ERR down` if the disk hasn't answered in a second, and from then on gets it at once,
until the disk does answer. So a hang holds a connection up for one second in all. A disk that's
merely slow can hold it up for as much as a second at each `CALLS`, so the surest place to read the
log is on a connection that doesn't key.

SIGTERM shuts the server down, and gives the disk two seconds for the last save. If all is saved, it
closes its files and exits with 0. If it can't be sure, it exits with 1 at once, and standard error
says what's in doubt, as in `1 call and the controls may be lost`. After that, check the controls
at the next start.

## Known limits
- One missing report counts as dropping out. So a clear site on a lossy link can lose a call, and its
  reply, to a weak one.
- A token with a space in it, or one that's too long for a line, is accepted at the start but can never
  sign in.
- SIGHUP, which closing the terminal sends, ends the server like a crash.
- Turns count as played while the server is frozen, so the log can show a page as `done` at a time when
  the server wasn't running.
- One console's alerts can refuse every key until they finish or are cancelled, and keys can hold up a
  routine page without limit.
- One start with a site missing from the county's file drops its `DISABLE`, so the site is enabled when
  it's put back.

## What's proved
The compiler proves these rules for any county and any order of reports and commands. The proofs count
time in frames, and say what each command does inside the voter. They don't rule out a panic. A
receiver's signal here is what it reported in time for the latest frame that was voted on.

**The vote**
- Exactly one receiver is selected whenever any healthy one has a usable signal, and it's one of
  those. Otherwise none is. A forced site is selected whenever it's one of those. Apart from that, a
  call starts on the clearest, and falls back to the clearest that remains.
- While the selected receiver is healthy and usable, only the forced site, or a rival that was better
  by the margin in each of the last `hold_frames` frames, can take over. No command can change what
  was heard in those frames.
- Unless it's forced, a site does lose the call once a healthy, usable rival has stayed better for
  that long since the last change of site.
- Each frame is voted on once, just when `align_frames` more have ended. The vote compares the latest
  report that each site sent in time for that frame.
- A receiver is stuck exactly when its latest `stuck_frames` usable frames vary by no more than
  `flat_band`. The count starts again only when a stuck receiver's latest frames vary by more, after
  a second of silence, or when a dispatcher forces that site.
- `FORCE` makes any site that isn't disabled healthy at once, and selects it if its latest voted frame
  is usable. The frames after that count as usual, so a dead carrier is sidelined again.

**The reply**
- Steering follows the whole rule in [Where the reply goes](#where-the-reply-goes), including which
  ten frames count. A key goes on the transmitter that it names, or else on the steered one.
- Transmitters that the county's file says overlap are never on the air together, whether for keys,
  pages or both, and no transmitter carries two things at once.
- A key on one of the county's transmitters is refused only if it would clash with another key or an
  alert on the air, or if the console hasn't let go of its last key.
- `MOVE` never drops a reply. Straight after it, the key is on the named or else the steered
  transmitter, or where it was if the move was refused. It keeps its place and its deadline, and no
  other key changes. A key never moves by itself.
- A move to one of the county's transmitters is refused only if it would clash with another console's
  key or an alert, or if the console has no key on the air. A refused move changes nothing, and nor
  does a move to where the key already is.
- A console times out just when it has been on the air for `key_timeout_frames`, over however many
  presses, moves, alerts and lost connections. Only its `UNKEY`, 50 frames off the air or a restart
  starts that count again, and no command moves the timer's clock. Like the log, the count leaves out
  a press that begins and ends within one frame.
- A console that timed out can't key again until it unkeys or the server restarts.
- The code that votes, keys and answers clients never opens, reads or writes the saved data.

**Pages**
- A page that's accepted is for just the transmitters that it asked for. Short of a cancel or a
  restart, it finishes just when each has played it whole, and none plays it whole twice. `CANCEL`
  ends the page that it names, and no other.
- As each frame begins, an alert's waiting turn starts unless it clashes with one of that alert's own
  turns on the air, or with an earlier alert's turn. A later alert is never in its way.
- A routine page never refuses a key or cuts one off, and an alert cuts off just the keys that it
  clashes with. A key that's pressed or moved cuts off just the routine turns that it clashes with,
  and one that's refused none.
- A page's number is one above the last, counting from the number that the server started with. A
  refused page uses none up.

**The log**
- Each frame in which a site was selected is in just one received call, under that site's name, and
  a call names no other site. Each such call is passed to the log once, when it ends.
- A move works out the right entry for the stretch that it ends.

**Clients**
- A client that signed in as a site can report only for that site. Only a console has the controls or
  can cancel a page, and its requests key, move, unkey and page only in its own name.
- The count of a site's or a console's connections never passes 16, refuses none while it's lower, and
  isn't changed by anyone else's.

## What's only tested
Most of these tests run the whole server on a simulated network, disk and clock. They include crashes,
power failures, and a disk that's slow, failing, full or hung.

- **Requests.** Tests show that a request runs just the command that it names, with the arguments that
  it gives, and gets the right reply. They also cover sign-in, and checking the county's file.
- **The vote.** They show who wins a tie, and which of several deserving rivals takes over.
- **Time.** They show that frames keep pace with the clock, even if the disk hangs or the server was
  frozen, and how long a hang holds up a console.
- **Keys.** They show that `TIMEOUT` and `PREEMPTED` are sent, and that closing a connection releases
  its key and no other.
- **Pages.** It isn't proved that a page or an alert ever finishes. Tests show that a turn plays on
  while nothing clashes with it, when a routine turn starts, the order of a page's own turns, and which
  requests for a page or a cancel are refused.
- **The log.** Tests cover the queue of unsaved calls, saving and listing them, their times and reasons,
  and the entries for keys and pages. That includes counting each frame of a moved reply once.
- **Starting and stopping.** They show that a start refuses a damaged log, and that it finds the
  controls and the latest page's number again. They cover a shutdown's exit code, the pages that it
  names and what it says may be lost.
- **Connections.** They show that a connection is counted from its sign-in until it ends, however it
  ends. That a vanished client is dropped is tested by `slow/vanish.py tmp/main`, which takes four
  minutes and so is run by hand.

One rule is checked on every save, and isn't proved: the save changes or removes no logged call, and
doesn't lower the latest page's number.

The vote, the steering, the time-out, the pages and the log are also tested against plain models. A
script runs the built server with 200 sites, two consoles that compete and move their keys, full
queues of pages for 202 transmitters, and a site that signs in over and over.

To check all of this, run `stet prove --thorough` and then `stet test --thorough --scripts`.

## The code
- **The rules** are in `aligner`, `flat_run`, `voter`, `steering`, `keying` and `calls`. `paging` says
  who gives way among keys, alerts and routine pages, and keeps a `playlist` for each kind of page.
  `coverage` says which transmitters clash.
- **The live state** is `controller`, which joins the rules in one value that never waits, and puts
  the calls that end in its `backlog`. `live` ticks it by the clock.
- **The disk** holds an `archive`. After the start only `archivist` reaches it, on a thread of its own.
  `recorder` saves through that in the background and at a shutdown, and `log_reader` reads through it
  for clients.
- **A connection** is served by `talk`, `access`, `places`, `protocol`, `session` and `replies`.
- **The claims** are beside the code that they're about. The steering's lemmas are in
  `proofs/steering`, and `airtime` has the terms of the time-out's claims.
- **The tests** of a module are beside it. Those of the whole server are in `src/scenes`, with a file
  for each subject, and share the helpers in `src/scenes/helpers`.

[NOTES.md](NOTES.md) has the rules that must always hold, and the finer ones that this page leaves out.
