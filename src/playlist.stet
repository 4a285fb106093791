// Pages of one kind, which take turns on the transmitters. An older page outranks a newer one.
import ./county { Name, Period }
import ./coverage { Coverage }
import ./rejection { Rejection }
import ./signal { Frame }

const max_pages_per_console = 8

pub type PageNumber = Size
pub type Kind = routine | alert

// A recorded announcement that a console asked for.
pub data Page { number: PageNumber, kind: Kind, console: Name, frames: Period }

// A page that isn't finished. Each transmitter that hasn't played it is on the air, or waiting.
pub data Progress { page: Page, transmitters: List<Name>, unplayed: List<Name> }

// One transmitter's playing of a page.
pub data Turn { page: Page, transmitter: Name, since: Frame }

pub type Playlist {
  pub readonly coverage: Frozen<Coverage>,
  pub readonly now: Frame = 0,
  // Oldest first. They're frozen, since every request that changes anything copies this list.
  pub readonly unfinished: List<Frozen<Progress>> = [],
  pub readonly on_air: List<Turn> = [],
  pub readonly last_number: PageNumber = 0,
}

pub fn Playlist.new(coverage: Frozen<Coverage>) -> Playlist { Playlist { coverage } }

// The page's turns will be tried in the order of `transmitters`.
pub fn Playlist.add(edit self, page: Page, transmitters: List<Name>) {
  queued = @unfinished.count(other => other.page.console == page.console)
  if queued >= max_pages_per_console { fail Rejection.queue_full }
  @unfinished.push(Frozen.of(Progress { page, transmitters, unplayed: transmitters }))
  @last_number = page.number
}

// The transmitters that are on the air.
pub fn Playlist.playing(self) -> Set<Name> { Set.of(@on_air.map(turn => turn.transmitter)) }

// The transmitters that are on the air or waiting.
pub fn Playlist.wanted(self) -> Set<Name> {
  var transmitters = Set<Name>()
  for progress in @unfinished { transmitters.extend(progress.unplayed) }
  transmitters
}

// Moves to the next frame, and returns the turns that have now been played whole.
pub fn Playlist.tick(edit self) -> List<Turn> {
  now = @now + 1
  done = @on_air.filter(turn => turn.since + turn.page.frames <= now)
  @on_air.retain(turn => turn.since + turn.page.frames > now)
  @unfinished = @unfinished.map(progress => after_turns(progress, done))
  @unfinished.retain(progress => not progress.unplayed.is_empty())
  @now = now
  done
}

fn after_turns(progress: Frozen<Progress>, done: [Turn]) -> Frozen<Progress> {
  played = transmitters_of(progress.page, done)
  if played.is_empty() { return progress }
  unplayed = progress.unplayed.filter(transmitter => not played.has(transmitter))
  Frozen.of(Progress { ..progress.value, unplayed })
}

// The transmitters of those turns that are for this page.
pub fn transmitters_of(page: Page, turns: [Turn]) -> Set<Name> {
  Set.of(turns.filter(turn => turn.page == page).map(turn => turn.transmitter))
}

// Starts each waiting turn, unless it clashes with a transmitter that's `reserved`, a turn on the
// air or an older page's waiting turn.
pub fn Playlist.start_turns(edit self, reserved: Set<Name>) {
  // A turn that's on the air clashes with itself, so it isn't started again.
  var taken = @playing().union(reserved)
  for progress in @unfinished {
    for transmitter in progress.unplayed {
      if @coverage.clashes(transmitter, taken) { continue }
      @on_air.push(Turn { page: progress.page, transmitter, since: @now })
      taken.add(transmitter)
    }

    taken.extend(progress.unplayed)
  }
}

// Takes the turns that clash with these transmitters off the air, and returns them. They wait
// again.
pub fn Playlist.cut_off(edit self, others: Set<Name>) -> List<Turn> {
  cut = @on_air.filter(turn => @coverage.clashes(turn.transmitter, others))
  @on_air.retain(turn => not @coverage.clashes(turn.transmitter, others))
  cut
}

// Forgets the page, if it's here, and returns the turns that this takes off the air.
pub fn Playlist.cancel(edit self, number: PageNumber) -> List<Turn> {
  cancelled = @on_air.filter(turn => turn.page.number == number)
  @on_air.retain(turn => turn.page.number != number)
  @unfinished.retain(progress => progress.page.number != number)
  cancelled
}
