// Pages of one kind, which take turns on the transmitters. An older page outranks a newer one.
import ./county { Name, Period }
import ./coverage { Coverage, interfere }
import ./rejection { Rejection }
import ./signal { Frame }

const max_pages_per_console = 8

pub type PageNumber = Size
pub type Kind = routine | alert

// A recorded announcement that a console asked for.
pub data Page { number: PageNumber, kind: Kind, console: Name, frames: Period }

// A page that isn't finished. Each transmitter that hasn't played it is on the air, or waiting.
pub data Progress { page: Page, transmitters: List<Name>, unplayed: List<Name> }

// One transmitter's playing of a page.
pub data Turn { page: Page, transmitter: Name, since: Frame }

pub type Playlist {
  pub readonly coverage: Frozen<Coverage>,
  pub readonly now: Frame = 0,
  // Oldest first. They're frozen, since every request that changes anything copies this list.
  pub readonly unfinished: List<Frozen<Progress>> = [],
  pub readonly on_air: List<Turn> = [],
  // For the claims, the number of the latest page that was added, and every turn played whole.
  pub readonly latest_added: ProofOnly<PageNumber> = proof_only(0),
  pub readonly done: ProofOnly<List<Turn>> = proof_only([]),
}
  // Pages are in order of age, and no number is used again.
  claim every i, first in @unfinished {
    first.page.number <= @latest_added
      and every j, second in @unfinished { i >= j or first.page.number < second.page.number }
  }
  claim every turn in @done { turn.page.number <= @latest_added }
  // No two turns on the air clash.
  claim @are_apart(@on_air)
  // Each is for a page that its transmitter has yet to play, and its time isn't up.
  claim every turn in @on_air {
    turn.since <= @now < turn.since + turn.page.frames and any progress in @unfinished {
      progress.page == turn.page and progress.unplayed.has(turn.transmitter)
    }
  }
  // An unfinished page has a transmitter left, and those left are just those yet to play it.
  claim every progress in @unfinished {
    not progress.unplayed.is_empty() and every name: Name {
      progress.unplayed.has(name)
        == (progress.transmitters.has(name) and not includes(@done, progress.page, name))
    }
  }
  // No transmitter plays a page whole twice.
  claim every i, first in @done {
    every j, second in @done {
      i == j or first.page != second.page or first.transmitter != second.transmitter
    }
  }
  // A turn that left the air never takes up where it stopped.
  claim every method except [start_turns] {
    every turn in @on_air { (old @on_air).has(turn) }
  }
  claim every method except [tick] { @now == old @now and @done == old @done }
  claim every method { @coverage.overlaps == old @coverage.overlaps }

pub spec fn Playlist.clash(self, first: Name, second: Name) -> Bool {
  interfere(@coverage.overlaps, first, second)
}

pub spec fn Playlist.are_apart(self, turns: [Turn]) -> Bool {
  every i, first in turns {
    every j, second in turns { i == j or not @clash(first.transmitter, second.transmitter) }
  }
}

// Whether the transmitter clashes with a turn on the air.
pub spec fn Playlist.is_in_way_of(self, transmitter: Name) -> Bool {
  any turn in @on_air { @clash(transmitter, turn.transmitter) }
}

pub spec fn includes(turns: [Turn], page: Page, transmitter: Name) -> Bool {
  any turn in turns { turn.page == page and turn.transmitter == transmitter }
}

// Whether the transmitter clashes with a turn of an older page, on the air or waiting.
pub spec fn Playlist.is_outranked(self, page: Page, transmitter: Name) -> Bool {
  any older in @unfinished {
    older.page.number < page.number and any other in older.unplayed { @clash(transmitter, other) }
  }
}

// Whether each of these pages is still here, or has been played whole by each of its transmitters.
pub spec fn Playlist.keeps_or_has_played(self, pages: [Frozen<Progress>]) -> Bool {
  every before in pages {
    (any progress in @unfinished { progress.page == before.page })
      or every name in before.transmitters { includes(@done, before.page, name) }
  }
}

pub fn Playlist.new(coverage: Frozen<Coverage>) -> Playlist { Playlist { coverage } }

// The page's turns will be tried in the order of `transmitters`.
pub fn Playlist.add(edit self, page: Page, transmitters: List<Name>) {
  proved require page.number > @latest_added
  require not transmitters.is_empty()
  claim fails == ((old @unfinished).count(other => other.page.console == page.console) >= 8)
  claim if fails {
    identical(self, old self)
  } else {
    @unfinished
      == old @unfinished + [Frozen.of(Progress { page, transmitters, unplayed: transmitters })]
  }

  queued = @unfinished.count(other => other.page.console == page.console)
  if queued >= max_pages_per_console { fail Rejection.queue_full }
  @unfinished.push(Frozen.of(Progress { page, transmitters, unplayed: transmitters }))
  @latest_added = proof_only(page.number)
}

// The transmitters that are on the air.
pub fn Playlist.playing(self) -> Set<Name> {
  claim every name: Name {
    result.has(name) == any turn in @on_air { turn.transmitter == name }
  }

  Set.of(@on_air.map(turn => turn.transmitter))
}

// The transmitters that are on the air or waiting.
pub fn Playlist.wanted(self) -> Set<Name> {
  claim every name: Name {
    result.has(name) == any progress in @unfinished { progress.unplayed.has(name) }
  }

  var transmitters = Set<Name>()
  for progress in @unfinished { transmitters.extend(progress.unplayed) }
  transmitters
}

// Moves to the next frame, and returns the turns that have now been played whole.
pub fn Playlist.tick(edit self) -> List<Turn> {
  claim @now == old @now + 1 and @done == old @done + result

  // A turn is done just when it has been on the air for the page's whole length.
  claim every turn: Turn {
    is_whole = @now == turn.since + turn.page.frames
    result.has(turn) == ((old @on_air).has(turn) and is_whole)
      and @on_air.has(turn) == ((old @on_air).has(turn) and not is_whole)
  }

  claim @keeps_or_has_played(old @unfinished)
  claim every progress in @unfinished {
    any before in old @unfinished {
      before.page == progress.page
        and before.transmitters == progress.transmitters
        and every name in progress.unplayed { before.unplayed.has(name) }
    }
  }

  now = @now + 1
  done = @on_air.filter(turn => turn.since + turn.page.frames <= now)
  @on_air.retain(turn => turn.since + turn.page.frames > now)
  @unfinished = @unfinished.map(progress => after_turns(progress, done))
  @unfinished.retain(progress => not progress.unplayed.is_empty())
  @now = now
  @done = proof_only(@done + done)
  done
}

fn after_turns(progress: Frozen<Progress>, done: [Turn]) -> Frozen<Progress> {
  claim result.page == progress.page and result.transmitters == progress.transmitters
  claim every name: Name {
    result.unplayed.has(name)
      == (progress.unplayed.has(name) and not includes(done, progress.page, name))
  }

  played = transmitters_of(progress.page, done)
  if played.is_empty() { return progress }
  unplayed = progress.unplayed.filter(transmitter => not played.has(transmitter))
  Frozen.of(Progress { ..progress.value, unplayed })
}

// The transmitters of those turns that are for this page.
pub fn transmitters_of(page: Page, turns: [Turn]) -> Set<Name> {
  claim every name: Name { result.has(name) == includes(turns, page, name) }

  Set.of(turns.filter(turn => turn.page == page).map(turn => turn.transmitter))
}

// Starts each waiting turn, unless it clashes with a transmitter that's `reserved`, a turn on the
// air or an older page's waiting turn.
pub fn Playlist.start_turns(edit self, reserved: Set<Name>) {
  claim @unfinished == old @unfinished and every turn in old @on_air { @on_air.has(turn) }
  claim every turn in @on_air {
    (old @on_air).has(turn)
      or (turn.since == @now
        and (every other in reserved { not @clash(turn.transmitter, other) })
        and not @is_outranked(turn.page, turn.transmitter))
  }

  // No turn waits without a reason.
  claim every progress in @unfinished {
    every name in progress.unplayed {
      (any other in reserved { @clash(name, other) })
        or @is_outranked(progress.page, name)
        or @is_in_way_of(name)
    }
  }

  // A turn that's on the air clashes with itself, so it isn't started again.
  @on_air.extend(@free_turns(@playing().union(reserved)))
}

// The turns that can start, if these transmitters are `busy`.
fn Playlist.free_turns(self, busy: Set<Name>) -> List<Turn> {
  claim @are_apart(result) and @are_clear(result, busy, @unfinished.size)
  claim every progress in @unfinished { @is_held_up(progress, result, busy) }

  var taken = copy busy, turns = List<Turn>()
  for at, progress in @unfinished {
    invariant @are_apart(turns) and @are_clear(turns, busy, at)
    invariant every i in 0..at { @is_held_up(@unfinished[i], turns, busy) }
    invariant every name: Name {
      taken.has(name) == (busy.has(name) or any i in 0..at { @unfinished[i].unplayed.has(name) })
    }

    turns.extend(@free_turns_of(progress, edit taken))
  }

  turns
}

// Whether these are new turns of the first so many pages, with nothing busy or older in their way.
spec fn Playlist.are_clear(self, turns: [Turn], busy: Set<Name>, pages: Int) -> Bool {
  every turn in turns {
    turn.since == @now
      and (every other in busy { not @clash(turn.transmitter, other) })
      and not @is_outranked(turn.page, turn.transmitter)
      and any i, progress in @unfinished {
        i < pages and progress.page == turn.page and progress.unplayed.has(turn.transmitter)
      }
  }
}

// Whether, once these turns have started, no more of the page's could.
spec fn Playlist.is_held_up(self, progress: Progress, turns: [Turn], busy: Set<Name>) -> Bool {
  every name in progress.unplayed {
    (any other in busy { @clash(name, other) })
      or @is_outranked(progress.page, name)
      or any turn in turns { @clash(name, turn.transmitter) }
  }
}

// One page's turns that can start. Its transmitters are then `taken`, whether they start or wait.
fn Playlist.free_turns_of(self, progress: Progress, edit taken: Set<Name>) -> List<Turn> {
  claim @are_apart(result)
  claim every name: Name {
    taken.has(name) == ((old taken).has(name) or progress.unplayed.has(name))
  }

  claim every turn in result {
    turn.page == progress.page
      and turn.since == @now
      and progress.unplayed.has(turn.transmitter)
      and every other in old taken { not @clash(turn.transmitter, other) }
  }

  claim every name in progress.unplayed {
    (any other in old taken { @clash(name, other) })
      or any turn in result { @clash(name, turn.transmitter) }
  }

  var turns = List<Turn>()
  for at, transmitter in progress.unplayed {
    invariant @are_apart(turns)
    invariant every name: Name {
      taken.has(name) == ((old taken).has(name) or any turn in turns { turn.transmitter == name })
    }

    invariant every turn in turns {
      turn.page == progress.page
        and turn.since == @now
        and progress.unplayed.has(turn.transmitter)
        and every other in old taken { not @clash(turn.transmitter, other) }
    }

    invariant every name in progress.unplayed[..at] {
      any other in taken { @clash(name, other) }
    }

    if @coverage.clashes(transmitter, taken) { continue }
    turns.push(Turn { page: progress.page, transmitter, since: @now })
    taken.add(transmitter)
  }

  taken.extend(progress.unplayed)
  turns
}

// Sends the turns that clash with these transmitters back to waiting, and returns them.
pub fn Playlist.cut_off(edit self, others: Set<Name>) -> List<Turn> {
  claim @unfinished == old @unfinished
  claim every turn: Turn {
    is_cut = any other in others { @clash(turn.transmitter, other) }
    result.has(turn) == ((old @on_air).has(turn) and is_cut)
      and @on_air.has(turn) == ((old @on_air).has(turn) and not is_cut)
  }

  cut = @on_air.filter(turn => @coverage.clashes(turn.transmitter, others))
  @on_air.retain(turn => not @coverage.clashes(turn.transmitter, others))
  cut
}

// Forgets the page, if it's here, and returns the turns that this takes off the air.
pub fn Playlist.cancel(edit self, number: PageNumber) -> List<Turn> {
  cancelled = @on_air.filter(turn => turn.page.number == number)
  @on_air.retain(turn => turn.page.number != number)
  @unfinished.retain(progress => progress.page.number != number)
  cancelled
}
