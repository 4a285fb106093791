// Who gives way to whom: keys to alerts, and routine pages to both.
import ./county { Name, Period }
import ./coverage { Coverage }
import ./keying { Key, Keying }
import ./playlist { Kind, Page, PageNumber, Playlist, Turn }

pub type Paging {
  pub readonly alerts: Playlist,
  pub readonly routine: Playlist,
  pub readonly last_page: PageNumber,  // the highest number given, even before a restart
}
  claim @alerts.latest_added <= @last_page and @routine.latest_added <= @last_page
  claim @alerts.coverage.overlaps == @routine.coverage.overlaps and @alerts.now == @routine.now
  // No routine turn on the air clashes with an alert's.
  claim every alert in @alerts.on_air {
    every turn in @routine.on_air { not @alerts.clash(alert.transmitter, turn.transmitter) }
  }
  // A later alert is never in the way of an earlier one.
  claim every turn in @alerts.on_air { not @alerts.is_outranked(turn.page, turn.transmitter) }
  claim every method { @alerts.coverage.overlaps == old @alerts.coverage.overlaps }

// Whether no turn on the air clashes with any of these keys.
pub spec fn Paging.is_clear_of(self, keys: [Key]) -> Bool {
  every key in keys {
    not @alerts.is_in_way_of(key.transmitter) and not @routine.is_in_way_of(key.transmitter)
  }
}

// Whether each of the alerts' turns is on the air, or waits for its own or an earlier alert's.
pub spec fn Paging.alerts_are_prompt(self) -> Bool {
  every alert in @alerts.unfinished {
    every name in alert.unplayed {
      @alerts.is_outranked(alert.page, name) or any turn in @alerts.on_air {
        turn.page == alert.page and @alerts.clash(name, turn.transmitter)
      }
    }
  }
}

// Whether, since `before`, just those routine turns have left the air that clash with this newly
// keyed transmitter, if there is one. They still have to be played, and the alerts are untouched.
pub spec fn Paging.has_given_way(self, before: Paging, keyed: Name?) -> Bool {
  identical(@alerts, before.alerts)
    and @routine.unfinished == before.routine.unfinished
    and every turn in before.routine.on_air {
      @routine.on_air.has(turn)
        == (keyed is not some(name) or not @routine.clash(turn.transmitter, name))
    }
}

pub fn Paging.new(coverage: Frozen<Coverage>, last_page: PageNumber) -> Paging {
  Paging { alerts: Playlist(coverage), routine: Playlist(coverage), last_page }
}

pub fn Paging.add(
  edit self,
  kind: Kind,
  console: Name,
  frames: Period,
  transmitters: List<Name>,
) -> PageNumber {
  number = @last_page + 1
  page = Page { number, kind, console, frames }
  match kind {
    :alert => @alerts.add(page, transmitters)
    :routine => @routine.add(page, transmitters)
  }

  @last_page = number
  number
}

pub fn Paging.unfinished_pages(self) -> List<Page> {
  (@alerts.unfinished + @routine.unfinished).map(progress => progress.page)
}

// Returns the turns that this takes off the air.
pub fn Paging.cancel(edit self, number: PageNumber) -> List<Turn> {
  @alerts.cancel(number) + @routine.cancel(number)
}

// Whether a key on this transmitter would clash with an alert that's on the air.
pub fn Paging.is_under_alert(self, transmitter: Name) -> Bool {
  claim result == @alerts.is_in_way_of(transmitter)

  @alerts.coverage.clashes(transmitter, @alerts.playing())
}

// Cuts off the routine turns that clash with a newly keyed transmitter, and returns them.
pub fn Paging.give_way(edit self, keyed: Name) -> List<Turn> { @routine.cut_off(Set.of([keyed])) }

// What the pages took off the air as a frame began.
pub data Changeover { done: List<Turn>, preempted_turns: List<Turn>, preempted_keys: List<Key> }

// Moves to the next frame, in which the keys whose time is up have already ended.
pub fn Paging.tick(edit self, edit keying: Keying) -> Changeover {
  proved require @is_clear_of(keying.on_air)
  claim @alerts.now == old @alerts.now + 1
  claim @is_clear_of(keying.on_air) and @alerts_are_prompt()
  claim @alerts.keeps_or_has_played(old @alerts.unfinished)
    and @routine.keeps_or_has_played(old @routine.unfinished)

  // Only the keys that clash with an alert are cut off, and none is locked out or given more time.
  claim every key: Key {
    is_cut = @alerts.is_in_way_of(key.transmitter)
    result.preempted_keys.has(key) == ((old keying.on_air).has(key) and is_cut)
      and keying.on_air.has(key) == ((old keying.on_air).has(key) and not is_cut)
  }

  claim keying.timed_out == old keying.timed_out and keying.history == old keying.history

  done = @alerts.tick() + @routine.tick()
  preempted_turns = @start_alerts()
  preempted_keys = cut_off_keys(edit keying, @alerts)
  @start_routine(keying.on_air)
  Changeover { done, preempted_turns, preempted_keys }
}

// Returns the routine turns that this cuts off.
fn Paging.start_alerts(edit self) -> List<Turn> {
  claim @alerts_are_prompt()

  @alerts.start_turns(Set())
  @routine.cut_off(@alerts.playing())
}

fn Paging.start_routine(edit self, keys: [Key]) {
  proved require @is_clear_of(keys)
  claim @is_clear_of(keys) and identical(@alerts, old @alerts)

  var reserved = @alerts.wanted()
  reserved.extend(keys.map(key => key.transmitter))
  @routine.start_turns(reserved)
}

fn cut_off_keys(edit keying: Keying, alerts: Playlist) -> List<Key> {
  claim every key: Key {
    is_cut = alerts.is_in_way_of(key.transmitter)
    result.has(key) == ((old keying.on_air).has(key) and is_cut)
      and keying.on_air.has(key) == ((old keying.on_air).has(key) and not is_cut)
  }

  alerting = alerts.playing()
  cut = keying.on_air.filter(key => alerts.coverage.clashes(key.transmitter, alerting))
  for at, key in cut {
    invariant every other: Key {
      keying.on_air.has(other) == ((old keying.on_air).has(other) and not cut[..at].has(other))
    }

    _ = keying.interrupt(key)
  }

  cut
}
