// Who gives way to whom: keys to alerts, and routine pages to both.
import ./county { Name, Overlap, Period }
import ./coverage { Coverage }
import ./keying { Key, Keying }
import ./playlist { Kind, Page, PageNumber, Playlist, Turn }

pub type Paging { pub readonly alerts: Playlist, pub readonly routine: Playlist }

pub fn Paging.new(overlaps: List<Overlap>) -> Paging {
  coverage = Frozen.of(Coverage(overlaps))
  Paging { alerts: Playlist(coverage), routine: Playlist(coverage) }
}

pub fn Paging.add(
  edit self,
  kind: Kind,
  console: Name,
  frames: Period,
  transmitters: List<Name>,
) -> PageNumber {
  number = max(@alerts.last_number, @routine.last_number) + 1
  page = Page { number, kind, console, frames }
  match kind {
    :alert => @alerts.add(page, transmitters)
    :routine => @routine.add(page, transmitters)
  }

  number
}

pub fn Paging.unfinished_numbers(self) -> List<PageNumber> {
  (@alerts.unfinished + @routine.unfinished).map(progress => progress.page.number)
}

// Returns the turns that this takes off the air.
pub fn Paging.cancel(edit self, number: PageNumber) -> List<Turn> {
  @alerts.cancel(number) + @routine.cancel(number)
}

// Whether a key on this transmitter would clash with an alert that's on the air.
pub fn Paging.is_under_alert(self, transmitter: Name) -> Bool {
  @alerts.coverage.clashes(transmitter, @alerts.playing())
}

// Cuts off the routine turns that clash with a key that has just been pressed, and returns them.
pub fn Paging.give_way(edit self, key: Key) -> List<Turn> {
  @routine.cut_off(Set.of([key.transmitter]))
}

// What the pages took off the air as a frame began.
pub data Changeover { done: List<Turn>, preempted_turns: List<Turn>, preempted_keys: List<Key> }

// Moves to the next frame, in which the keys whose time is up have already ended.
pub fn Paging.tick(edit self, edit keying: Keying) -> Changeover {
  done = @alerts.tick() + @routine.tick()
  @alerts.start_turns(Set())

  alerting = @alerts.playing()
  preempted_turns = @routine.cut_off(alerting)
  preempted_keys = keying.on_air.filter(key => @alerts.coverage.clashes(key.transmitter, alerting))
  for key in preempted_keys { _ = keying.interrupt(key) }

  var reserved = @alerts.wanted()
  reserved.extend(keying.on_air.map(key => key.transmitter))
  @routine.start_turns(reserved)
  Changeover { done, preempted_turns, preempted_keys }
}
