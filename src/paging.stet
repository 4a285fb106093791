// Fits the pages around the consoles' keys.
import ./county { Name, Overlap, Period }
import ./coverage { Coverage }
import ./keying { Key, Keying }
import ./playlist { Page, PageNumber, Playlist, Turn }

pub type Paging { pub readonly routine: Playlist }

pub fn Paging.new(overlaps: List<Overlap>) -> Paging {
  Paging { routine: Playlist(Frozen.of(Coverage(overlaps))) }
}

pub fn Paging.add(
  edit self,
  console: Name,
  frames: Period,
  transmitters: List<Name>,
) -> PageNumber {
  page = Page { number: @routine.last_number + 1, console, frames }
  @routine.add(page, transmitters)
  page.number
}

// Cuts off the routine turns that clash with a key that has just been pressed, and returns them.
pub fn Paging.give_way(edit self, key: Key) -> List<Turn> {
  @routine.cut_off(Set.of([key.transmitter]))
}

// What the pages took off the air as a frame began.
pub data Changeover { done: List<Turn> }

// Moves to the next frame, in which the keys whose time is up have already ended.
pub fn Paging.tick(edit self, keying: Keying) -> Changeover {
  done = @routine.tick()
  @routine.start_turns(Set.of(keying.on_air.map(key => key.transmitter)))
  Changeover { done }
}
