// Says how much of its time a console has used, from all that has happened. Only claims use this.
import ./county { Name }
import ./keying { Key }

// An alert or a lost connection isn't an event, since all that it does is take a key off the air.
pub type Event = pressed(Name) | unkeyed(Name) | frame(on_air: List<Key>)

// The frames since the console last pressed a key or was on the air.
pub spec fn frames_off_air(history: [Event], console: Name) -> Int {
  latest = history.last() else return 0
  before = frames_off_air(history[..history.size - 1], console)
  match latest {
    :pressed(name) => if name == console { 0 } else { before }
    :unkeyed(_) => before
    :frame(on_air) => if on_air.any(key => key.console == console) { 0 } else { before + 1 }
  }
}

// The frames that it has been on the air since it last unkeyed, or was off it for 50 in a row.
pub spec fn frames_used(history: [Event], console: Name) -> Int {
  latest = history.last() else return 0
  before = frames_used(history[..history.size - 1], console)
  match latest {
    :pressed(_) => before
    :unkeyed(name) => if name == console { 0 } else { before }
    :frame(on_air) => if on_air.any(key => key.console == console) {
      before + 1
    } else if frames_off_air(history, console) >= 50 {
      0
    } else {
      before
    }
  }
}
