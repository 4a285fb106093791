// The transmitters' interlock and time-out timer. Only this module can put a key on the air.
import ./airtime { Event, frames_off_air, frames_used }
import ./county { Name, Period }
import ./coverage { Coverage, interfere }
import ./rejection { Rejection }
import ./signal { Frame }

// A console whose key was interrupted gets the full time again after a break of this long.
const long_break_frames = 50

pub type KeyId = Size

// One press of a console's push-to-talk key, which is cut off when frame `until` begins. It has
// been on its transmitter from frame `since`, and keeps its id and its `until` if it's moved.
pub data Key { id: KeyId, console: Name, transmitter: Name, since: Frame, until: Frame }

// The time that a console's key had left when it was interrupted.
data Break { console: Name, since: Frame, frames_left: Period }

pub type Keying {
  pub readonly coverage: Frozen<Coverage>,
  pub readonly timeout: Period,
  pub readonly now: Frame = 0,
  pub readonly on_air: List<Key> = [],
  pub readonly timed_out: List<Key> = [],  // These haven't been released yet.
  breaks: List<Break> = [],  // These are still short, and their consoles haven't keyed or unkeyed.
  next_id: KeyId = 0,
  pub readonly history: ProofOnly<List<Event>> = proof_only([]),  // for the claims
}
  // No two keys are on one transmitter, or on two whose coverage overlaps.
  claim every i, first in @on_air {
    every j, second in @on_air {
      i == j or not interfere(@coverage.overlaps, first.transmitter, second.transmitter)
    }
  }
  // No key is on the air once its time is up.
  claim every key in @on_air { key.since <= @now < key.until <= key.since + @timeout }
  // Short breaks never win a console more time on the air,
  claim every console: Name { 0 <= frames_used(@history, console) <= @timeout }
  // and never cost it any, since a key has just the time that its console hasn't used.
  claim every key in @on_air {
    key.until - @now == @timeout - frames_used(@history, key.console)
      and frames_off_air(@history, key.console) == 0
  }
  // That time is kept through a short break,
  claim every gap in @breaks {
    gap.frames_left == @timeout - frames_used(@history, gap.console)
      and @now - gap.since == frames_off_air(@history, gap.console)
      and @now - gap.since < 50
      and every key in @on_air { key.console != gap.console }
  }
  // and any other console that may key has used none.
  claim every console: Name {
    frames_used(@history, console) == 0
      or @on_air.any(key => key.console == console)
      or @timed_out.any(key => key.console == console)
      or @breaks.any(gap => gap.console == console)
  }
  // A console whose key timed out has none on the air.
  claim every stuck in @timed_out {
    every key in @on_air { key.console != stuck.console }
  }
  // No console has two keys on the air.
  claim every first in @on_air {
    every second in @on_air { first.console != second.console or first == second }
  }
  // Only a tick moves the timer's clock, and nothing changes the settings.
  claim every method except [tick] { @now == old @now }
  claim every method {
    @timeout == old @timeout and @coverage.overlaps == old @coverage.overlaps
  }

pub fn Keying.new(coverage: Frozen<Coverage>, timeout: Period) -> Keying {
  Keying { coverage, timeout }
}

pub fn Keying.press(edit self, console: Name, transmitter: Name, is_under_alert: Bool) -> Key {
  // A console can key exactly when it has let go of its last key and nothing would interfere. So
  // pressing again doesn't restart the timer or bring back a key that timed out.
  spec has_let_go = every key in old @on_air + old @timed_out { key.console != console }
  spec is_clear = every key in old @on_air {
    not interfere(old @coverage.overlaps, key.transmitter, transmitter)
  }

  claim succeeds == (has_let_go and is_clear and not is_under_alert)
  claim if succeeds {
    @on_air == old @on_air + [result]
      and result.console == console
      and result.transmitter == transmitter
      and result.since == @now
  } else {
    @on_air == old @on_air
  }

  claim @timed_out == old @timed_out
  claim @history == if succeeds { old @history + [:pressed(console)] } else { old @history }

  if @on_air.any(key => key.console == console) { fail Rejection.keyed }
  if @timed_out.any(key => key.console == console) { fail Rejection.timed_out }
  if is_under_alert or @is_blocked(console, transmitter) { fail Rejection.busy }

  frames = @breaks.first_where(gap => gap.console == console)?.frames_left else @timeout
  @breaks.retain(gap => gap.console != console)
  key = Key { id: @next_id, console, transmitter, since: @now, until: @now + frames }
  @next_id += 1
  @on_air.push(key)
  @history = proof_only(@history + [:pressed(console)])
  key
}

// Returns the key as it was, or none if it's on that transmitter already.
pub fn Keying.move(edit self, console: Name, transmitter: Name, is_under_alert: Bool) -> Key? {
  // A key can move exactly when no other console's key and no alert would interfere.
  spec held = (old @on_air).first_where(key => key.console == console)
  spec is_clear = every key in old @on_air {
    key.console == console or not interfere(old @coverage.overlaps, key.transmitter, transmitter)
  }

  claim succeeds
    == (held is some(key) and (key.transmitter == transmitter or (is_clear and not is_under_alert)))

  // It keeps its place and its deadline, and no other key changes.
  claim if succeeds and held is some(before) and before.transmitter != transmitter {
    result == before and @on_air.size == (old @on_air).size and every at, key in old @on_air {
      @on_air[at] == if key == before { Key { ..before, transmitter, since: @now } } else { key }
    }
  } else {
    @on_air == old @on_air and (fails or result is none)
  }

  claim @timed_out == old @timed_out and @history == old @history

  at = @on_air.find_where(key => key.console == console) else fail Rejection.not_keyed
  before = @on_air[at]
  if before.transmitter == transmitter { return none }
  if is_under_alert or @is_blocked(console, transmitter) { fail Rejection.busy }
  @on_air[at] = Key { ..before, transmitter, since: @now }
  before
}

// A console's own key never blocks it, since a move leaves the old transmitter in the same step.
fn Keying.is_blocked(self, console: Name, transmitter: Name) -> Bool {
  @coverage.clashes_where(transmitter, other => {
    @on_air.any(key => key.transmitter == other and key.console != console)
  })
}

// Lets go of the console's key, and returns it if it was on the air. Its next has the full time.
pub fn Keying.release(edit self, console: Name) -> Key? {
  claim @on_air == (old @on_air).filter(key => key.console != console)
  claim @timed_out == (old @timed_out).filter(key => key.console != console)
  claim result == (old @on_air).first_where(key => key.console == console)
  claim @history == old @history + [:unkeyed(console)]

  released: Key? = @on_air.first_where(key => key.console == console)
  @on_air.retain(key => key.console != console)
  @timed_out.retain(key => key.console != console)
  @breaks.retain(gap => gap.console != console)
  @history = proof_only(@history + [:unkeyed(console)])
  released
}

// Takes a key off the air for an alert or a lost connection, and keeps the time that it had left.
// Returns false if it wasn't on the air.
pub fn Keying.interrupt(edit self, key: Key) -> Bool {
  claim result == (old @on_air).has(key) and @history == old @history
  claim @on_air == (old @on_air).filter(other => other != key) and @timed_out == old @timed_out

  was_on_air = @on_air.has(key)
  @on_air.retain(other => other != key)
  if was_on_air {
    @breaks.push(Break { console: key.console, since: @now, frames_left: key.until - @now })
  }

  was_on_air
}

// Moves to the next frame, and returns the keys that this cuts off.
pub fn Keying.tick(edit self) -> List<Key> {
  claim @now == old @now + 1 and @timed_out == old @timed_out + result
  claim @history == old @history + [:frame(old @on_air)]

  // No dispatcher is cut off early, and no key that's cut off is forgotten.
  claim every key in old @on_air {
    if @now < key.until { @on_air.has(key) } else { result.has(key) }
  }

  // Nor is any key given a fresh start.
  claim every key in @on_air { (old @on_air).has(key) }

  // No console is locked out unless its time was up.
  claim every key in result { (old @on_air).has(key) and @now == key.until }

  @history = proof_only(@history + [:frame(@on_air)])
  now = @now + 1
  expired = @on_air.filter(key => key.until <= now)
  @on_air.retain(key => key.until > now)
  @timed_out.extend(expired)
  @breaks.retain(gap => now - gap.since < long_break_frames)
  @now = now
  expired
}
