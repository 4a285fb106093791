// Turns the vote, frame by frame, into calls that say which sites carried them.
import ./county { Name, Period }
import ./keying { Key }
import ./signal { Frame }
import ./voter { Reason }

// A call that changes site more often goes on as a new one, so that no entry grows without limit.
const max_legs = 64

// One site's turn at carrying a call. Its frames leave out those in which nothing was heard.
pub data Leg { site: Name, reason: Reason, frames: Size }

pub type Ending = unkeyed | timed_out | disconnected

pub type Traffic =
  | received(legs: List<Leg>)
  | sent(console: Name, transmitter: Name, ending: Ending)

pub data Call { first: Frame, frames: Size, traffic: Traffic }

pub fn sent(key: Key, now: Frame, ending: Ending) -> Call {
  Call {
    first: key.since,
    frames: now - key.since,
    traffic: :sent(key.console, key.transmitter, ending),
  }
}

// The call that's being received, if there are any legs.
pub type Reception { gap_frames: Period, first: Frame = 0, last: Frame = 0, legs: List<Leg> = [] }

pub fn Reception.new(gap_frames: Period) -> Reception { Reception { gap_frames } }

// Notes that a site carried this frame. Returns the call so far, if that has no room for it.
pub fn Reception.carried(edit self, frame: Frame, site: Name, reason: Reason) -> Call? {
  is_new_leg = @legs.last()?.site != site
  full = if is_new_leg and @legs.size == max_legs { @finish() } else { none }
  if @legs.is_empty() { @first = frame }
  if is_new_leg { @legs.push(Leg { site, reason, frames: 0 }) }
  @legs[@legs.size - 1].frames += 1
  @last = frame
  full
}

// Notes that no site carried this frame. Returns the call, if it has been quiet long enough to end.
pub fn Reception.quiet(edit self, frame: Frame) -> Call? {
  if frame - @last >= @gap_frames { @finish() } else { none }
}

pub fn Reception.finish(edit self) -> Call? {
  if @legs.is_empty() { return none }
  Call { first: @first, frames: @last - @first + 1, traffic: :received(replace(edit @legs, [])) }
}
