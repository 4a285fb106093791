// Makes the log's entries, which are all called calls: one for each stretch of a key, one for each
// turn of a page, and from the vote, frame by frame, those that say which sites carried a caller.
import ./county { Name, Period }
import ./keying { Key }
import ./playlist { Page, Turn }
import ./signal { Frame }
import ./voter { Reason }

// A call that changes site more often goes on as a new one, so that no entry grows without limit.
const max_legs = 64

// The part of a call that one site carried. Its frames leave out those in which nothing was heard.
pub data Leg { site: Name, reason: Reason, frames: Size }

pub type Ending = unkeyed | timed_out | disconnected | preempted | moved
pub type TurnEnding = done | preempted | cancelled

pub type Traffic =
  | received(legs: List<Leg>)
  | sent(console: Name, transmitter: Name, ending: Ending)
  | played(page: Page, transmitter: Name, ending: TurnEnding)

pub data Call { first: Frame, frames: Size, traffic: Traffic }

pub fn sent(key: Key, now: Frame, ending: Ending) -> Call {
  Call {
    first: key.since,
    frames: now - key.since,
    traffic: :sent(key.console, key.transmitter, ending),
  }
}

pub fn played(turn: Turn, now: Frame, ending: TurnEnding) -> Call {
  Call {
    first: turn.since,
    frames: now - turn.since,
    traffic: :played(turn.page, turn.transmitter, ending),
  }
}

// The call that's being received, if there are any legs.
pub type Reception {
  pub readonly gap_frames: Period,
  first: Frame = 0,
  last: Frame = 0,
  legs: List<Leg> = [],
  // For the claims, the site that carried each frame so far, and every call that has ended.
  pub readonly history: ProofOnly<List<Name?>> = proof_only([]),
  pub readonly ended: ProofOnly<List<Call>> = proof_only([]),
}
  // Each call names the sites that carried it,
  claim every call in @ended { tells_truth(call, @history) }
  // and every frame that was carried is in one call, or in the one that's being received.
  claim @ended.flat_map(call => carriers(call.legs())) + carriers(@legs) == heard(@history)
  // That one runs from `first` to `last`, and hasn't yet been quiet for the gap.
  claim if not @legs.is_empty() {
    @first <= @last < @history.size <= @last + @gap_frames
      and @history[@first] is not none
      and @history[@last] is not none
      and carriers(@legs) == heard(@history[@first..])
      and heard(@history[@last + 1..]).is_empty()
  }
  claim @legs.size <= 64 and every leg in @legs { leg.frames > 0 }

// The site of each of the legs' frames.
spec fn carriers(legs: [Leg]) -> [Name?] {
  legs.flat_map(leg => range_list(0, leg.frames).map(_ => some(leg.site)))
}

spec fn heard(frames: [Name?]) -> [Name?] { frames.filter(site => site is not none) }

spec fn Call.legs(self) -> [Leg] {
  if @traffic is :received(legs) { legs } else { [] }
}

// Whether the call starts and ends on a carried frame, and its legs give the site of each such
// frame.
spec fn tells_truth(call: Call, history: [Name?]) -> Bool {
  end = call.first + call.frames
  call.first < end <= history.size
    and history[call.first] is not none
    and history[end - 1] is not none
    and carriers(call.legs()) == heard(history[call.first..end])
    and every leg in call.legs() { leg.frames > 0 }
}

spec fn with_call(calls: [Call], ended: Call?) -> [Call] {
  if ended is some(call) { calls + [call] } else { calls }
}

pub fn Reception.new(gap_frames: Period) -> Reception { Reception { gap_frames } }

// Notes that a site carried this frame. Returns the call so far, if that has no room for it.
pub fn Reception.carried(edit self, frame: Frame, site: Name, reason: Reason) -> Call? {
  proved require frame == @history.size
  claim @history == old @history + [some(site)] and @ended == with_call(old @ended, result)
  claim if result is some(call) { call.legs().size == 64 }

  is_new_leg = @legs.last()?.site != site
  full = if is_new_leg and @legs.size == max_legs { @finish() } else { none }
  if @legs.is_empty() { @first = frame }
  spec so_far = carriers(@legs)
  prove so_far == heard(@history[@first..])
  if is_new_leg { @legs.push(Leg { site, reason, frames: 0 }) }
  @legs[@legs.size - 1].frames += 1
  @last = frame
  prove carriers(@legs) == so_far + [some(site)]
  prove (@history + [some(site)])[@first..] == @history[@first..] + [some(site)]
  @history = proof_only(@history + [some(site)])
  full
}

// Notes that no site carried this frame. Returns the call, if it has been quiet long enough to end.
pub fn Reception.quiet(edit self, frame: Frame) -> Call? {
  proved require frame == @history.size
  claim @history == old @history + [none] and @ended == with_call(old @ended, result)

  // A shorter fade doesn't split a call.
  claim if result is some(call) { @history.size == call.first + call.frames + @gap_frames }

  ended = if frame - @last >= @gap_frames { @finish() } else { none }
  @history = proof_only(@history + [none])
  ended
}

pub fn Reception.finish(edit self) -> Call? {
  claim @history == old @history and @ended == with_call(old @ended, result) and @legs.is_empty()

  if @legs.is_empty() { return none }
  legs = replace(edit @legs, [])
  call = Call { first: @first, frames: @last - @first + 1, traffic: :received(legs) }
  @ended = proof_only(@ended + [call])
  call
}
