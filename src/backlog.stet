// The calls that have ended and are waiting to be saved.
import shared_state { Queue, Visitor }
import ./calls { Call, Ending, TurnEnding }
import ./keying { Key }
import ./playlist { Turn }
import ./signal { Frame }

// The radios have to go on working through a long disk failure, so memory can't fill with calls.
const max_waiting_calls = 10_000

pub type Backlog {
  waiting: Queue<Call> = Queue(),  // in the order that they ended
  pub readonly lost: Size = 0,     // These ended while it was full.
  // The stretches of keys that were released or moved in this frame.
  pub readonly stretches_this_frame: List<Call> = [],
  // For the claims, every received call that it has been given.
  pub readonly received: ProofOnly<List<Call>> = proof_only([]),
}

pub fn Backlog.new() -> Backlog { Backlog {} }

pub fn Backlog.visit_tables(edit self, edit visitor: Visitor) { @waiting.visit(edit visitor) }

// ## Adding calls

// The proofs about the log stop here, since a Queue has no claims about what it holds.
pub fn Backlog.add(edit self, take call: Call) {
  if call.traffic is :received(_) { @received = proof_only(@received + [call]) }
  if @waiting.size() < max_waiting_calls { @waiting.push_back(call) } else { @lost += 1 }
}

pub fn Backlog.add_turns(edit self, turns: [Turn], now: Frame, ending: TurnEnding) {
  for turn in turns { @add(calls.played(turn, now, ending)) }
}

// Adds the stretch that a client has just ended, unless this frame has had the very same one. A
// chattering key could otherwise crowd out real calls before the next save.
pub fn Backlog.add_stretch(edit self, key: Key, now: Frame, ending: Ending) {
  call = calls.sent(key, now, ending)
  if @stretches_this_frame.has(call) { return }
  @stretches_this_frame.push(call)
  @add(call)
}

pub fn Backlog.begin_frame(edit self) { @stretches_this_frame.clear() }

// ## Saving them

pub fn Backlog.size(self) -> Size { @waiting.size() }

pub fn Backlog.to_list(self) -> List<Call> {
  var list = List<Call>()
  @waiting.each(call => list.push(call))
  list
}

pub fn Backlog.forget_oldest(edit self, count: Size) {
  for _ in 0..count { @waiting.pop_front() }
}
