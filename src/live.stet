// Shares the controller among the connections, and keeps it in step with the clock.
import shared_state { SharedState }
import tasks
import ./controller { Controller, Notice }
import ./keying { KeyId }
import ./signal { Frame, frame_length }

// Wakes the connections that are waiting for `notice_for`.
pub const key_cut_off = tasks.Notify.new()

pub locked port Live = SharedState<State>

// Frames are counted on the steady clock, so setting the date doesn't move any deadline.
pub type State { started: MonotonicTime, controller: Controller }

fn State.visit_tables(edit self, edit visitor: shared_state.Visitor) {
  @controller.visit_tables(edit visitor)
}

fn State.next_tick(self) -> MonotonicTime { @started + frame_length * (@controller.now + 1) }

pub fn new(take controller: Controller) -> SharedState<State> {
  shared_state.new(State { started: Clock.monotonic(), controller }, State.visit_tables)
}

// Every read and change catches up first, so none depends on `keep_time` having run.
pub fn read<R: Owned>(look: pure fn(Controller) -> R uses nothing) -> R {
  catch_up()
  shared_state.read(Live, state => look(state.controller))
}

// If `apply` fails or panics, its edits are discarded.
pub fn change<R: Owned, E>(apply: pure fn(edit Controller) -> R fails E uses nothing) -> R fails E {
  catch_up()
  shared_state.change(Live, (state, _) => apply(edit state.controller))
}

pub fn notice_for(id: KeyId) -> Notice? {
  shared_state.read(Live, state => {
    state.controller.untold.first_where(notice => notice.key.id == id)
  })
}

// The date and time at which frame 0 began, going by the date as it's set now.
pub fn start_time() -> Moment {
  started = shared_state.read(Live, state => state.started)
  Clock.now() - (Clock.monotonic() - started)
}

// Ticks at the start of each frame, until it's canceled.
pub fn keep_time() {
  while tasks.sleep(until_next_tick()) is :woke { catch_up() }
}

fn until_next_tick() -> Duration {
  shared_state.read(Live, state => state.next_tick()) - Clock.monotonic()
}

fn catch_up() {
  while until_next_tick() <= 0s {
    shared_state.change(Live, (state, tx) => {
      // A tick puts no key on the air, and leaves a notice for just those that it takes off. So
      // there's news for a connection exactly when there are fewer keys.
      keyed_before = state.controller.keying.on_air.size
      state.controller.tick()
      if state.controller.keying.on_air.size < keyed_before { tx.wake_all(key_cut_off) }
    })
  }
}
