import ./county { Tuning }
import ./fixtures { lake, ridge, sample_county }

fn Controller.run_for(edit self, frames: Size) {
  for _ in 0..frames { @tick() }
}

test "a frame takes reports until three more have ended, and is voted on then" {
  var controller = Controller(sample_county())
  expect controller.report(ridge, 0, [50]) == 0
  controller.run_for(3)
  expect controller.voter.selection is none
  expect controller.report(lake, 0, [51]) == 0

  controller.run_for(1)
  expect controller.voter.selection?.site == lake
  expect controller.report(ridge, 0, [99, 99]) == 1
  controller.run_for(1)
  expect controller.voter.selection?.site == ridge
}

test "a script can reach a minute ahead, and no further" {
  var controller = Controller(sample_county())
  controller.run_for(10)
  expect controller.report(ridge, 609, [50]) == 0
  expect controller.report(ridge, 609, [50, 50]) fails Rejection.early
}

test "the reply is steered to where most of the last second was heard, however long ago" {
  var controller = Controller(sample_county())
  expect controller.steered_transmitter() == "central"
  (frames, steered) = each((8, "north"), (11, "south"))  // The lake takes over after six frames.
  _ = controller.report(ridge, 0, List.filled_by(frames, frame => if frame < 2 { 80 } else { 30 }))
  _ = controller.report(lake, 0, List.filled(frames, 60))
  controller.run_for(5)
  expect controller.steered_transmitter() == "north"
  controller.run_for(1_000)
  expect controller.steered_transmitter() == steered
}

test "once a noisy site is sidelined, the reply goes back to the real caller" {
  var controller = Controller(sample_county())
  _ = controller.report(ridge, 0, [80; 20])
  _ = controller.report(lake, 0, [30; 600])
  controller.run_for(50)
  expect controller.steered_transmitter() == "south"
  if each(true, false) { controller.set_disabled("lake", true) } else { controller.run_for(300) }
  expect controller.steered_transmitter() == "north"
}

test "a call is logged in the frames in which it was heard, with each site that carried it" {
  var controller = Controller(sample_county())
  _ = controller.report(ridge, 7, [50; 20])
  _ = controller.report(lake, 10, [60; 10])
  controller.run_for(50)
  legs: List<calls.Leg> = [
    calls.Leg { site: "ridge", reason: :best, frames: 7 },
    calls.Leg { site: "lake", reason: :better, frames: 6 },
    calls.Leg { site: "ridge", reason: :fallback, frames: 7 },
  ]
  expect controller.backlog.to_list() == [Call { first: 7, frames: 20, traffic: :received(legs) }]
}

test "each key is logged once, with how it ended" {
  var controller = Controller(sample_county())
  key = controller.key("ann", "north")
  ending = each(calls.Ending.all)
  frames = if ending is :timed_out { 600 } else { 599 }
  controller.run_for(frames - 1)
  if ending is :preempted { _ = controller.page(:alert, "bo", 5, []) }
  controller.tick()
  if ending is :disconnected { controller.abandon(key.id) }
  if ending is :moved { _ = controller.move("ann", "south") }
  controller.unkey("ann")
  controller.abandon(key.id)
  var expected: List<Call> = [Call { first: 0, frames, traffic: :sent("ann", "north", ending) }]
  if ending is :moved {
    expected.push(Call { first: frames, frames: 0, traffic: :sent("ann", "south", :unkeyed) })
  }

  expect controller.backlog.to_list() == expected
}

test "keys that time out together are both logged" {
  var controller = Controller(sample_county())
  _ = controller.key("ann", "north")
  _ = controller.key("bo", "south")
  controller.run_for(600)
  expect controller.backlog.to_list() == [
    Call { first: 0, frames: 600, traffic: :sent("ann", "north", :timed_out) },
    Call { first: 0, frames: 600, traffic: :sent("bo", "south", :timed_out) },
  ]
}

test "a tap just after a transmission isn't taken for the same one" {
  var controller = Controller(sample_county())
  for frames in [5, 0] {
    _ = controller.key("ann", none)
    controller.run_for(frames)
    controller.unkey("ann")
  }

  expect controller.backlog.to_list().map(call => (call.first, call.frames)) == [(0, 5), (5, 0)]
}

test "calls that can't be kept are counted" {
  var controller = Controller(sample_county())
  for _ in 0..10_002 {
    _ = controller.key("ann", none)
    controller.unkey("ann")
    controller.tick()
  }

  expect controller.backlog.size() == 10_000 and controller.backlog.lost == 2
}

test "saved controls for a site that has left the county are dropped" {
  var controller = Controller(sample_county())
  controller.restore(Controls { disabled: ["pond", "lake"], forced: "tower" })
  expect controller.controls() == Controls { disabled: ["lake"] }
}

test "a new controller takes up all of the saved controls" (is_disabled: [Bool; 4]) {
  county = sample_county()
  var before = Controller(county), after = Controller(county)
  before.force(each("ridge", "lake"))
  for id, site in county.sites { before.set_disabled(site.name, is_disabled[id]) }
  after.restore(before.controls())
  expect after.voter.receivers.map(receiver => receiver.is_disabled) == is_disabled
  expect after.voter.forced == before.voter.forced
}

test "a key that chatters within a frame is logged once, and crowds out nothing" {
  var controller = Controller(sample_county())
  for _ in 0..10_002 {
    for console in ["ann", "bo"] {
      _ = controller.key(console, none)
      controller.unkey(console)
    }
  }

  expect controller.backlog.size() == 2 and controller.backlog.lost == 0
}

test "a key that's moved to and fro within a frame crowds out nothing" {
  var controller = Controller(sample_county())
  _ = controller.key("ann", "north")
  controller.run_for(2)
  for _ in 0..5_001 {
    for transmitter in ["south", "north"] { _ = controller.move("ann", transmitter) }
  }

  expect controller.backlog.to_list() == [
    Call { first: 0, frames: 2, traffic: :sent("ann", "north", :moved) },
    Call { first: 2, frames: 0, traffic: :sent("ann", "south", :moved) },
    Call { first: 2, frames: 0, traffic: :sent("ann", "north", :moved) },
  ]
}

test "an alert of fifty frames gives a key its full time again, and a shorter one doesn't" {
  var controller = Controller(sample_county())
  (frames, time_left) = each((49, 590), (50, 600))
  _ = controller.key("bo", "north")
  controller.run_for(9)
  _ = controller.page(:alert, "ann", frames, ["north"])
  controller.run_for(1 + frames)
  expect controller.key("bo", "north").until == controller.now + time_left
}

// ## A plain model of a console's time on the air, which counts frames and has no deadlines

const short_timeout = 6

type Airtime {
  console: Name,
  transmitter: Name,
  pressed: Key? = none,
  is_keyed: Bool = false,
  used: Size = 0,
  break_frames: Size = 0,
}

fn Airtime.tick(edit self) {
  if @is_keyed {
    @used += 1
    @is_keyed = @used < short_timeout
  } else if @used < short_timeout {
    @break_frames += 1
    if @break_frames >= 50 { @used = 0 }
  }
}

type Action = key | unkey | disconnect | disconnect_and_key

fn Airtime.act(edit self, edit controller: Controller, action: Action) {
  match action {
    :key if @is_keyed => expect controller.key(@console, @transmitter) fails Rejection.keyed
    :key if @used == short_timeout => {
      expect controller.key(@console, @transmitter) fails Rejection.timed_out
    }
    :key => {
      @pressed = controller.key(@console, @transmitter)
      (@is_keyed, @break_frames) = (true, 0)
    }
    :unkey => {
      controller.unkey(@console)
      (@is_keyed, @used) = (false, 0)
    }
    :disconnect => {
      if @pressed is some(key) { controller.abandon(key.id) }
      @is_keyed = false
    }
    :disconnect_and_key => for part in [Action.disconnect, :key] { @act(edit controller, part) }
  }
}

table Pause | frames: Size {
  no_time   | 0
  blink     | 1
  moment    | 2
  long      | 49  // With another pause, this falls on either side of a break that restores the time.
}

data Step { is_ann: Bool, action: Action, pause: Pause }

test "however its link breaks, a key is on the air for just its time" (steps: List<Step>) {
  tuning = Tuning { key_timeout_frames: short_timeout }
  var controller = Controller(County { ..sample_county(), tuning })
  var models = [
    Airtime { console: "ann", transmitter: "north" },
    Airtime { console: "bo", transmitter: "south" },
  ]

  for step in steps {
    models[if step.is_ann { 0 } else { 1 }].act(edit controller, step.action)
    for _ in 0..step.pause.frames {
      controller.tick()
      for edit model in models {
        model.tick()
        expect controller.keying.on_air.any(key => key.console == model.console) == model.is_keyed
      }
    }
  }
}

// ## The log of moved replies, against what was on the air

type Tower = central | north | south
type Deed = key(Tower) | move(Tower) | unkey | disconnect | alert(Tower)
type Frames = Int where 0 <= it <= 3

data Scene { is_ann: Bool, deed: Deed, frames: Frames }

fn Controller.carry_out(edit self, console: Name, deed: Deed) {
  match deed {
    :key(tower) => _ = @key(console, tower.name)
    :move(tower) => _ = @move(console, tower.name)
    :unkey => @unkey(console)
    :disconnect => {
      for key in @keying.on_air.filter(key => key.console == console) { @abandon(key.id) }
    }
    :alert(tower) => _ = @page(:alert, console, 1, [tower.name])
  }
}

test "the log counts each frame that was sent once, under its transmitter" (scenes: [Scene; 24]) {
  tuning = Tuning { key_timeout_frames: short_timeout }
  var controller = Controller(County { ..sample_county(), tuning })
  var sent = List<(Int, Name, Name)>(), logged = List<(Int, Name, Name)>()
  for scene in scenes {
    controller.carry_out(if scene.is_ann { "ann" } else { "bo" }, scene.deed) catch _ {}
    for _ in 0..scene.frames {
      for key in controller.keying.on_air {
        sent.push((controller.now, key.transmitter, key.console))
      }

      controller.tick()
    }
  }

  for console in ["ann", "bo"] { controller.unkey(console) }
  for call in controller.backlog.to_list() {
    :sent(console, transmitter, _) = call.traffic else continue
    for offset in 0..call.frames { logged.push((call.first + offset, transmitter, console)) }
  }

  expect logged.sorted() == sent.sorted()
}
