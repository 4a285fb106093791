// These go through the controller, since a mistake in when it tells the steering would do the same
// harm as one in the steering.
import ./controller { Controller }
import ./county { Tuning }
import ./fixtures { sample_county }

type SampleSite = Int where 0 <= it < 4
type Frames = Int where 0 <= it <= 12

const transmitter_of: List<Text> = ["north", "north", "central", "south"]

// Each tick votes on the frame that has just ended, and a flat signal soon sticks.
fn quick_controller() -> Controller {
  tuning = Tuning { align_frames: 0, hold_frames: 2, stuck_frames: 12 }
  Controller(County { ..sample_county(), tuning })
}

// Votes on one frame, in which each of these sites hears that quality.
fn vote_on(edit controller: Controller, heard: [(SampleSite, Int)]) {
  for (site, quality) in heard {
    expect controller.report(site, controller.now, [quality]) == 0
  }

  controller.tick()
}

// A handheld's quality, which wanders too much to be taken for a dead carrier.
fn voice(controller: Controller) -> Int { 60 + 10 * (controller.now % 2) }

type Step =
  | call(SampleSite, Frames)
  | call_over_carrier(caller: SampleSite, carrier: SampleSite, Frames)
  | carrier(SampleSite, Frames)
  | quiet(Frames)
  | disable(SampleSite)
  | enable(SampleSite)
  | force(SampleSite)
  | auto

// Runs the controller, and keeps a plain model beside it: the site of every frame that still
// counts.
type Trial { controller: Controller, carriers: List<SampleSite> = [] }

fn Trial.run(edit self, step: Step) {
  sites = sample_county().sites
  match step {
    :call(site, frames) => for _ in 0..frames { @hear([(site, voice(@controller))]) }
    :call_over_carrier(caller, carrier, frames) => for _ in 0..frames {
      @hear([(carrier, 40), (caller, voice(@controller))])
    }
    :carrier(site, frames) => for _ in 0..frames { @hear([(site, 40)]) }
    :quiet(frames) => for _ in 0..frames { @hear([]) }
    :disable(site) => @controller.set_disabled(sites[site].name, true)
    :enable(site) => @controller.set_disabled(sites[site].name, false)
    :force(site) => @controller.force(sites[site].name) catch :disabled {}
    :auto => @controller.end_force()
  }

  @forget_sidelined()
}

fn Trial.hear(edit self, heard: [(SampleSite, Int)]) {
  vote_on(edit @controller, heard)
  if @controller.voter.selection is some(selected) { @carriers.push(selected.site) }
  @forget_sidelined()
}

fn Trial.forget_sidelined(edit self) {
  voter = @controller.voter
  @carriers.retain(site => voter.receivers[site].health(voter.tuning) is :ok)
}

fn Trial.modeled_transmitter(self) -> Text {
  voter = @controller.voter
  if voter.selection is some(selected) and voter.forced == selected.site {
    return transmitter_of[selected.site]
  }

  var tally = Map<Text, Int>(), leader: Text = "central", most = 0
  for site in @carriers.last_items(10) {
    name = transmitter_of[site]
    tally.increment(name)
    count = tally.get(name) else 0
    if count >= most { (leader, most) = (name, count) }
  }

  leader
}

test "steering agrees with the model" (steps: List<Step>) {
  var trial = Trial { controller: quick_controller() }
  for step in steps + steps {  // so that a site has time to carry more than ten frames
    trial.run(step)
    expect trial.controller.steered_transmitter() == trial.modeled_transmitter()
  }
}

// A frame of tail or noise, after some silence.
data Blip { silence: Frames, site: SampleSite }

test "whatever came before, four frames elsewhere don't take the reply from a second's call" (
  earlier: List<Step>,
  caller: SampleSite,
  blips: [Blip; 4],
) {
  var trial = Trial { controller: quick_controller() }
  for step in earlier + [:auto, :enable(caller), :call(caller, 10)] { trial.run(step) }
  for blip in blips {
    trial.run(:quiet(blip.silence))
    trial.run(:call(blip.site, 1))
    expect trial.controller.steered_transmitter() == transmitter_of[caller]
  }
}

test "whatever came before, a sidelined site's noise leaves the reply with the caller" (
  earlier: List<Step>,
  caller: SampleSite,
  noisy: SampleSite,
  frames: Frames,
) {
  if noisy == caller { return }
  var trial = Trial { controller: quick_controller() }
  for step in earlier + [:auto, :enable(caller), :call(caller, 10), :call(noisy, frames)] {
    trial.run(step)
  }

  trial.run(each(Step.disable(noisy), :carrier(noisy, 12)))
  expect trial.controller.steered_transmitter() == transmitter_of[caller]

  // Its frames stay forgotten when it's healthy again.
  trial.run(:enable(noisy))
  for step in [each(Step.quiet(12), :force(noisy)), :auto] { trial.run(step) }
  expect trial.controller.steered_transmitter() == transmitter_of[caller]
}
