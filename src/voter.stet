// Chooses one receiver in each frame.
import ./county { SiteId, Tuning }
import ./flat_run { FlatRun, stayed_flat }
import ./signal { Quality }

// What each site heard in one frame, or none if it didn't report in time.
pub type Readings = List<Quality?>

// Why a site was selected.
pub type Reason =
  | best      // Nothing was selected, and it had the best signal.
  | better    // It stayed better than the selected site by the margin.
  | fallback  // The selected site dropped out, and this was the best that remained.
  | forced    // A dispatcher chose it.

pub data Selection { site: SiteId, reason: Reason }

pub type Health = ok | stuck | disabled

pub data Receiver {
  quality: Quality? = none,
  is_disabled: Bool = false,
  flat_run: FlatRun = FlatRun(),
  lead: Size = 0,  // For how many frames in a row it has beaten the selected site by the margin.
}

pub type Voter {
  pub readonly tuning: Tuning,
  pub readonly receivers: Frozen<List<Receiver>>,  // Otherwise each report and key would copy them.
  pub readonly selection: Selection? = none,
  pub readonly forced: SiteId? = none,
  // For the claims, every frame so far, and those since the last change of site.
  pub readonly history: ProofOnly<List<Readings>> = proof_only([]),
  tenure: ProofOnly<List<Readings>> = proof_only([]),
}
  // Something is selected whenever a healthy receiver has a usable signal,
  claim if @selection is none {
    every receiver in @receivers { not can_carry(receiver, @tuning) }
  }
  // and it's such a receiver.
  claim if @selection is some(selected) {
    selected.site < @receivers.size and can_carry(@receivers[selected.site], @tuning)
  }
  // A forced site is selected whenever it can be.
  claim if @forced is some(site) {
    site < @receivers.size
      and (@selection?.site == site or not can_carry(@receivers[site], @tuning))
  }
  // A receiver is stuck exactly when its signal has stayed flat for the set time.
  claim every receiver in @receivers {
    receiver.flat_run.is_exact(@tuning)
      and receiver.flat_run.is_stuck(@tuning)
        == stayed_flat(receiver.flat_run.signal, @tuning.stuck_frames, @tuning)
  }
  // No receiver is credited with a lead that it hasn't had.
  claim every site, receiver in @receivers {
    if @selection is some(selected) {
      stayed_better(@history, site, selected.site, @tuning.margin, receiver.lead)
    } else {
      receiver.lead == 0
    }
  }
  // A site that can still carry the call loses it only to the forced site, or to a rival that has
  // stayed better.
  claim every method {
    if old @selection is some(was)
        and @receivers.get(was.site) is some(receiver)
        and can_carry(receiver, @tuning) {
      @selection is some(now)
        and (now.site == was.site
          or @forced == now.site
          or stayed_better(@history, now.site, was.site, @tuning.margin, @tuning.hold_frames))
    }
  }
  // No lead is forgotten while the selected site stays the same.
  claim if @selection is some(selected) {
    every site, receiver in @receivers {
      receiver.lead <= @tenure.size
        and not stayed_better(@tenure, site, selected.site, @tuning.margin, receiver.lead + 1)
    }
  }
  // So unless it's forced, a site never keeps the call from a healthy rival that has stayed better.
  claim if @selection is some(selected) and @forced != selected.site {
    every site, receiver in @receivers {
      not can_carry(receiver, @tuning)
        or not stayed_better(@tenure, site, selected.site, @tuning.margin, @tuning.hold_frames)
    }
  }
  // Unless a site is forced, a call starts on the clearest, and falls back to the clearest that
  // remains. The reason that's given for a change of site is the true one.
  claim every method {
    if @selection is some(now) and old @selection?.site != now.site {
      if @forced == now.site {
        now.reason is :forced
      } else if old @selection is some(was) {
        if can_carry(@receivers[was.site], @tuning) {
          now.reason is :better
        } else {
          now.reason is :fallback and is_clearest(now.site, @receivers, @tuning, 0)
        }
      } else {
        now.reason is :best and is_clearest(now.site, @receivers, @tuning, 0)
      }
    }
  }
  // A control changes nothing that was heard, so it can't make up a lead.
  claim every method {
    @tuning == old @tuning and @receivers.size == old @receivers.size
  }
  claim every method except [vote] {
    @history == old @history
      and every site, receiver in old @receivers { @receivers[site].quality == receiver.quality }
  }
  // Nor does it make the rivals start again, unless it changes the site.
  claim every method except [vote] {
    @tenure == if @selection?.site == old @selection?.site { old @tenure } else { [] }
  }
  // The only control that changes a count toward being stuck is a force.
  claim every method except [vote, force] {
    every site, receiver in old @receivers { @receivers[site].flat_run == receiver.flat_run }
  }

spec fn is_better(readings: Readings, rival: Int, selected: Int, margin: Int) -> Bool {
  0 <= rival < readings.size
    and 0 <= selected < readings.size
    and readings[rival] is some(high)
    and readings[selected] is some(low)
    and high >= low + margin
}

// Whether the rival was better by the margin in each of the latest `frames` frames.
spec fn stayed_better(
  history: [Readings],
  rival: Int,
  selected: Int,
  margin: Int,
  frames: Int,
) -> Bool {
  frames <= history.size and every frame in history.size - frames..history.size {
    is_better(history[frame], rival, selected, margin)
  }
}

spec fn can_carry(receiver: Receiver, tuning: Tuning) -> Bool {
  receiver.quality is some(quality)
    and quality >= tuning.usable_quality
    and receiver.flat_run.frames < tuning.stuck_frames
    and not receiver.is_disabled
}

pub spec fn Voter.is_healthy(self, site: SiteId) -> Bool {
  site < @receivers.size
    and not @receivers[site].is_disabled
    and @receivers[site].flat_run.frames < @tuning.stuck_frames
}

pub fn Voter.new(site_count: Size, tuning: Tuning) -> Voter {
  Voter { tuning, receivers: Frozen.of(List.filled(site_count, Receiver {})) }
}

// Votes on the next frame.
pub fn Voter.vote(edit self, readings: Readings) {
  require readings.size == @receivers.size
  claim @receivers.size == readings.size and @history == old @history + [readings]
  claim @tenure
    == if @selection?.site == old @selection?.site { old @tenure + [readings] } else { [] }
  claim every site, reading in readings { @receivers[site].quality == reading }

  // Every receiver is watched for a dead carrier, whether it's selected, forced or disabled.
  claim every site, receiver in old @receivers {
    @receivers[site].flat_run == receiver.flat_run.after(readings[site], @tuning)
  }

  // Only a dispatcher changes the controls.
  claim @forced == old @forced
  claim every site, receiver in old @receivers {
    @receivers[site].is_disabled == receiver.is_disabled
  }

  to_beat = if @selection is some(selected) { readings[selected.site] } else { none }
  @receivers = Frozen.of(List.filled_by(readings.size, site => {
    @receivers[site].after(readings[site], to_beat, @tuning)
  }))

  @tenure = proof_only(@tenure + [readings])
  @selection = settle(edit @receivers, edit @tenure, @selection, @forced, @tuning)
  @history = proof_only(@history + [readings])
}

// Takes effect at once, on the latest frame. Disabling the forced site also ends the force.
pub fn Voter.set_disabled(edit self, site: SiteId, is_disabled: Bool) {
  require site < @receivers.size
  claim @receivers.size == old @receivers.size and @receivers[site].is_disabled == is_disabled
  claim every other, receiver in old @receivers {
    other == site or @receivers[other].is_disabled == receiver.is_disabled
  }

  claim @forced == if is_disabled and old @forced == site { none } else { old @forced }

  var receivers = copy @receivers.value
  receivers[site].is_disabled = is_disabled
  @receivers = Frozen.of(receivers)
  if is_disabled and @forced == site { @forced = none }
  @selection = settle(edit @receivers, edit @tenure, @selection, @forced, @tuning)
}

// Takes effect at once too, even if the site was stuck, since a dispatcher can tell a voice from a
// dead carrier. Forcing none goes back to the vote.
pub fn Voter.force(edit self, site: SiteId?) {
  require site is not some(id) or id < @receivers.size
  claim @forced == site
  claim every id, receiver in old @receivers { @receivers[id].is_disabled == receiver.is_disabled }

  // Its count toward being stuck starts again from nothing, and no other site's does.
  claim every id, receiver in old @receivers {
    @receivers[id].flat_run == if site == id { FlatRun() } else { receiver.flat_run }
  }

  if site is some(id) {
    var receivers = copy @receivers.value
    receivers[id].flat_run = FlatRun()
    @receivers = Frozen.of(receivers)
  }

  @forced = site
  @selection = settle(edit @receivers, edit @tenure, @selection, @forced, @tuning)
}

// Returns the new selection. If that's another site, the leads over the old one are forgotten.
fn settle(
  edit receivers: Frozen<List<Receiver>>,
  edit tenure: ProofOnly<List<Readings>>,
  current: Selection?,
  forced: SiteId?,
  tuning: Tuning,
) -> Selection? {
  selection = choose(receivers, current, forced, tuning)
  if selection?.site != current?.site {
    receivers = Frozen.of(receivers.map(receiver => Receiver { ..receiver, lead: 0 }))
    tenure = proof_only([])
  }

  selection
}

fn choose(
  receivers: [Receiver],
  current: Selection?,
  forced: SiteId?,
  tuning: Tuning,
) -> Selection? {
  if forced is some(site) and receivers[site].bid(tuning) is not none {
    return Selection { site, reason: :forced }
  }

  best = try clearest(receivers, tuning, min_lead: 0)
  selected = current else return Selection { site: best, reason: :best }
  if receivers[selected.site].bid(tuning) is none {
    return Selection { site: best, reason: :fallback }
  }

  rival = clearest(receivers, tuning, min_lead: tuning.hold_frames) else return selected
  Selection { site: rival, reason: :better }
}

// The highest bidder of those with such a lead. A tie goes to the site that's listed first.
fn clearest(receivers: [Receiver], tuning: Tuning, min_lead: Size) -> SiteId? {
  claim if result is none {
    every receiver in receivers { not contends(receiver, tuning, min_lead) }
  }

  claim if result is some(site) { is_clearest(site, receivers, tuning, min_lead) }

  var best: SiteId? = none, best_bid = 0
  for site, receiver in receivers {
    invariant if best is some(leader) {
      leader < site
        and contends(receivers[leader], tuning, min_lead)
        and best_bid == heard(receivers[leader])
    } else {
      best_bid == 0
    }

    invariant every done in 0..site {
      if contends(receivers[done], tuning, min_lead) { heard(receivers[done]) <= best_bid }
    }

    if receiver.lead >= min_lead and receiver.bid(tuning) is some(bid) and bid > best_bid {
      best = site
      best_bid = bid
    }
  }

  best
}

spec fn heard(receiver: Receiver) -> Int { receiver.quality else 0 }

spec fn contends(receiver: Receiver, tuning: Tuning, min_lead: Int) -> Bool {
  can_carry(receiver, tuning) and receiver.lead >= min_lead
}

spec fn is_clearest(site: SiteId, receivers: [Receiver], tuning: Tuning, min_lead: Int) -> Bool {
  site < receivers.size
    and contends(receivers[site], tuning, min_lead)
    and every other in receivers {
      if contends(other, tuning, min_lead) { heard(other) <= heard(receivers[site]) }
    }
}

pub fn Receiver.health(self, tuning: Tuning) -> Health {
  if @is_disabled { :disabled } else if @flat_run.is_stuck(tuning) { :stuck } else { :ok }
}

// The quality with which it takes part in the vote, or none if it's out.
fn Receiver.bid(self, tuning: Tuning) -> Quality? {
  if @health(tuning) is :ok { tuning.usable(@quality) } else { none }
}

// The receiver after one more frame, in which the selected site heard `to_beat`.
fn Receiver.after(self, quality: Quality?, to_beat: Quality?, tuning: Tuning) -> Receiver {
  proved require @flat_run.is_exact(tuning)

  is_ahead = quality is some(own) and to_beat is some(other) and own - other >= tuning.margin
  Receiver {
    ..self,
    quality,
    flat_run: @flat_run.after(quality, tuning),
    lead: if is_ahead { @lead + 1 } else { 0 },
  }
}
