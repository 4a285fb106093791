// All of the live equipment, as one plain value. Nothing here waits or reads a clock.
import shared_state { Visitor }
import ./aligner { Aligner }
import ./backlog { Backlog }
import ./calls { Call, Reception }
import ./county { County, Name, SiteId }
import ./coverage { Coverage }
import ./keying { Key, KeyId, Keying }
import ./paging { Paging }
import ./playlist { Kind, Page, PageNumber }
import ./rejection { Rejection }
import ./signal { Frame, Quality, max_script_frames }
import ./steering { Steering }
import ./voter { Voter }

// Why a key was taken off the air while it was still held.
pub type Cutoff = timed_out | preempted
pub data Notice { key: Key, cause: Cutoff }

pub type Controller {
  pub readonly county: Frozen<County>,
  pub readonly now: Frame = 0,
  pub readonly voter: Voter,
  pub readonly keying: Keying,
  pub readonly paging: Paging,
  // Keys that were cut off, even if they've been released, until their connections have been told.
  pub readonly untold: List<Notice> = [],
  pub readonly late_frames: List<Size>,  // How many of each site's reports have missed their vote.
  pub readonly backlog: Backlog = Backlog(),
  aligner: Aligner,
  reception: Reception,
  steering: Steering = Steering(),
}
  // ## The county and the clock
  // The parts' own claims are about the county's settings, and the timer never misses a frame.
  claim @keying.coverage.overlaps == @county.overlaps
    and @keying.timeout == @county.tuning.key_timeout_frames
    and @keying.now == @now
    and @voter.tuning == @county.tuning
    and @reception.gap_frames == @county.tuning.call_gap_frames
  claim @paging.alerts.coverage.overlaps == @county.overlaps and @paging.alerts.now == @now
  claim @voter.receivers.size == @county.sites.size and @aligner.site_count == @county.sites.size
  // Only a tick moves the clock, and nothing changes the county.
  claim every method except [tick] { @now == old @now }
  claim every method { @county == old @county }

  // ## The vote
  // Each frame is voted on once, just when `align_frames` more have ended.
  claim @aligner.next_frame == max(@now - @county.tuning.align_frames, 0)
    and @voter.history.size == @aligner.next_frame
    and @reception.history.size == @aligner.next_frame
  // Until then, only a report changes what's reported for it.
  claim every pub method except [report] {
    every site: SiteId {
      every frame: Frame {
        frame < @aligner.next_frame
          or @aligner.reported(site, frame) == old @aligner.reported(site, frame)
      }
    }
  }
  // Reports and keys leave the vote alone, and controls leave what was heard alone.
  claim every pub method except [tick, restore, set_disabled, force, end_force] {
    identical(@voter, old @voter)
  }
  claim every pub method except [tick] {
    @voter.history == old @voter.history and @reception.history == old @reception.history
  }

  // ## The controls
  // The margin lets off a forced site, so nothing but a dispatcher's choice may force one.
  claim every pub method except [force, restore] {
    @voter.forced is none or @voter.forced == old @voter.forced
  }
  // Nor may anything else disable or enable one.
  claim every pub method except [set_disabled, restore] {
    every site, receiver in old @voter.receivers {
      @voter.receivers[site].is_disabled == receiver.is_disabled
    }
  }
  // A dead carrier gets more time only from a dispatcher who forces it again.
  claim every pub method except [tick, force, restore] {
    every site, receiver in old @voter.receivers {
      @voter.receivers[site].flat_run == receiver.flat_run
    }
  }

  // ## Steering
  // No frame that steers a reply is from a site that's disabled or stuck.
  claim every site in @steering.history { @voter.is_healthy(site) }
  // Only a vote gives the steering a frame, and a healthy site never loses one.
  claim every pub method except [tick] {
    @steering.history == (old @steering.history).filter(site => @voter.is_healthy(site))
  }

  // ## Keys
  // Reports and controls leave the keys alone.
  claim every pub method except [tick, key, move, unkey, abandon] { @keying == old @keying }
  // Only a press puts a key on the air or starts its timer,
  claim every pub method except [key] {
    every key in @keying.on_air {
      any before in old @keying.on_air {
        before.id == key.id and before.console == key.console and before.until == key.until
      }
    }
  }
  // and a key never moves by itself.
  claim every pub method except [key, move] {
    every key in @keying.on_air { (old @keying.on_air).has(key) }
  }
  // A key that timed out stays that way until its console lets go, even if it reconnects.
  claim every pub method except [unkey] {
    every key in old @keying.timed_out { @keying.timed_out.has(key) }
  }
  // Only the connection that pressed it is ever done with the news of that.
  claim every pub method except [abandon] {
    every notice in old @untold { @untold.has(notice) }
  }

  // ## Pages
  // No key clashes with a page. The parts say the same of two keys, and of two pages.
  claim @paging.is_clear_of(@keying.on_air)
  // A page plays on, whatever else its console does.
  claim every pub method except [tick, key, move, page, cancel, cancel_all] {
    identical(@paging, old @paging)
  }
  // Only a new page changes which number comes next.
  claim every pub method except [page] { @paging.last_page == old @paging.last_page }

  // ## The log
  // The received calls that are logged are those that end, once each and in order. That's so at
  // the start, and between any two commands.
  claim every pub method {
    if old @backlog.received == old @reception.ended { @backlog.received == @reception.ended }
  }

pub fn Controller.new(county: County, last_page: PageNumber = 0) -> Controller {
  claim result.county.value == county
    and result.paging.last_page == last_page
    and result.now == 0
    and result.steering.history.is_empty()
    and result.backlog.received == result.reception.ended
  claim every site: SiteId {
    every frame: Frame { result.aligner.reported(site, frame) is none }
  }

  site_count = county.sites.size
  coverage = Frozen.of(Coverage(county.overlaps))
  Controller {
    county: Frozen.of(county),
    voter: Voter(site_count, county.tuning),
    keying: Keying(coverage, county.tuning.key_timeout_frames),
    paging: Paging(coverage, last_page),
    late_frames: List.filled(site_count, 0),
    aligner: Aligner(site_count),
    reception: Reception(county.tuning.call_gap_frames),
  }
}

pub fn Controller.visit_tables(edit self, edit visitor: Visitor) {
  @aligner.visit_tables(edit visitor)
  @backlog.visit_tables(edit visitor)
}

// Moves to the start of the next frame, and votes on the one whose reports are now due.
pub fn Controller.tick(edit self) {
  claim @now == old @now + 1 and @voter.forced == old @voter.forced

  // The vote compares what each site reported for one and the same frame, which also counts toward
  // that site's being stuck.
  claim if @now > @county.tuning.align_frames {
    @voter.history.last() is some(readings)
      and @voter.history == old @voter.history + [readings]
      and readings.size == @county.sites.size
      and every site, reading in readings {
        reading == old @aligner.reported(site, @aligner.next_frame)
          and @voter.receivers[site].quality == reading
          and @voter.receivers[site].flat_run
            == (old @voter).receivers[site].flat_run.after(reading, @county.tuning)
      }
  } else {
    identical(@voter, old @voter)
  }

  // It counts one frame for the site that it selects, and forgets those of any that it sidelines.
  claim @steering.history
    == (old @steering.history).filter(site => @voter.is_healthy(site))
      + if @now > @county.tuning.align_frames and @voter.selection is some(selected) {
        [selected.site]
      } else {
        []
      }

  // The same site is the one that the calls are told of.
  claim @reception.history
    == old @reception.history
      + if @now > @county.tuning.align_frames {
        [@voter.selection.map(selected => @county.sites[selected.site].name)]
      } else {
        []
      }

  // A key stays on the air until its time is up, when it's locked out, or until an alert needs it.
  claim every key in old @keying.on_air {
    if @now >= key.until {
      @keying.timed_out.has(key) and @untold.has(Notice { key, cause: :timed_out })
    } else if @paging.alerts.is_in_way_of(key.transmitter) {
      @untold.has(Notice { key, cause: :preempted })
    } else {
      @keying.on_air.has(key)
    }
  }

  // Only its own turns and earlier alerts delay an alert.
  claim @paging.alerts_are_prompt()

  // No page finishes while part of the county hasn't heard it.
  claim @paging.alerts.keeps_or_has_played(old @paging.alerts.unfinished)
    and @paging.routine.keeps_or_has_played(old @paging.routine.unfinished)

  @now += 1
  @backlog.begin_frame()
  timed_out = @keying.tick()
  changeover = @paging.tick(edit @keying)
  @untold.extend(timed_out.map(key => Notice { key, cause: :timed_out }))
  @untold.extend(changeover.preempted_keys.map(key => Notice { key, cause: :preempted }))
  prove every key in changeover.preempted_keys { @untold.has(Notice { key, cause: :preempted }) }
  ended = if @aligner.next_frame + @county.tuning.align_frames < @now {
    vote(edit @aligner, edit @voter, edit @steering, edit @reception, @county)
  } else {
    none
  }

  for key in timed_out { @backlog.add(calls.sent(key, @now, :timed_out)) }
  for key in changeover.preempted_keys { @backlog.add(calls.sent(key, @now, :preempted)) }
  @backlog.add_turns(changeover.done, @now, :done)
  @backlog.add_turns(changeover.preempted_turns, @now, :preempted)
  if ended is some(call) { @backlog.add(call) }
}

// Votes on the aligner's next frame, and returns the call that this ends. It takes the parts, since
// the controller's claims don't hold partway through a tick.
fn vote(
  edit aligner: Aligner,
  edit voter: Voter,
  edit steering: Steering,
  edit reception: Reception,
  county: County,
) -> Call? {
  proved require reception.history.size == aligner.next_frame

  frame = aligner.next_frame
  voter.vote(aligner.close_frame())
  steering.forget_sidelined(voter)

  selected = voter.selection else return reception.quiet(frame)
  steering.count_frame(selected.site)
  reception.carried(frame, county.sites[selected.site].name, selected.reason)
}

// Takes a site's qualities for the frames from `first` on, and returns how many came too late.
pub fn Controller.report(edit self, site: SiteId, first: Frame, qualities: [Quality]) -> Size {
  // A report is refused only if it reaches more than a minute ahead.
  claim fails == (first + qualities.size > @now + 600)

  // Each quality that's in time counts for its own site and frame, and the rest are late.
  claim if succeeds {
    result == (@aligner.next_frame - first).clamp(0, qualities.size)
  }

  claim every other: SiteId {
    every frame: Frame {
      if succeeds
          and other == site
          and max(first, @aligner.next_frame) <= frame < first + qualities.size {
        @aligner.reported(other, frame) == qualities[frame - first]
      } else {
        @aligner.reported(other, frame) == old @aligner.reported(other, frame)
      }
    }
  }

  if first + qualities.size > @now + max_script_frames { fail Rejection.early }

  var late = 0
  for offset, quality in qualities {
    if not @aligner.add(site, first + offset, quality) { late += 1 }
  }

  @late_frames[site] += late
  late
}

// ## The dispatchers' controls

// These outlast a restart, and go by name since the county's list of sites may change.
pub data Controls { disabled: List<Name> = [], forced: Name? = none }

pub fn Controller.controls(self) -> Controls {
  var controls = Controls {}
  for id, site in @county.sites {
    if @voter.receivers[id].is_disabled { controls.disabled.push(site.name) }
    if @voter.forced == id { controls.forced = site.name }
  }

  controls
}

pub fn Controller.restore(edit self, controls: Controls) {
  for name in controls.disabled {
    if @county.find_site(name) is some(site) { @voter.set_disabled(site, true) }
  }

  if controls.forced is some(name) { @voter.force(@county.find_site(name)) }
  @steering.forget_sidelined(@voter)
}

pub fn Controller.set_disabled(edit self, name: Str, is_disabled: Bool) {
  claim succeeds == @county.sites.any(site => site.name == name)
  claim every site, receiver in old @voter.receivers {
    @voter.receivers[site].is_disabled
      == if @county.find_site(name) == site { is_disabled } else { receiver.is_disabled }
  }

  @voter.set_disabled(@site_named(name), is_disabled)
  @steering.forget_sidelined(@voter)
}

pub fn Controller.force(edit self, name: Str) {
  claim if @county.find_site(name) is some(site) and not @voter.receivers[site].is_disabled {
    succeeds and @voter.forced == site
  } else {
    fails and identical(@voter, old @voter)
  }

  // A dispatcher who's told OK hears the site at once, if it has a usable signal.
  claim if succeeds and @county.find_site(name) is some(site) {
    heard = (old @voter).receivers[site].quality else 0
    @voter.is_healthy(site)
      and (heard < @county.tuning.usable_quality or @voter.selection?.site == site)
  }

  // That site alone starts its count toward being stuck again.
  claim every site, receiver in old @voter.receivers {
    if succeeds and @county.find_site(name) == site {
      @voter.receivers[site].flat_run.signal.is_empty()
    } else {
      @voter.receivers[site].flat_run == receiver.flat_run
    }
  }

  site = @site_named(name)
  if @voter.receivers[site].is_disabled { fail Rejection.disabled }
  @voter.force(site)
}

pub fn Controller.end_force(edit self) { @voter.force(none) }

fn Controller.site_named(self, name: Str) -> SiteId {
  @county.find_site(name) else fail Rejection.no_such_site
}

// ## Transmitting

pub fn Controller.steered_transmitter(self) -> Name {
  claim @steering.steers_to(@county, @voter, result)

  @steering.transmitter(@county, @voter)
}

// Whether a KEY or a MOVE names one of the county's transmitters, or none.
spec fn Controller.can_choose(self, named: Str?) -> Bool {
  named is not some(name) or @county.transmitters.any(known => known == name)
}

// Whether it's for this transmitter: the one that it names, or else the one that's steered to.
spec fn Controller.chooses(self, named: Str?, transmitter: Name) -> Bool {
  if named is some(name) {
    transmitter == name and @county.transmitters.has(transmitter)
  } else {
    @steering.steers_to(@county, @voter, transmitter)
  }
}

// Keys the transmitter that's named, or else the one that replies are steered to.
pub fn Controller.key(edit self, console: Name, named: Str?) -> Key {
  claim if succeeds {
    @keying.on_air == old @keying.on_air + [result]
      and result.console == console
      and result.since == @now
      and @chooses(named, result.transmitter)
  } else {
    @keying.on_air == old @keying.on_air
  }

  // Only the interlock can refuse. It's told only of alerts, so routine turns give way.
  claim if @can_choose(named) { succeeds or Keying.press failed _ }
  claim before Keying.press(_, _, pressed, is_under_alert) {
    is_under_alert == (old @paging).alerts.is_in_way_of(pressed)
  }

  claim @paging.has_given_way(old @paging, if succeeds { result.transmitter } else { none })

  transmitter = @named_or_steered(named)
  key = @keying.press(console, transmitter, @paging.is_under_alert(transmitter))
  @backlog.add_turns(@paging.give_way(transmitter), @now, :preempted)
  key
}

// Moves the console's key to the transmitter that `key` would choose, and returns that.
pub fn Controller.move(edit self, console: Name, named: Str?) -> Name {
  spec held = (old @keying.on_air).first_where(key => key.console == console)

  // A move never drops a reply. The key is on the transmitter that's returned, or where it was.
  claim @keying.on_air.size == (old @keying.on_air).size and every at, key in old @keying.on_air {
    if succeeds and key.console == console and key.transmitter != result {
      @keying.on_air[at] == Key { ..key, transmitter: result, since: @now }
    } else {
      @keying.on_air[at] == key
    }
  }

  claim if succeeds { held is not none and @chooses(named, result) }

  // It's refused, and is given way to, as a press is.
  claim if @can_choose(named) { succeeds or Keying.move failed _ }
  claim before Keying.move(_, _, wanted, is_under_alert) {
    is_under_alert == (old @paging).alerts.is_in_way_of(wanted)
  }

  claim @paging.has_given_way(old @paging, if succeeds { result } else { none })

  // The frames on the old transmitter are logged up to the one with which the new stretch begins.
  claim if succeeds and held is some(key) and key.transmitter != result {
    @backlog.stretches_this_frame.has(Call {
      first: key.since,
      frames: @now - key.since,
      traffic: :sent(console, key.transmitter, :moved),
    })
  } else {
    identical(self, old self)
  }

  transmitter = @named_or_steered(named)
  if @keying.move(console, transmitter, @paging.is_under_alert(transmitter)) is some(before) {
    @backlog.add_stretch(before, @now, :moved)
    @backlog.add_turns(@paging.give_way(transmitter), @now, :preempted)
  }

  transmitter
}

fn Controller.named_or_steered(self, named: Str?) -> Name {
  if named is some(name) { @transmitter_named(name) } else { @steered_transmitter() }
}

fn Controller.transmitter_named(self, name: Str) -> Name {
  @county.transmitters.first_where(known => known == name) else fail Rejection.no_such_transmitter
}

pub fn Controller.unkey(edit self, console: Name) {
  // A console lets go of its own key, and of no other.
  claim @keying.on_air == (old @keying.on_air).filter(key => key.console != console)
  claim @keying.timed_out == (old @keying.timed_out).filter(key => key.console != console)

  if @keying.release(console) is some(key) { @backlog.add_stretch(key, @now, :unkeyed) }
}

// The connection that pressed this key has ended, or is done with it. One that timed out still has
// to be released, or a stuck console could get back on the air by reconnecting.
pub fn Controller.abandon(edit self, id: KeyId) {
  @untold.retain(notice => notice.key.id != id)
  key: Key = @keying.on_air.first_where(other => other.id == id) else return
  if @keying.interrupt(key) { @backlog.add_stretch(key, @now, :disconnected) }
}

// ## Pages

// Asks for a page on the transmitters that are named, or on all of them if none is.
pub fn Controller.page(
  edit self,
  kind: Kind,
  console: Name,
  frames: Int,
  named: [Text],
) -> PageNumber {
  // A page that's accepted joins its own kind, with just the transmitters that it asked for.
  claim if succeeds {
    list = if kind is :alert { @paging.alerts } else { @paging.routine }
    list.unfinished.last() is some(added)
      and added.page.number == result
      and added.page.frames == frames
      and every name: Name {
        added.transmitters.has(name)
          == (@county.transmitters.has(name) and (named.is_empty() or named.has(name)))
      }
  }

  // Its number is the next one, and a refused page uses none up.
  claim if succeeds {
    result == old @paging.last_page + 1 and @paging.last_page == result
  } else {
    @paging.last_page == old @paging.last_page
  }

  // It displaces no other.
  claim @paging.alerts.unfinished.starts_with(old @paging.alerts.unfinished)
    and @paging.routine.unfinished.starts_with(old @paging.routine.unfinished)

  if not 1 <= frames <= @county.tuning.key_timeout_frames { fail Rejection.bad }
  if Set.of(named).size < named.size { fail Rejection.bad }
  chosen = Set.of(named.map(name => @transmitter_named(name)))
  transmitters = @county.transmitters.filter(known => named.is_empty() or chosen.has(known))
  @paging.add(kind, console, frames, transmitters)
}

pub fn Controller.cancel(edit self, number: PageNumber) {
  // It ends that page, and no other.
  claim @paging.alerts.unfinished + @paging.routine.unfinished
    == (old @paging.alerts.unfinished + old @paging.routine.unfinished).filter(
      progress => progress.page.number != number
    )

  if not @paging.unfinished_pages().any(page => page.number == number) {
    fail Rejection.no_such_page
  }

  @backlog.add_turns(@paging.cancel(number), @now, :cancelled)
}

// A shutdown does this, so that the turns that it cuts short are logged. Returns the pages that it
// ends.
pub fn Controller.cancel_all(edit self) -> List<Page> {
  pages = @paging.unfinished_pages()
  for page in pages {
    @backlog.add_turns(@paging.cancel(page.number), @now, :cancelled)
  }

  pages
}

// ## The log

// Logs the call that's being received, as far as it has got.
pub fn Controller.end_reception(edit self) {
  if @reception.finish() is some(call) { @backlog.add(call) }
}

pub fn Controller.forget_saved_calls(edit self, count: Size) { @backlog.forget_oldest(count) }
