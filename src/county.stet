// The county's radio system, as the operator's file describes it.
import json { Json }
import ./signal { Quality }

// A name is one word of a reply, so it can't hold a space or the punctuation that replies use.
pub type Name = Text
  where is_name(it), "must be a letter and then up to 31 letters, digits or hyphens"

fn is_name(text: Str) -> Bool {
  1 <= text.size <= 32
    and text[0].is_letter()
    and text.bytes.all(byte => byte.is_letter() or byte.is_digit() or byte == '-')
}

// A hilltop receiver, and the transmitter that reaches the radios that it hears.
pub data Site { name: Name, transmitter: Name }

// A site's position in the county's list.
pub type SiteId = Size

// Two transmitters whose coverage overlaps, in either order.
pub type Overlap = (Name, Name)

// A threshold of 0 would make silence usable, and a margin of 0 would let equal sites swap a call.
pub type Points = Int where 1 <= it <= 100

// A length of time in frames, of up to a day.
pub type Period = Int where 1 <= it <= 864_000

// Every signal is flat for one frame.
pub type StuckPeriod = Period where it >= 2

// A report may arrive this many frames after the end of the frame that it's about.
pub type Delay = Int where 0 <= it <= 600

pub data Tuning {
  align_frames: Delay = 3,
  usable_quality: Points = 20,  // A signal of at least this quality is usable.
  margin: Points = 10,  // A rival has to be better by at least this much,
  hold_frames: Period = 5,  // for this many frames in a row.
  flat_band: Quality = 4,  // A receiver is stuck if its usable signal varies by no more than this,
  stuck_frames: StuckPeriod = 300,  // for this many frames.
  call_gap_frames: Period = 10,  // A call ends once nothing has been selected for this long.
  key_timeout_frames: Period = 600,
}

pub fn Tuning.usable(self, reading: Quality?) -> Quality? {
  quality = try reading
  if quality >= @usable_quality { quality } else { none }
}

pub data County is Json {
  transmitters: List<Name>,
  overlaps: List<Overlap>,  // This has no default, since leaving it out would allow any keying.
  sites: List<Site>,
  tuning: Tuning = Tuning {},
}

pub fn County.find_site(self, name: Str) -> SiteId? {
  claim if result is some(id) {
    id < @sites.size and @sites[id].name == name
  } else {
    every site in @sites { site.name != name }
  }

  @sites.find_where(site => site.name == name)
}

pub type Mistake =
  | no_sites
  | repeated_site(Name)
  | repeated_transmitter(Name)
  | unknown_transmitter(Name)
  | overlaps_itself(Name)

pub Mistake is Shown {
  fn text(self) -> LogLine {
    match self {
      :no_sites => "the county has no sites"
      :repeated_site(name) => "the site {name} is listed twice"
      :repeated_transmitter(name) => "the transmitter {name} is listed twice"
      :unknown_transmitter(name) => "{name} isn't one of the county's transmitters"
      :overlaps_itself(name) => "an overlap names {name} twice"
    }
  }
}

// A misspelled overlap would protect nothing, so every name has to match.
pub fn County.validate(self) {
  if @sites.is_empty() { fail Mistake.no_sites }
  for site in @sites {
    if @sites.count(other => other.name == site.name) > 1 { fail Mistake.repeated_site(site.name) }
    @check_transmitter(site.transmitter)
  }

  for name in @transmitters {
    if @transmitters.count(other => other == name) > 1 { fail Mistake.repeated_transmitter(name) }
  }

  for (first, second) in @overlaps {
    @check_transmitter(first)
    @check_transmitter(second)
    if first == second { fail Mistake.overlaps_itself(first) }
  }
}

fn County.check_transmitter(self, name: Name) {
  if not @transmitters.has(name) { fail Mistake.unknown_transmitter(name) }
}
