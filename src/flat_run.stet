// Tells a dead carrier from a voice. A handheld's signal wanders and ends, and a stuck one's
// doesn't.
import ./county { Tuning }
import ./signal { Quality }

// A carrier that flickers or loses a few reports is still there. This long a gap means that it's
// gone.
const gone_frames = 10

// A receiver's latest stretch of usable signal whose quality has stayed within the flat band.
pub type FlatRun {
  pub readonly frames: Size = 0,
  pub readonly low: Quality = 0,
  pub readonly high: Quality = 0,
  gap: Size = 0,  // The frames since the signal was last usable.
}

pub fn FlatRun.new() -> FlatRun { FlatRun {} }

pub fn FlatRun.is_stuck(self, tuning: Tuning) -> Bool { @frames >= tuning.stuck_frames }

// The run after one more frame.
pub fn FlatRun.after(self, reading: Quality?, tuning: Tuning) -> FlatRun {
  // A frame counts toward being stuck at most once, and every frame of a flat signal does.
  claim result.frames <= @frames + 1
  claim if reading is some(quality)
      and quality >= tuning.usable_quality
      and max(@high, quality) - min(@low, quality) <= tuning.flat_band {
    result.frames == @frames + 1
  }

  // A signal that moves is never sidelined, so a mayday over a dead carrier is back in the vote.
  claim if reading is some(quality)
      and quality >= tuning.usable_quality
      and (quality > @low + tuning.flat_band or quality < @high - tuning.flat_band) {
    not result.is_stuck(tuning)
  }

  quality = tuning.usable(reading) else {
    return if @gap >= gone_frames - 1 { FlatRun {} } else { FlatRun { ..self, gap: @gap + 1 } }
  }

  (low, high) = (min(@low, quality), max(@high, quality))
  if @frames > 0 and high - low <= tuning.flat_band {
    FlatRun { frames: @frames + 1, low, high }
  } else {
    FlatRun { frames: 1, low: quality, high: quality }
  }
}
