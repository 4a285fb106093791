// Tells a dead carrier from a voice. A handheld's signal wanders and ends, and a stuck one's
// doesn't.
import ./county { Tuning }
import ./signal { Quality }

// A carrier that flickers or loses a few reports is still there. This long a gap means that it's
// gone.
const gone_frames = 10

// A band runs from any quality, its floor, to `flat_band` above it.
const band_count = 101

// A receiver's latest stretch of usable signal whose quality has stayed within the flat band.
pub type FlatRun {
  pub readonly frames: Size = 0,
  // How long the signal has been in each band. When it leaves one, it may already have spent most
  // of `stuck_frames` in another.
  frames_by_floor: Frozen<[Size; band_count]> = Frozen.of([0; band_count]),
  gap: Size = 0,  // The frames since the signal was last usable.
  // The usable qualities since it was last gone, forced or back from being stuck, for the claims.
  pub readonly signal: ProofOnly<List<Quality>> = proof_only([]),
}

// Whether the latest `frames` qualities are all from `low` to `high`.
spec fn stayed_within(signal: [Quality], frames: Int, low: Int, high: Int) -> Bool {
  frames <= signal.size
    and every at in signal.size - frames..signal.size { low <= signal[at] <= high }
}

// Whether they vary by no more than the flat band.
pub spec fn stayed_flat(signal: [Quality], frames: Int, tuning: Tuning) -> Bool {
  any floor in 0..=100 {
    stayed_within(signal, frames, floor, floor + tuning.flat_band)
  }
}

// Whether each count is just what the signal shows.
pub spec fn FlatRun.is_exact(self, tuning: Tuning) -> Bool {
  @frames_by_floor.value.has(@frames) and every floor, frames in @frames_by_floor.value {
    frames <= @frames
      and stayed_within(@signal, frames, floor, floor + tuning.flat_band)
      and not stayed_within(@signal, frames + 1, floor, floor + tuning.flat_band)
  }
}

pub fn FlatRun.new() -> FlatRun { FlatRun {} }

pub fn FlatRun.is_stuck(self, tuning: Tuning) -> Bool { @frames >= tuning.stuck_frames }

// The run after one more frame.
pub fn FlatRun.after(self, reading: Quality?, tuning: Tuning) -> FlatRun {
  proved require @is_exact(tuning)
  claim result.is_exact(tuning)

  // A receiver is stuck exactly when its signal has stayed flat for the set time.
  claim result.is_stuck(tuning) == stayed_flat(result.signal, tuning.stuck_frames, tuning)

  // A usable frame is judged with those just before it, and by no older ones. So a carrier that's
  // still flat never comes back, and a mayday that moves the signal is back in the vote at once.
  claim if reading is some(quality) and quality >= tuning.usable_quality {
    result.is_stuck(tuning) == stayed_flat(@signal + [quality], tuning.stuck_frames, tuning)
  }

  // A frame counts toward being stuck at most once, and every frame of a flat signal does.
  claim result.frames <= @frames + 1
  claim if reading is some(quality)
      and quality >= tuning.usable_quality
      and stayed_flat(@signal + [quality], @frames + 1, tuning) {
    result.frames == @frames + 1
  }

  // Only coming back, or a whole second with nothing usable, starts the signal again.
  claim if reading is some(quality) and quality >= tuning.usable_quality {
    result.gap == 0
      and result.signal
        == if @is_stuck(tuning) and not result.is_stuck(tuning) {
          [quality]
        } else {
          @signal + [quality]
        }
  } else if @gap + 1 < 10 {
    result.gap == @gap + 1 and result.signal == @signal
  } else {
    result.signal.is_empty()
  }

  quality = tuning.usable(reading) else {
    return if @gap >= gone_frames - 1 { FlatRun {} } else { FlatRun { ..self, gap: @gap + 1 } }
  }

  run = @extended(quality, tuning)
  has_come_back = @is_stuck(tuning) and not run.is_stuck(tuning)
  if has_come_back { FlatRun().extended(quality, tuning) } else { run }
}

fn FlatRun.extended(self, quality: Quality, tuning: Tuning) -> FlatRun {
  proved require @is_exact(tuning)
  claim result.is_exact(tuning) and result.signal == @signal + [quality] and result.gap == 0
  claim result.frames <= @frames + 1

  var frames_by_floor: [Size; band_count] = [0; band_count], frames: Size = 0
  lowest = max(quality - tuning.flat_band, 0)
  for floor in lowest..quality + 1 {
    frames_by_floor[floor] = @frames_by_floor[floor] + 1
    frames = max(frames, frames_by_floor[floor])
  }

  FlatRun {
    frames,
    frames_by_floor: Frozen.of(frames_by_floor),
    signal: proof_only(@signal + [quality]),
  }
}
