// What stands in for audio. Time is cut into frames, and a receiver rates what it heard in each.

pub const frame_length = 100ms

// Frames are numbered from 0, which is when the server started.
pub type Frame = Size

// 0 is silence or pure noise, and 100 is perfectly clear.
pub type Quality = Int where 0 <= it <= 100

// A site can script its signal up to a minute ahead.
pub const max_script_frames = 600
