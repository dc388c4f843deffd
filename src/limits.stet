// A walk's settings, once they've been checked. boundary.Settings says what each one means.

import ./grid { Distance }

pub data Limits {
  tolerance: Distance,
  pause_radius: Distance,
  pause_positions: PauseSize,
  retrace_length: Distance,
  retrace_width: Distance,
  burst_length: BurstLength,
  jump_distance: Distance,
  skip_repeats: Bool,
}

pub type PauseSize = Int where it >= 2

export const max_burst_length = 30

pub type BurstLength = Int where 0 <= it <= max_burst_length
