// A walk's settings, once they've been checked. boundary.Settings says what each one means.

import ./grid { Distance }

pub data Limits {
  tolerance: Distance,
  pause_radius: Distance,
  pause_positions: PauseSize,
  retrace_length: Distance,
  retrace_width: Distance,
}

pub type PauseSize = Int where it >= 2
