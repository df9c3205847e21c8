// A follow-up network's vetting criteria. README.md explains each one.

import json { Json }
import ./grid { Probability }
import ./photometry { MagnitudeGap }

pub type Count = Int where it >= 0, "can't be negative"
pub type Amount = F64 where 0.0 <= it <= F64.max_value(), "can't be negative"

// It's never 0, which could give one detection an infinite weight.
pub type Calibration = MagnitudeGap where it > 0, "must be above 0"

pub type Region = Probability where it > 0.0, "must be above 0"

pub data Criteria is Json {
  // Position
  credible_region: Region = 0.95,
  match_radius_arcsec: Amount = 2.0,

  // Reports
  same_image_seconds: Count = 10,
  confirmed_error: MagnitudeGap = 0.217,  // 5 sigma
  max_error: MagnitudeGap = 0.362,        // 3 sigma
  depth_margin: MagnitudeGap = 0.5,
  lookback_days: Count = 7,
  repeat_minutes: Count = 15,

  // Fading, in magnitudes a day
  fast_fade: Amount = 0.3,
  flare_fade: Amount = 5.0,
  flare_drop: MagnitudeGap = 0.5,  // in magnitudes
  fade_sigmas: Amount = 2.0,
  calibration_error: Calibration = 0.05,
  peak_hours: Count = 72,
  fade_window_days: Count = 14,

  // Hosts
  host_offset_kpc: Amount = 50.0,
  distance_sigmas: Amount = 2.0,
  overlap_arcsec: Amount = 5.0,
}
  where confirmed_error <= max_error, "confirmed_error is above max_error",
    fast_fade <= flare_fade, "fast_fade is above flare_fade"
