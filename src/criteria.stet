// A follow-up network's vetting criteria. README.md explains each one.

import ./photometry { MagnitudeGap }

pub type Count = Int where it >= 0, "can't be negative"

pub data Criteria {
  // Reports
  same_image_seconds: Count = 10,
  confirmed_error: MagnitudeGap = 0.217,  // 5 sigma
  max_error: MagnitudeGap = 0.362,        // 3 sigma
  depth_margin: MagnitudeGap = 0.5,
  lookback_days: Count = 7,
} where confirmed_error <= max_error, "confirmed_error is above max_error"
