import ./samples { Brightness, Threshold, event_time, seen, thousandths }

// Whether a drop between two detections shows a flare. Each has an error of 0.05.
fn is_flare(start: Duration, peak: Int, gap: Duration, drop: Int, criteria: Criteria) -> Bool {
  pair = [seen(start, thousandths(peak)), seen(start + gap, thousandths(peak + drop))]
  flare_in("r", LightCurve(pair, event_time, criteria), criteria) is not none
}

type Hour = Int where 0 <= it <= 300

test "a pair's least drop and rate are judged to the thousandth" (
  threshold: Threshold,
  peak: Brightness,
  hour: Hour,
) {
  // The drop has an error of 0.1, and has to clear this many of those.
  sigmas = each(0, 2)
  base = Criteria { fade_sigmas: F64(sigmas), fast_fade: 0.0, flare_fade: 0.0, flare_drop: 0 }
  by_drop = Criteria { ..base, flare_drop: thousandths(threshold) }
  by_rate = Criteria { ..base, flare_fade: F64(threshold) / 1000.0 }

  for excess in -1..=1 {
    margin = 100 * sigmas + excess
    expect is_flare(hour * 1h, peak, 1h, threshold * 3 / 2 + margin, by_drop) == (excess > 0)
    expect is_flare(hour * 1h, peak, 24h, threshold + margin, by_rate) == (excess > 0)
  }
}
