// Short ways to write reports in tests. Times are counted from the event.

import ./photometry { Image, Magnitude, MagnitudeGap, Report }

pub const event_time = Moment.from_seconds(1_800_000_000)

fn image(after: Duration, filter: Str) -> Image {
  Image { filter, time: event_time + after, telescope: "T" }
}

pub fn seen(
  after: Duration,
  magnitude: Magnitude,
  error: MagnitudeGap = 0.05,
  filter: Str = "r",
) -> Report {
  Report { candidate: "A", image: image(after, filter), reading: :detected(magnitude, error) }
}

pub fn not_seen(after: Duration, depth: Magnitude, filter: Str = "r") -> Report {
  Report { candidate: "A", image: image(after, filter), reading: :not_seen(depth) }
}

// The same report as a broker might pass it on.
pub fn relayed(report: Report, delay: Duration) -> Report {
  Report {
    ..report,
    image: Image { ..report.image, time: report.image.time + delay, telescope: "broker" },
  }
}
