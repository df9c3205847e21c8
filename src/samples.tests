// Short ways to write reports and assessments in tests. Times are counted from the event.

import ./assessment { Assessment, Source }
import ./criteria { Criteria }
import ./evidence { Evidence }
import ./grading { Band, Grade }
import ./history { History }
import ./light_curve { LightCurve }
import ./photometry { Image, Magnitude, MagnitudeGap, Magnitudes, Report }
import ./sky { Position }

pub const event_time = Moment.from_seconds(1_800_000_000)

// Generated tests draw these in thousandths of a magnitude, or of a magnitude a day.
pub type Threshold = Int where 1 <= it <= 5000
pub type Brightness = Int where 12_000 <= it <= 24_000

pub fn thousandths(count: Int) -> Magnitudes { Magnitudes(0.001) * count }

fn image(after: Duration, filter: Str) -> Image {
  Image { filter, time: event_time + after, telescope: "T" }
}

pub fn seen(
  after: Duration,
  magnitude: Magnitude,
  error: MagnitudeGap = 0.05,
  filter: Str = "r",
) -> Report {
  Report { candidate: "A", image: image(after, filter), reading: :detected(magnitude, error) }
}

pub fn not_seen(after: Duration, depth: Magnitude, filter: Str = "r") -> Report {
  Report { candidate: "A", image: image(after, filter), reading: :not_seen(depth) }
}

// The same report as a broker might pass it on.
pub fn relayed(report: Report, delay: Duration) -> Report {
  Report {
    ..report,
    image: Image { ..report.image, time: report.image.time + delay, telescope: "broker" },
  }
}

// A candidate with no evidence or reasons.
pub fn in_band(band: Band, name: Str) -> Assessment {
  Assessment {
    candidate: Source { name, position: Position { ra: 0.0, dec: 0.0 } },
    aliases: [],
    hosts: [],
    evidence: Evidence {
      credible_level: none,
      variable_star: none,
      curve: LightCurve([], event_time, Criteria {}),
      history: History { sighting: none, imaging: :unknown },
      hosting: :hostless,
      fading: none,
      fast_filters: [],
    },
    grade: Grade { band, reasons: [], next: none },
  }
}
