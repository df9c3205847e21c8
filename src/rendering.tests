import ./assessment { Source }
import ./criteria { Criteria }
import ./evidence { Evidence }
import ./grading { Grade }
import ./light_curve { LightCurve }
import ./samples { event_time }
import ./sky { Position }

fn in_band(band: Band, name: Str) -> Assessment {
  Assessment {
    candidate: Source { name, position: Position { ra: 0.0, dec: 0.0 } },
    aliases: [],
    hosts: [],
    evidence: Evidence {
      credible_level: none,
      variable_star: none,
      curve: LightCurve([], event_time, Criteria {}),
      history: :unknown,
      hosting: :hostless,
      fading: none,
    },
    grade: Grade { band, reasons: [], next: none },
  }
}

test "every candidate is printed once, in its own band" (bands: List<Band>) {
  assessments = List.filled_by(bands.size, at => in_band(bands[at], "C{at}"))

  var expected = ""
  for rank, heading in ["HIGH", "MEDIUM", "LOW", "RULED OUT"] {
    expected.add("\n{heading} ({bands.count(band => Int(band) == rank)})\n")
    for at, band in bands {
      if Int(band) == rank { expected.add("  C{at}\n") }
    }
  }

  expect as_text("S1", assessments).cut('\n').1 == expected

  entries = json.decode<Document>(as_json("S1", assessments)).candidates
  expect entries.map(entry => "{entry.name} {entry.band}")
    == List.filled_by(bands.size, at => "C{at} {bands[at].name}")
}
