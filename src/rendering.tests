import ./samples { in_band }

test "every candidate is printed once, in its own band" (bands: List<Band>) {
  assessments = List.filled_by(bands.size, at => in_band(bands[at], "C{at}"))

  var expected = ""
  for rank, heading in ["HIGH", "MEDIUM", "LOW", "RULED OUT"] {
    expected.add("\n{heading} ({bands.count(band => Int(band) == rank)})\n")
    for at, band in bands {
      if Int(band) == rank { expected.add("  C{at}\n") }
    }
  }

  expect as_text("S1", assessments).cut('\n').1 == expected

  entries = json.decode<Document>(as_json("S1", assessments)).candidates
  expect entries.map(entry => "{entry.name} {entry.band}")
    == List.filled_by(bands.size, at => "C{at} {bands[at].name}")
}
