import ./samples { event_time, not_seen, seen }

const report_header = "candidate,telescope,time,filter,magnitude,error,limit\n"
const galaxy_header = "name,ra,dec,distance_mpc,distance_error_mpc\n"
const instrument_header = "name,kind,slots,depth,min_dec,max_dec,from_ra,to_ra\n"

fn refusal<T, E: Shown>(read: fn() -> T fails E) -> Text {
  _ = read() catch e { return "{e}" }
  "accepted"
}

test "a time is RFC 3339 or an MJD" {
  expect Time.read("2027-01-15T09:00:00+01:00")?.moment == event_time
  expect Time.read("51544.5") == Time.read("2000-01-01T12:00:00Z")
  for text in ["2461420.5", "-1", "2027-01-15", "2027-01-15T08:00:00", "nan", ""] {
    expect Time.read(text) is none
  }
}

type Hundredths = Int where -100 <= it <= 12_000_000

test "a number is a time just if it's an MJD from 1995 to 2132" (near: Hundredths, far: F64) {
  mjd = each(F64(near) / 100.0, far)
  first = time.parse("1995-10-10T00:00:00Z") else panic("that's a time")
  end = time.parse("2132-09-01T00:00:00Z") else panic("that's a time")

  read = Time.read("{mjd}")
  expect (read is not none) == (50_000.0 <= mjd < 100_000.0)
  if read is some(found) {
    expect first <= found.moment <= end
    expect (found.moment - first).float_seconds().is_near((mjd - 50_000.0) * 86_400.0, 0.001)
  }
}

test "detections and limits, with spaces and more places than are kept" {
  rows = "A, T, 2027-01-15T09:00:00Z, r, 19.12345, 0.0504, 21\nA,T,2027-01-15T07:00:00Z,g,,,20.5\n"
  expect read_reports(report_header + rows) == [seen(1h, 19.123), not_seen(-1h, 20.5, filter: "g")]
}

test "a report that could be misread is refused, with its line" {
  (row, message) = each(
    ("A,T,61420,r,99,0.1,", "magnitude: must be -30 to 40, or blank"),
    ("A,T,61420,r,19,0,", "error: must be above 0 and at most 70, or blank"),
    ("A,T,61420,r,19,,21", "a magnitude and its error have to come together"),
    ("A,T,61420,r,,,", "a report needs a magnitude or a limit"),
    (
      "A,T,2461420,r,,,21",
      "time: must be a time such as 2027-01-08T06:15:00Z, or an MJD from 50000 to below 100000 "
        + "(an older time has to be written as a date)",
    ),
    ("A,T,61420, ,,,21", "filter: can't be blank"),
  )
  expect refusal(() => read_reports(report_header + row)) == "{message}, on line 2"
}

test "a galaxy's distance and its error may be blank, and other columns are ignored" {
  galaxies = read_galaxies("type," + galaxy_header + "S0,G,1,2,40,3\nE,H,1,2,40,\nSb,I,1,2,,\n")
  expect galaxies.map(galaxy => galaxy.distance)
    == [Distance { value: 40.0, error: 3.0 }, Distance { value: 40.0 }, none]
}

test "sources and grid cells" {
  position = Position { ra: 10.5, dec: -0.5 }
  expect read_sources("name,ra,dec\nA,10.5,-0.5\n") == [Source { name: "A", position }]
  expect read_sources("name,ra,dec\n").is_empty()
  expect read_grid("ra,dec,probability\n10.5,-0.5,1e0\n", 1.0).credible_level(position) == 0.0
}

test "a list with a bad position or no header is refused" {
  (text, message) = each(
    ("name,ra,dec\nA,10,91\n", "dec: must be -90 to 90 degrees, on line 2"),
    ("name,ra,dec\nA,NaN,1\n", "ra: must be 0 to 360 degrees, on line 2"),
    ("", "name: there's no column with this name, on line 1"),
  )
  expect refusal(() => read_sources(text)) == message
}

test "an alert" {
  text = `{"name": "S1", "time": 51544.5, "near_mpc": 30, "far_mpc": 50, "grid_step_deg": 0.5}`
  expect read_alert(text).time.text() == "2000-01-01T12:00:00.000Z"
  expect refusal(() => read_alert(text.replace("30", "60"))) == "near_mpc is above far_mpc"
}

test "criteria have defaults, and mistakes in them are refused" {
  expect read_criteria(`{}`) == Criteria {}
  expect read_criteria(`{"depth_margin": 1.25}`) == Criteria { depth_margin: 1.25 }
  expect refusal(() => read_criteria(`{"depth_margn": 1}`)).contains("depth_margn")
  expect refusal(() => read_criteria(`{"depth_margin": -1}`)).ends_with("must be 0 to 70")
  expect refusal(() => read_criteria(`{"confirmed_error": 0.5}`))
    == "confirmed_error is above max_error"
}

test "flare_drop is read and refused as depth_margin is" {
  expect Criteria {}.flare_drop == 0.5
  expect read_criteria(`{"flare_drop": 1.25}`) == Criteria { flare_drop: 1.25 }

  value = each("0", "70", "-1", "70.001", "0.0005", "null", `"1"`)
  expect refusal(() => read_criteria(`{"flare_drop": ` + value + "}"))
    == refusal(() => read_criteria(`{"depth_margin": ` + value + "}"))
      .replace("depth_margin", "flare_drop")
}

test "instruments keep their order, and are read like the other lists" {
  rows = "x, Spec, spectrograph, 0, 19.5514, -90, 10, 350, 10\nx,Cam,camera,3,22,5,5,0,360\n"
  expect read_instruments("site," + instrument_header + rows) == [
    Instrument {
      name: "Spec",
      kind: :spectrograph,
      slots: 0,
      depth: 19.551,
      view: View { min_dec: -90.0, max_dec: 10.0, from_ra: 350.0, to_ra: 10.0 },
    },
    Instrument {
      name: "Cam",
      kind: :camera,
      slots: 3,
      depth: 22.0,
      view: View { min_dec: 5.0, max_dec: 5.0, from_ra: 0.0, to_ra: 360.0 },
    },
  ]
  expect read_instruments(instrument_header).is_empty()
}

test "a bad instrument is refused, with its line or its name" {
  (row, message) = each(
    (
      "B,radio,1,22,-90,90,0,360",
      "kind: must be one of the allowed values (spectrograph, camera), on line 3",
    ),
    ("B,camera,-1,22,-90,90,0,360", "slots: can't be negative, on line 3"),
    ("B,camera,1.5,22,-90,90,0,360", "slots: must be a whole number, on line 3"),
    ("B,camera,1,,-90,90,0,360", "depth: is empty, but must be a number, on line 3"),
    ("B,camera,1,99,-90,90,0,360", "depth: must be -30 to 40, on line 3"),
    ("B,camera,1,NaN,-90,90,0,360", "depth: must be -30 to 40, on line 3"),
    ("B,camera,1,22,-90,90,0,361", "to_ra: must be 0 to 360 degrees, on line 3"),
    ("B,camera,1,22,10,-10,0,360", "min_dec is above max_dec, on line 3"),
    (" ,camera,1,22,-90,90,0,360", "name: can't be blank, on line 3"),
    ("Cam ,spectrograph,1,22,-90,90,0,360", "the instrument Cam is listed twice"),
  )
  text = instrument_header + "Cam,camera,1,22,-90,90,0,360\n" + row
  expect refusal(() => read_instruments(text)) == message
}
