// Reads the files that a network supplies, from their text. README.md describes the formats.

import csv
import json { Json }
import time
import ./assessment { Source }
import ./criteria { Amount, Count, Criteria }
import ./grid { Cell, Grid, Step }
import ./hosts { Distance, Galaxy, Megaparsecs }
import ./instruments { Instrument, Kind, View }
import ./photometry { Image, Magnitudes, Reading, Report }
import ./sky { Declination, Position, RightAscension }

pub type Name = Text where not it.is_blank(), "can't be blank"

// A time in UTC, written as in RFC 3339 or as a Modified Julian Date.
pub data Time { moment: Moment }

const mjd_of_1970 = 40_587.0

// Below this are a 0 for a missing time, a year and a spreadsheet's day. Read as an MJD, each would
// put a new sighting long before the event.
const min_mjd = 50_000.0

// A full Julian Date is far above this. Read as an MJD, it would put an old sighting after the
// event.
const max_mjd = 100_000.0

pub Time is Shown, FromText {
  is_number = true

  misfit = "must be a time such as 2027-01-08T06:15:00Z, or an MJD from 50000 to below 100000 "
    + "(an older time has to be written as a date)"

  fn text(self) -> Text { time.format(@moment) }

  fn read(text: Str) -> Time? {
    mjd = text.to_float() else return Time { moment: try time.parse(text) }
    if not (min_mjd <= mjd < max_mjd) { return none }
    Time {
      moment: Moment.epoch() + try Duration.from_float_seconds((mjd - mjd_of_1970) * 86_400.0),
    }
  }
}

pub data Alert is Json {
  name: Name,
  time: Time,
  near_mpc: Amount,
  far_mpc: Megaparsecs,
  grid_step_deg: Step,
} where near_mpc <= far_mpc, "near_mpc is above far_mpc"

pub fn read_alert(text: Str) -> Alert { json.decode_strict<Alert>(text, accepts_non_finite: false) }

// It's strict, so that a misspelled criterion isn't silently left at its default.
pub fn read_criteria(text: Str) -> Criteria {
  json.decode_strict<Criteria>(text, accepts_non_finite: false)
}

pub fn read_grid(text: Str, step: Step) -> Grid { Grid(step, read_rows<Cell>(text)) }

data SourceRow is csv.Csv { name: Name, ra: RightAscension, dec: Declination }

// Reads candidates, or variable stars.
pub fn read_sources(text: Str) -> List<Source> {
  read_rows<SourceRow>(text)
    .map(row => Source { name: row.name, position: Position { ra: row.ra, dec: row.dec } })
}

data GalaxyRow is csv.Csv {
  name: Name,
  ra: RightAscension,
  dec: Declination,
  distance_mpc: Megaparsecs?,
  distance_error_mpc: Amount?,
}

pub fn read_galaxies(text: Str) -> List<Galaxy> {
  read_rows<GalaxyRow>(text).map(row => Galaxy {
    name: row.name,
    position: Position { ra: row.ra, dec: row.dec },
    distance: row.distance_mpc.map(value => Distance {
      value,
      error: row.distance_error_mpc else 0.0,
    }),
  })
}

// Pipelines write more places than the library keeps, so these are read as floats and rounded.
type WrittenMagnitude = F64 where -30.0 <= it <= 40.0, "must be -30 to 40, or blank"

// An error of 0 stands for a missing one, and would confirm any detection.
type WrittenError = F64 where 0.0 < it <= 70.0, "must be above 0 and at most 70, or blank"

data ReportRow is csv.Csv {
  candidate: Name,
  telescope: Name,
  time: Time,
  filter: Name,
  magnitude: WrittenMagnitude?,
  error: WrittenError?,
  limit: WrittenMagnitude?,
}
  where (magnitude is none) == (error is none), "a magnitude and its error have to come together",
    magnitude is not none or limit is not none, "a report needs a magnitude or a limit"

pub fn read_reports(text: Str) -> List<Report> {
  read_rows<ReportRow>(text).map(row => Report {
    candidate: row.candidate,
    image: Image { filter: row.filter, time: row.time.moment, telescope: row.telescope },
    reading: row.reading(),
  })
}

fn ReportRow.reading(self) -> Reading {
  if @magnitude is some(magnitude) and @error is some(error) {
    return :detected(rounded(magnitude), rounded(error))
  }

  :not_seen(rounded(@limit else panic("a row has a magnitude or a limit")))
}

type WrittenDepth = F64 where -30.0 <= it <= 40.0, "must be -30 to 40"

data InstrumentRow is csv.Csv {
  name: Name,
  kind: Kind,
  slots: Count,
  depth: WrittenDepth,
  min_dec: Declination,
  max_dec: Declination,
  from_ra: RightAscension,
  to_ra: RightAscension,
} where min_dec <= max_dec, "min_dec is above max_dec"

pub data RepeatedInstrument { name: Text }

RepeatedInstrument is Shown {
  fn text(self) -> Text { "the instrument {@name} is listed twice" }
}

pub fn read_instruments(text: Str) -> List<Instrument> {
  rows = read_rows<InstrumentRow>(text)
  var names = Set<Text>()
  for row in rows {
    if names.has(row.name) { fail RepeatedInstrument { name: row.name } }
    names.add(row.name)
  }

  rows.map(row => Instrument {
    name: row.name,
    kind: row.kind,
    slots: row.slots,
    depth: rounded(row.depth),
    view: View {
      min_dec: row.min_dec,
      max_dec: row.max_dec,
      from_ra: row.from_ra,
      to_ra: row.to_ra,
    },
  })
}

fn rounded(value: F64) -> Magnitudes {
  Magnitudes.from_float(value, :half_even) else panic("its range was checked as it was read")
}

fn read_rows<Row: csv.Csv + Owned>(text: Str) -> List<Row> {
  csv.decode<Row>(text, ',', csv.RecordOptions { trim_cells: true })
}
