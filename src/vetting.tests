import ./grading { Band }
import ./grid { Cell, Grid }
import ./hosts { Distance, DistanceRange }
import ./samples { event_time, not_seen, relayed, seen }
import ./sky { Position }

// The grid is one cell around `source(_, 0.0)`, which ends 1,800 arcseconds north of it.
fn event(probability: F64 = 1.0) -> Event {
  grid = Grid(1.0, [Cell { ra: 30.5, dec: 0.5, probability }]) catch e { panic("{e}") }
  Event { name: "S1", time: event_time, grid, distance: DistanceRange { near: 80.0, far: 120.0 } }
}

fn source(name: Str, arcsec_north: F64) -> Source {
  Source { name, position: Position { ra: 30.5, dec: 0.5 + arcsec_north / 3600.0 } }
}

fn catalogs() -> Catalogs {
  Catalogs {
    galaxies: [
      Galaxy {
        name: "G",
        position: source("", 10.0).position,
        distance: Distance { value: 100.0 },
      },
    ],
    variable_stars: [source("V", 900.0)],
  }
}

fn of(name: Str, report: Report) -> Report { Report { ..report, candidate: name } }

fn kilonova(name: Str) -> List<Report> {
  [not_seen(-24h, 22.0), seen(12h, 19.0), seen(36h, 20.0)].map(report => of(name, report))
}

fn vetted(candidates: [Source], reports: [Report]) -> List<Assessment> {
  vet(event(), candidates, reports, catalogs(), Criteria {})
}

fn bands(candidates: [Source], reports: [Report]) -> List<(Text, Band)> {
  vetted(candidates, reports).map(each => (each.candidate.name, each.grade.band))
}

test "each band, best first" {
  candidates = [
    source("star", 901.9),
    source("out", 1801.0),
    source("unseen", 500.0),
    source("z", 0.0),
  ]
  expect bands(candidates, kilonova("star") + kilonova("out") + kilonova("z"))
    == [("z", :high), ("unseen", :medium), ("out", :low), ("star", :ruled_out)]
  expect bands([], []).is_empty()
}

test "a variable star just beyond the match radius is another object" {
  expect bands([source("A", 902.1)], kilonova("A")) == [("A", :high)]
}

test "an earlier detection under another name rules out both, but doesn't spread along a chain" {
  candidates = [source("old", 0.0), source("A", 1.5), source("B", 3.0)]
  expect bands(candidates, kilonova("B") + [of("old", seen(-9000h, 20.0))])
    == [("B", :high), ("A", :ruled_out), ("old", :ruled_out)]
}

test "two surveys' reports make one light curve" {
  reports = [of("A", seen(12h, 19.0)), of("B", seen(36h, 20.0))]
  expect vetted([source("A", 0.0), source("B", 1.0)], reports)
      .map(each => (each.aliases.join(" "), each.grade.band))
    == [("B", :high), ("A", :high)]
}

test "one image under two names is still one sighting" {
  reports = [of("A", seen(12h, 19.0)), of("B", relayed(seen(12h, 19.0), 2s))]
  for each in vetted([source("A", 0.0), source("B", 1.0)], reports) {
    expect each.evidence.curve.since_event.size == 1
  }
}

test "a candidate that's listed twice is graded once" {
  expect bands([source("A", 0.0), source("B", 600.0), source("A", 1.0)], kilonova("A"))
    == [("A", :high), ("B", :medium)]
}

test "inputs that contradict each other are refused" {
  expect vetted([source("A", 0.0), source("A", 3.0)], []) fails :two_positions("A")
  expect vetted([source("A", 0.0)], kilonova("a")) fails :unknown_candidate("a")
  expect vet(event(0.9), [], [], catalogs(), Criteria {}) fails :grid_too_small(_, _)
}
