// vet FOLDER [--plan FILE] [--json]
//
// Reads one event's files, and prints each candidate's band, reasons and next observation, or else
// a plan for the night.

import cli
import io
import system
import ./assessment { Event }
import ./hosts { DistanceRange }
import ./planning { plan }
import ./reading
import ./rendering
import ./vetting { Catalogs, vet }

// Grades candidates as possible counterparts to a gravitational wave event.
data Options {
  // has event.json, criteria.json, grid.csv, candidates.csv, reports.csv, galaxies.csv and
  // variable_stars.csv
  folder: cli.File,
  plan: cli.File?,  // print a plan for the instruments in this CSV, in place of the grades
  json: Bool,       // print JSON
}

Options is cli.Cli { folder as "FOLDER", plan as "--plan FILE" }

type BadInput { message: Text }

// Every file is required, since one that was silently missing would change the grades.
fn load<T: Owned, E: Shown>(folder: Path, name: Str, parse: fn(Str) -> T fails E) -> T {
  load_file("{folder}/{name}", name, parse)
}

fn load_file<T: Owned, E: Shown>(path: Path, name: Str, parse: fn(Str) -> T fails E) -> T {
  text = io.read_text(path) catch e { fail BadInput { message: "{e.unquoted()}" } }
  parse(text) catch e { fail BadInput { message: "{name}: {e}" } }
}

fn run(options: Options) -> Text {
  folder = options.folder.path()
  alert = load(folder, "event.json", text => reading.read_alert(text))
  criteria = load(folder, "criteria.json", text => reading.read_criteria(text))
  event = Event {
    name: alert.name,
    time: alert.time.moment,
    grid: load(folder, "grid.csv", text => reading.read_grid(text, alert.grid_step_deg)),
    distance: DistanceRange { near: alert.near_mpc, far: alert.far_mpc },
  }

  candidates = load(folder, "candidates.csv", text => reading.read_sources(text))
  reports = load(folder, "reports.csv", text => reading.read_reports(text))
  catalogs = Catalogs {
    galaxies: load(folder, "galaxies.csv", text => reading.read_galaxies(text)),
    variable_stars: load(folder, "variable_stars.csv", text => reading.read_sources(text)),
  }

  assessments = vet(event, candidates, reports, catalogs, criteria) catch e {
    fail BadInput { message: "{e}" }
  }

  if options.plan is some(file) {
    instruments = load_file(file.path(), file.text(), text => reading.read_instruments(text))
    entries = plan(assessments, instruments, criteria)
    return if options.json {
      rendering.plan_as_json(event.name, entries, instruments)
    } else {
      rendering.plan_as_text(event.name, entries, instruments)
    }
  }

  if options.json {
    rendering.as_json(event.name, assessments)
  } else {
    rendering.as_text(event.name, assessments)
  }
}

fn main() -> u8 {
  options = cli.read<Options>("vet") catch e { return cli.report(e) }
  output = run(options) catch e {
    return io.report(1, "vet: {system.unquoted_line(e.message)}")
  }

  io.write_stdout(output) catch e { return io.report(3, "vet: the output is incomplete: {e}") }

  0
}
