// These tests run the real main on a simulated machine, which starts with the files in example/.
import json
import server/scenarios { CommandResult, read_file, run_command, write_file }

const example = embed "../example/"
const expected: [u8] = embed "../test/example.out"

fn with_example(scene: fn()) {
  scenarios.run(main, autostart: false, () => {
    for (name, bytes) in example { write_file("in/{name}", bytes) }
    scene()
  })
}

fn add_row(file: Str, row: Str) {
  write_file(
    "in/{file}",
    ((read_file("in/{file}") else panic("the example has it")).bytes) + row + "\n",
  )
}

test "the example" with scenarios {
  with_example(() => {
    expect run_command("in") == CommandResult { stdout: expected.utf8_lossy() }
  })
}

test "the example as JSON" with scenarios {
  with_example(() => {
    document = json.parse(run_command("in --json").stdout)
    best = document.at("candidates").item(0)
    expect best.at("name").text() == "AT2027aa" and best.at("band").text() == "high"
    expect best.at("next").text() == "spectrum"
    expect best.at("reasons").item(3).at("finding").text() == "fades_fast"
    expect best.at("hosts").item(1).at("galaxy").text() == "GAL-102"
    expect best.at("fading").at("mag_per_day").float() == 0.6233

    vanished = document.at("candidates").item(4).at("fading")
    expect vanished.at("is_lower_bound").bool() and vanished.at("error").opt_float() is none

    worst = document.at("candidates").item(7)
    expect worst.at("band").text() == "ruled_out" and worst.at("next").opt_text() is none
    expect worst.at("aliases").item(0).text() == "AT2027ag"
  })
}

test "the network's criteria are used" with scenarios {
  with_example(() => {
    write_file("in/criteria.json", `{"credible_region": 0.3, "fast_fade": 1, "lookback_days": 1}`)
    expect run_command("in").stdout.contains("HIGH (0)\n\nMEDIUM (1)\n  AT2027aa\n")
  })
}

test "a name can't forge a line of the output" with scenarios {
  with_example(() => {
    add_row("candidates.csv", "\"X\nHIGH (9)\",1,1")
    expect run_command("in").stdout.contains("  X\u{fffd}HIGH (9)\n")
  })
}

test "a mistake in the input is named, and nothing is graded" with scenarios {
  (file, row, message) = each(
    ("galaxies.csv", "G,400,0,,", "galaxies.csv: ra: must be 0 to 360 degrees, on line 6"),
    ("grid.csv", "1,1,0", "grid.csv: ra 1, dec 1 isn't the center of a cell"),
    ("reports.csv", "X,T,61400,r,,,20", "there's a report of X, which isn't a listed candidate"),
  )
  with_example(() => {
    add_row(file, row)
    expect run_command("in") == CommandResult { exit_code: 1, stderr: "vet: {message}\n" }
  })
}

test "a criterion that's out of range is named" with scenarios {
  with_example(() => {
    write_file("in/criteria.json", `{"flare_drop": -1}`)
    expect run_command("in") == CommandResult {
      exit_code: 1,
      stderr: "vet: criteria.json: \"flare_drop\": must be 0 to 70\n",
    }
  })
}

test "a missing file, and a wrong command line" with scenarios {
  with_example(() => {
    expect run_command("x")
      == CommandResult { exit_code: 1, stderr: "vet: x/event.json: no such file or folder\n" }
    expect run_command("").exit_code == 2
  })
}
