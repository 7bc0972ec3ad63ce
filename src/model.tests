// Compares the server with a plain model, which works everything out afresh from the list of runs.
// It's written from the rules in README.md, and calls none of the server's code.
import server/scenarios { kill, start }
import ./helpers { dead_run_at, developer, post, run_at, token_settings }
import ./main
import ./report { Report }

with scenarios

// There are few of each, so that runs often meet on a commit.
type Line = trunk | fix
type Machine = linux | mac
type Place = Int where 0 <= it <= 5

table Tries   | letters: Str {
  passes      | "P"
  fails_once  | "F"
  fails_twice | "FF"
  flakes      | "FP"
  skips       | "S"
  gives_up    | "FS"
}

data Posted { line: Line, machine: Machine, place: Place, tries: Tries, is_dead: Bool }
type Runs = List<Posted> where it.size <= 24

// Returns the attempts that count at a place. Both branches have the same commit there.
fn letters_at(runs: [Posted], line: Line, machine: Machine, place: Int) -> Text {
  sound = runs.filter(run => run.machine == machine and run.place == place and not run.is_dead)
  if not sound.any(run => run.line == line and run.tries != :skips) { return "" }
  sound.map(run => run.tries.letters).join("")
}

// Returns the label, and the span if it's broken.
fn expected(runs: [Posted], line: Line, machine: Machine, at: Int) -> Text {
  var was_tested = false, has_flaked = false, failures = 0, from = 0, to = 0
  for place in 0..=at {
    letters = letters_at(runs, line, machine, place)
    if letters.contains("P") {
      has_flaked = has_flaked or letters.contains("F")
      failures = 0
      from = place + 1
    } else if letters.contains("F") {
      if failures == 0 { to = place }
      failures += letters.count("F")
    }

    was_tested = was_tested or letters != ""
  }

  if not was_tested { return "unknown" }
  if failures == 0 {
    return if has_flaked { "flaky" } else { "healthy" }
  }

  if has_flaked and failures < 3 { "unknown" } else { "broken {from}..{to}" }
}

fn served(line: Line, machine: Machine, at: Int) -> Text {
  reply =
    developer().get("/history?branch={line.name}&environment={machine.name}&test=login&at={at}")
  label = reply.text_at("status.label")
  if reply.json_at("status.breakage") == "null" { return label }
  from = reply.int_at("status.breakage.from_position")
  "{label} {from}..{reply.int_at("status.breakage.to_position")}"
}

test "labels and spans agree with the model, in any order of runs" (runs: Runs, at: Place) {
  set_time_limit(120s)
  scenarios.run(main.main, settings: token_settings, () => {
    for index, run in runs {
      (id, letters) = ("r{index}", run.tries.letters)
      report = if run.is_dead {
        dead_run_at(id, run.place, letters)
      } else {
        run_at(id, run.place, letters)
      }

      expect post(Report { ..report, branch: run.line.name, environment: run.machine.name })
          .status()
        == 201
    }

    kill()
    start([])
    for line in Line.all {
      for machine in Machine.all {
        for place in [at, 5] {
          expect served(line, machine, place) == expected(runs, line, machine, place)
        }
      }
    }
  })
}
