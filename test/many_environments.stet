// Gives the built server a great many environments, some with a large suite, and reads the longest
// page of a test's history over them all.
import json
import ../src/report { Report }
import ./built { large_run, post_run, small_tests }

const environment_count = 1_000
const commit_count = 200

fn main() {
  api = built.runner()
  server = built.start()
  suite = large_run("suite", small_tests)
  for i in 0..environment_count {
    position = i % commit_count
    run = Report {
      id: "r{i}",
      branch: "main",
      commit: position.zero_pad(64),
      position,
      environment: i.zero_pad(255),
      tests: suite.tests.first_items(if i < 5 { suite.tests.size } else { 1 }),
    }

    post_run(api, run)
  }

  reply = json.parse(api.get("/history?branch=main&test=000000&limit=200").body)
  flaky = reply.at("environments").items().filter(it => it.at("label").text() == "flaky")
  if flaky.size != environment_count { panic("an environment is missing") }

  passes = reply.at("commits").items().map(it => it.at("passes").int())
  if passes != List.filled(commit_count, environment_count / commit_count) {
    panic("a commit has the wrong count")
  }

  built.stop(server)
}
