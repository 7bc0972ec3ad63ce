// How saved runs are shown and listed. refusals.tests has the runs that aren't saved.
import server/scenarios { anonymous, wait }
import ./helpers { dead, developer, on, post, post_new, run_of, with_server }

with scenarios

test "runs are listed newest first, and those that were set aside can be listed alone" {
  with_server(() => {
    for branch in ["fix", "main2"] { post_new(run_of(branch, 1, dead("F"), commit: "main-0-1")) }
    expect post(run_of("main", 1, dead("F"), id: "z")).json_at("is_set_aside") == "true"
    wait(1s)
    expect post(run_of("main", 1, "F", id: "one")).json_at("is_set_aside") == "false"

    first = developer().get("/runs?branch=main&limit=1")
    expect first.text_at("runs.0.id") == "one"
    second = developer().get("/runs?branch=main&limit=1&cursor={first.text_at("next")}")
    expect second.text_at("runs.0.id") == "z" and second.json_at("next") == "null"

    set_aside = developer().get("/runs?branch=main&only_set_aside=true")
    expect set_aside.int_at("runs.size") == 1 and set_aside.int_at("runs.0.tests_failed") == 21
    expect anonymous().get("/runs?branch=main").status() == 401
  })
}

test "a run is always shown with its revision, and with a base only if it gave one" {
  with_server(() => {
    based = on(run_of("pr", 41, "P", revision: 3), "main", 40)
    for run in [based, run_of("pr", 42, "P", revision: 3)] {
      for shown in [
        post(run).body,
        post(run).body,
        developer().get("/runs/{run.id}").body,
        developer().get("/runs?branch=pr").json_at("runs.0"),
      ] {
        expect shown.contains(`"revision":3`)
        if run == based {
          expect shown.contains(`"base":{"branch":"main","position":40,"revision":0}`)
        } else {
          expect not shown.contains("base")
        }
      }
    }
  })
}
