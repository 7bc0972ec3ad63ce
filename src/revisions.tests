// A branch that's amended or rebased.
import json
import server/scenarios
import ./helpers {
  developer, labels, on, post, post_all, post_new, run_of, runner, told, with_server,
}
import ./report { Report }

with scenarios

test "a revision's commits are compared only with its own, and the older runs stay as they were" {
  with_server(() => {
    first = run_of("pr", 41, "F")
    post_all([run_of("pr", 40, "P"), first])
    shown = developer().get("/runs/pr-0-41").body

    amended = run_of("pr", 41, "F", revision: 1)
    post_all([amended, run_of("pr", 42, "S", revision: 1, commit: first.commit)])
    expect post(Report { ..amended, id: "x", commit: "x" }).text_at("error") == "position_taken"
    expect post(Report { ..amended, id: "x", position: 43 }).text_at("error") == "commit_moved"
    expect post(Report { ..first, revision: 2 }).text_at("error") == "id_taken"

    expect developer().get("/runs/pr-0-41").body == shown and post(first).status() == 200
    expect told("pr-0-41") == "this_commit, 41 to 41"
    expect told("pr-1-41") == "commit_in_span, 0 to 41"
    expect developer().get("/runs?branch=pr").int_at("runs.size") == 4
  })
}

test "a read uses the revision that it names, or else the highest in any environment" {
  with_server(() => {
    post_all([run_of("pr", 1, "F", revision: 10), run_of("pr", 2, "P P", revision: 2)])
    post_new(run_of("pr2", 1, "P", revision: 11))
    expect labels("pr") == "broken" and labels("pr", "&revision=2") == "healthy healthy"

    route = each("tests", "history", "breakages")
    path = "/{route}?environment=linux&test=a&branch="
    unknown = developer().get("{path}other").body
    highest = developer().get("{path}pr").body
    expect highest != unknown and developer().get("{path}pr&revision=0").body == unknown
    expect developer().get("{path}pr&revision=-1").status() == 400

    post_new(run_of("pr", 1, "P", revision: 11, environment: "mac"))
    expect labels("pr") == "" and developer().get("{path}pr&revision=10").body == highest
  })
}

test "a cursor from another branch or revision gives the first page" {
  with_server(() => {
    post_all([run_of("pr", 1, "P P"), run_of("pr", 2, "P P")])
    route = each("tests", "history")
    path = "/{route}?environment=linux&test=a&limit=1&branch="
    cursor = developer().get("{path}pr").text_at("next")
    (branch, revision) = each(("pr", 1), ("other", 0))
    post_all([run_of(branch, 1, "P P", revision), run_of(branch, 2, "P P", revision)])
    expect developer().get("{path}{branch}&cursor={cursor}").body
      == developer().get(path + branch).body
  })
}

test "a revision has a position's limits" {
  with_server(() => {
    body = json.encode(run_of("pr", 1, "P", revision: 7))
    for bad in ["-1", "1.5", `"1"`, "null", "1000000000000001"] {
      expect runner().post("/runs", body.replace(":7", ":{bad}")).status() == 400
    }

    expect runner().post("/runs", body.replace(":7", ":1000000000000000")).int_at("revision")
      == 1_000_000_000_000_000
  })
}

test "a new revision gets past a mistaken position, and the mistaken run stays" {
  with_server(() => {
    post_all([run_of("main", 40, "P"), run_of("main", 4_000, "P"), run_of("main", 41, "FFF")])
    expect told("main-0-41") == "this_commit, 41 to 41" and labels("main") == "healthy"

    again = run_of("main", 41, "F", revision: 1, commit: "main-0-41")
    post_new(on(again, "main", 40))
    expect labels("main") == "broken"
    expect developer().get("/runs/main-0-4000").int_at("position") == 4_000
  })
}
