// A branch that's amended or rebased.
import server/scenarios
import ./helpers { developer, labels, on, post_all, post_new, run_of, told, with_server }

with scenarios

test "a read uses the revision that it names, or else the highest in any environment" {
  with_server(() => {
    post_all([run_of("pr", 1, "F", revision: 10), run_of("pr", 2, "P P", revision: 2)])
    post_new(run_of("pr2", 1, "P", revision: 11))
    expect labels("pr") == "broken" and labels("pr", "&revision=2") == "healthy healthy"

    route = each("tests", "history", "breakages")
    path = "/{route}?environment=linux&test=a&branch="
    unknown = developer().get("{path}other").body
    highest = developer().get("{path}pr").body
    expect highest != unknown and developer().get("{path}pr&revision=0").body == unknown
    expect developer().get("{path}pr&revision=-1").status() == 400

    post_new(run_of("pr", 1, "P", revision: 11, environment: "mac"))
    expect labels("pr") == "" and developer().get("{path}pr&revision=10").body == highest
  })
}

test "a cursor from another branch or revision gives the first page" {
  with_server(() => {
    post_all([run_of("pr", 1, "P P"), run_of("pr", 2, "P P")])
    route = each("tests", "history")
    path = "/{route}?environment=linux&test=a&limit=1&branch="
    cursor = developer().get("{path}pr").text_at("next")
    (branch, revision) = each(("pr", 1), ("other", 0))
    post_all([run_of(branch, 1, "P P", revision), run_of(branch, 2, "P P", revision)])
    expect developer().get("{path}{branch}&cursor={cursor}").body
      == developer().get(path + branch).body
  })
}

test "a new revision gets past a mistaken position, and the mistaken run stays" {
  with_server(() => {
    post_all([run_of("main", 40, "P"), run_of("main", 4_000, "P"), run_of("main", 41, "FFF")])
    expect told("main-0-41") == "this_commit, 41 to 41" and labels("main") == "healthy"

    again = run_of("main", 41, "F", revision: 1, commit: "main-0-41")
    post_new(on(again, "main", 40))
    expect labels("main") == "broken"
    expect developer().get("/runs/main-0-4000").int_at("position") == 4_000
  })
}
