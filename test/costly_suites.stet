// Draws suites whose tests are costly to judge, in each way that a read can grow: by untested
// commits that it can't step over, by a chain of revisions, and by long names. A filter has to
// answer in time, whatever the whole list would take.
import random
import tasks
import web
import ../src/report { Base, Report, Revision }
import ./built { page_time_limit, post_run, suite_run, test_page, TestPage }

data Shape {
  commit_count: Int,
  commits_per_revision: Int,
  commits_per_displaced: Int,
  name_size: Int,
}

// Only the branch's first and last commits have run the suite.
fn post_history(api: web.Client, branch: Str, shape: Shape) {
  for position in 0..shape.commit_count {
    run = if position == 0 or position == shape.commit_count - 1 {
      suite_run(position, 0, 10_000, flaky: [0], name_size: shape.name_size)
    } else {
      Report { ..suite_run(position, 0, 1, flaky: []), environment: "linux" }
    }

    revision = position / shape.commits_per_revision
    first = revision * shape.commits_per_revision
    base = Revision.of(revision - 1).map(it => Base { branch, position: first - 1, revision: it })
    commit = "{branch}-{position}"
    post_run(api, Report { ..run, id: commit, branch, commit, revision, base })
    if position % shape.commits_per_displaced == 1 {
      post_run(api, Report {
        ..run,
        id: "{commit}-moved",
        branch: "{branch}-queue",
        commit,
        position: position + 1,
        tests: [copy run.tests[0]],
      })
    }
  }
}

fn first_page(api: web.Client, path: Url, time_limit: Duration) -> TestPage {
  page = test_page(api, path, time_limit: time_limit)
  if page.tests.size != 1 { panic("the first page doesn't have the flaky test") }
  page
}

fn check_pages(api: web.Client, path: Url) {
  first = first_page(api, path, page_time_limit)
  if first.next is some(cursor) and not test_page(api, path, cursor).tests.is_empty() {
    panic("the second page has a test that isn't flaky")
  }
}

fn main() {
  api = built.runner()
  server = built.start()
  var rng = random.new(1), paths = List<Url>()
  for index, commits_per_revision in [1, 1, 30, 2_000] {
    shape = Shape {
      commit_count: rng.between(800, 1_200),
      commits_per_revision,
      commits_per_displaced: rng.between(2, 8),
      name_size: if index % 2 == 0 { rng.between(5, 50) } else { rng.between(500, 700) },
    }

    post_history(api, "b{index}", shape)
    paths.push("/tests?branch=b{index}&environment=mac&label=flaky&limit={rng.between(1, 200)}")
  }

  for path in paths { check_pages(api, path) }

  // Long filters wait for each other, so a page may first wait 5 s for each of the others.
  time_limit = page_time_limit + 5s * (paths.size - 1)
  _ = tasks.map(paths, path => first_page(api, path, time_limit))
  built.stop(server)
}
