// A filter by label may cut a page short, but not for a suite of an ordinary size.
import ./built { post_run, suite_run, test_page }

fn main() {
  api = built.runner()
  server = built.start()
  for position in 0..30 {
    run = suite_run(position, 0, 10_000, flaky: [0, 5_000, 9_999])
    post_run(api, run)
  }

  page = test_page(api, "/tests?branch=main&environment=mac&label=flaky")
  names = page.tests.map(listed => listed.test).join(" ")
  if names != "000000 005000 009999" or page.next is not none { panic("the page isn't whole") }

  // A full page has a `next` only if there's another match, however far on that is.
  path: Url = "/tests?branch=main&environment=mac&label=flaky&limit=1"
  var cursor = ""
  for name in ["000000", "005000", "009999"] {
    one = test_page(api, path, cursor)
    if one.tests.map(listed => listed.test) != [name] or (one.next is none) != (name == "009999") {
      panic("a page of one isn't whole")
    }

    cursor = one.next else ""
  }

  built.stop(server)
}
