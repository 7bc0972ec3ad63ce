// A filter by label may cut a page short, but not for a suite of an ordinary size.
import json
import ./built { suite_run, test_page }

fn main() {
  api = built.runner()
  server = built.start()
  for position in 0..30 {
    run = suite_run(position, 0, 10_000, flaky: [0, 5_000, 9_999])
    _ = api.post_json<json.RawJson>("/runs", json.encode(run))
  }

  page = test_page(api, "/tests?branch=main&environment=mac&label=flaky")
  names = page.tests.map(listed => listed.test).join(" ")
  if names != "000000 005000 009999" or page.next is not none { panic("the page isn't whole") }
  built.stop(server)
}
