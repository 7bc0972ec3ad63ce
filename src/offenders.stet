// The route that ranks tests by the retry time that they've wasted.
import json { Json }
import server/http { Request }
import server/verbs { Verbs }
import ./access { Developer }
import ./paging { default_page_size, PageSize }
import ./state { database }
import ./waste { Waste }

pub fn add_routes(edit router: http.Router<Text>) { router.read("GET /waste", list) }

type Days = Int where it >= 1
data WasteQuery is http.Query { days: Days = 30, limit: PageSize = default_page_size }

data Offender { test: Text, retries: Int, retry_ms: Int, flakes: Int, is_quarantined: Bool }

data WasteReport is Json {
  retry_ms: Int,            // for all tests, including those past the limit
  set_aside_retry_ms: Int,  // in runs that were set aside, which no test is charged for
  tests: List<Offender>,
}

fn list(_: Developer, request: Request, query: WasteQuery) -> WasteReport {
  first_day = waste.day_of(Clock.now()) - (query.days - 1)
  database.read(request, state => {
    var by_test = Map<Text, Waste>()
    for row in state.waste.all().from(first_day) {
      by_test.get_or_insert(row.key().1, Waste {}).add(row.value())
    }

    var offenders = by_test.map((test, total) => {
      Offender {
        test,
        retries: total.retries,
        retry_ms: total.retry_ms,
        flakes: total.flakes,
        is_quarantined: state.quarantine.has(test),
      }
    })

    offenders.sort_by(offender => (-offender.retry_ms, -offender.flakes, offender.test[..]))
    WasteReport {
      retry_ms: offenders.sum(offender => offender.retry_ms),
      set_aside_retry_ms: state.set_aside_waste.all()
        .from(first_day)
        .values()
        .sum(it => it.retry_ms),
      tests: offenders.first_items(query.limit),
    }
  })
}
