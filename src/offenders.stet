// The route that ranks tests by the retry time that they've wasted.
import json { Json }
import server/http { Request }
import server/store
import server/verbs { Verbs }
import ./access { Developer }
import ./paging { default_page_size, PageSize }
import ./state { database, State }
import ./waste { Waste }

pub fn add_routes(edit router: http.Router<Text>) { router.read("GET /waste", list) }

type Days = Int where it >= 1
data WasteQuery is http.Query { days: Days = 30, limit: PageSize = default_page_size }

data Offender { test: Text, retries: Int, retry_ms: Int, flakes: Int, is_quarantined: Bool }

data WasteReport is Json {
  retry_ms: Int,            // for all tests, including those past the limit
  set_aside_retry_ms: Int,  // in runs that were set aside, which no test is charged for
  tests: List<Offender>,
}

fn list(_: Developer, request: Request, query: WasteQuery) -> WasteReport {
  first_day = waste.day_of(Clock.now()) - (query.days - 1)
  database.read(request, state => {
    var retry_ms = 0, worst = Heap<Offender>()
    for_each_total(state, first_day, (test, total) => {
      retry_ms += total.retry_ms
      offender = Offender {
        test,
        retries: total.retries,
        retry_ms: total.retry_ms,
        flakes: total.flakes,
        is_quarantined: state.quarantine.has(test),
      }

      worst.push(offender, ranks_below)
      if worst.size > query.limit { worst.pop(ranks_below) }
    })

    var tests = worst.into_list()
    tests.sort_with((a, b) => ranks_below(b, a))
    WasteReport {
      retry_ms,
      set_aside_retry_ms: state.set_aside_waste.all()
        .from(first_day)
        .values()
        .sum(it => it.retry_ms),
      tests,
    }
  })
}

// By time, then by flakes, and then by name.
fn ranks_below(a: Offender, b: Offender) -> Bool {
  (-a.retry_ms, -a.flakes, a.test[..]) > (-b.retry_ms, -b.flakes, b.test[..])
}

type DayRows = store.Iter<(Int, Text), Waste, store.OnDisk>

// The first of a day's rows that hasn't been added up yet, and the rest of them.
type Day { test: Text, waste: Waste, rest: DayRows }

fn comes_first(a: Day, b: Day) -> Bool { a.test < b.test }

fn push_unless_empty(edit days: Heap<Day>, take rows: DayRows) {
  row = rows.next() else return
  (_, test) = row.key()
  days.push(Day { test, waste: row.value(), rest: rows }, comes_first)
}

// Visits each test once, with its waste from `first_day` on. There may be too many tests to hold in
// memory, but each day's rows are in the order of their names, so this merges the days.
fn for_each_total(state: State, first_day: Int, visit: fn(Str, Waste)) {
  var days = Heap<Day>(), next_day = first_day
  while state.waste.all().from(next_day).first() is some(row) {
    (day, _) = row.key()
    push_unless_empty(edit days, state.waste.all().under(day))
    next_day = day + 1
  }

  var total = Waste {}
  while days.pop(comes_first) is some(day) {
    total.add(day.waste)
    if days.peek()?.test != day.test {
      visit(day.test, total)
      total = Waste {}
    }

    push_unless_empty(edit days, take day.rest)
  }
}
