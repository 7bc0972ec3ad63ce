import ./helpers { attempts }

// Each word has the attempts on one commit. The first is at position 1, and "-" is a commit that
// wasn't tested.
fn timeline_of(words: Str) -> List<Tested> {
  var timeline = List<Tested>()
  for index, word in words.words().list() {
    if word == "-" { continue }
    var tally = Tally()
    tally.add(attempts(word), is_set_aside: false)
    timeline.push(Tested { position: index + 1, commit: "c{index + 1}", tally })
  }

  timeline.reversed()
}

fn label_of(words: Str) -> Label { label(timeline_of(words)) }

expect label_of("") == :unknown
expect label_of("P") == :healthy
expect label_of("F") == :broken
expect label_of("P FP P") == :flaky
expect label_of("PF") == :flaky

test "passing and failing on different commits isn't flakiness" {
  expect label_of("P F P F P") == :healthy and label_of("P F P F") == :broken
}

test "a flaky test is broken once it has failed three times since it passed" {
  expect label_of("FP F") == :unknown and label_of("FFFP F F") == :unknown
  expect label_of("FP FFF") == :broken and label_of("FP F FF") == :broken
}

test "a flake is forgotten after 20 tested commits" {
  expect label_of("FP" + " P".repeat(19)) == :flaky
  expect label_of("FP" + " P".repeat(20)) == :healthy
  expect label_of("FP" + " -".repeat(20) + " P") == :flaky
}

fn span_of(words: Str) -> (Int, Int)? {
  breakage(timeline_of(words)).map(span => (span.from_position, span.to_position))
}

expect span_of("P F") == (2, 2)
expect span_of("P - - F - F") == (2, 4)
expect span_of("P F P - F") == (4, 5)
expect span_of("P F P") is none

test "a span has no start if the test has never passed" { expect span_of("- - F F") == (0, 3) }

test "a flake is a pass, so a span starts after it" {
  expect span_of("P FP - FFF") == (3, 4) and span_of("P FP - F") is none
}

test "a flaky test's span runs on to the commit with its third failure" {
  expect span_of("FP F - F F F") == (2, 5) and span_of("FP FF F F") == (2, 3)
}

test "each breakage is listed once, and a flaky test's stray failure isn't one" {
  found = breakages(timeline_of("F P - F F FP F P FF F"))
  spans = found.map(it => (it.span.from_position, it.span.to_position, it.passed_again?.position))
  expect spans == [(9, 10, none), (3, 4, some(6)), (0, 1, some(2))]
}
