#!/bin/sh
# Releases programs that record and measure, from a project that imports the package.
. test/importer_setup.sh

check_readme_example "Getting started"

# A program only proves again what it relies on, so this one relies on recording and
# measuring. slow/importer_of_breaches.sh does the same for the other call.
check_program 4 <<'END'
must only panic explicitly
must terminate

import local/staleness { History, Report }

fn report_after(
  take history: History,
  source: Str,
  created: Moment,
  arrived: Moment,
  inputs: [Str],
  end: Moment,
  limit: Duration,
) -> Report {
  claim never panics except ["deep recursion"]
  spec is_too_early = (old history).cutoff is some(cutoff) and created < cutoff
  claim fails
    == (arrived < created or inputs.is_empty() or end < created or limit < 0s or is_too_early)
  claim if succeeds { result.known.micros() + result.unknown.micros() == (end - created).micros() }
  claim if succeeds { (result.age is none) == (result.known == 0s) }
  claim if succeeds {
    result.production.doubled_square_micros + result.delivery.doubled_square_micros
      == result.total.doubled_square_micros
  }

  claim if succeeds { every input in result.sources { input.wasted <= input.received } }
  claim if succeeds { every name in inputs { result.sources.map(input => input.name).has(name) } }
  claim if succeeds and result.most_to_blame is some(name) {
    any input in result.sources { input.name == name and input.blamed > 0s }
  }

  history.record_undelivered(source, created)
  history.record(source, created, arrived)
  history.measure(inputs, created, end, limit)
}

fn main() {
  start = Moment.epoch()
  report = report_after(History.new(), "feed", start, start + 1s, ["feed"], start + 3s, 1s)
  Console.print("{report.total.square_seconds()}")
}
END
