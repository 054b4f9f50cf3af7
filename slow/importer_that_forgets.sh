#!/bin/sh
# Does what test/importer.sh does, for programs that forget. Run it from the package's
# folder. It takes over a minute with nothing cached, so the gate leaves it out.
. test/importer_setup.sh

check_readme_example "The live loop"

# A program only proves again what it relies on, so this one relies on the cutoff.
check_program 3s <<'END'
must only panic explicitly
must terminate

import local/staleness { History, Report }

fn report_after_forgetting(cutoff: Moment, start: Moment, end: Moment) -> Report {
  claim never panics except ["deep recursion"]
  claim fails == (end < start or start < cutoff)

  var history = History.new()
  history.forget_before(cutoff)
  history.record("feed", created: Moment.epoch(), arrived: Moment.epoch())
  history.forget_before(cutoff - 1s)
  history.measure(["feed"], start, end, 1s)
}

fn main() {
  start = Moment.from_seconds(10)
  Console.print("{report_after_forgetting(start, start, start + 3s).over_limit}")
}
END
