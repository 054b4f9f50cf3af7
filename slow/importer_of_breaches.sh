#!/bin/sh
# Does what test/importer.sh does, for programs that list breaches. Run it from the package's
# folder. It takes over a minute with nothing cached, so the gate leaves it out.
. test/importer_setup.sh

check_readme_example "Breaches"

# A program only proves again what it relies on, so this one relies on the list.
check_program 3s <<'END'
must only panic explicitly
must terminate

import local/staleness { BreachReport, History }

fn breaches_in(
  history: History,
  inputs: [Str],
  start: Moment,
  end: Moment,
  limit: Duration,
) -> BreachReport {
  claim never panics except ["deep recursion"]
  spec is_too_early = history.cutoff is some(cutoff) and start < cutoff
  claim fails == (inputs.is_empty() or end < start or limit < 0s or is_too_early)
  claim if succeeds { (result.culprit is none) == result.breaches.is_empty() }
  claim if succeeds { every name in inputs { result.inputs.map(input => input.name).has(name) } }
  claim if succeeds {
    every breach in result.breaches {
      start <= breach.start < breach.end <= end
        and breach.length.production + breach.length.delivery == breach.end - breach.start
    }
  }

  history.list_breaches(inputs, start, end, limit)
}

fn main() {
  start = Moment.epoch()
  Console.print("{breaches_in(History.new(), ["feed"], start, start + 3s, 1s).unknown}")
}
END
