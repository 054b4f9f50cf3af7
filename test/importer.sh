#!/bin/sh
# Adds the package to a new project, as a user would, and releases a program there. That proves our
# claims again, and a proof that passes in this folder can fail in theirs.
set -eu

package=$PWD
scratch=$(mktemp -d)
trap 'rm -rf "$scratch"' EXIT

# Prints one of the README's blocks of code, given its language and its number among those.
readme_block() {
  awk -v fence="\`\`\`$1" -v wanted="$2" '
    $0 == "```" { inside = 0 }
    inside { print }
    $0 == fence { inside = ++seen == wanted }
  ' "$package/README.md"
}

stet new "$scratch/user" tool empty
cd "$scratch/user"
stet add "$package" local/staleness

# The README's first example can be released, and prints what the README says.
readme_block stet 1 > src/main.stet
stet release
out/main > "$scratch/printed"
readme_block text 1 | diff - "$scratch/printed"

# A program only proves again what it relies on, so this one relies on recording and
# measuring. slow/importer_of_breaches.sh does the same for the other call.
cat > src/main.stet <<'END'
must only panic explicitly
must terminate

import local/staleness { History, Report }

fn report_after(
  take history: History,
  source: Str,
  created: Moment,
  arrived: Moment,
  inputs: [Str],
  end: Moment,
  limit: Duration,
) -> Report {
  claim never panics except ["deep recursion"]
  spec is_too_early = (old history).cutoff is some(cutoff) and created < cutoff
  claim fails
    == (arrived < created or inputs.is_empty() or end < created or limit < 0s or is_too_early)
  claim if succeeds { result.known.micros() + result.unknown.micros() == (end - created).micros() }
  claim if succeeds { (result.age is none) == (result.known == 0s) }
  claim if succeeds {
    result.production.doubled_square_micros + result.delivery.doubled_square_micros
      == result.total.doubled_square_micros
  }

  claim if succeeds { every input in result.sources { input.wasted <= input.received } }
  claim if succeeds { every name in inputs { result.sources.map(input => input.name).has(name) } }
  claim if succeeds and result.most_to_blame is some(name) {
    any input in result.sources { input.name == name and input.blamed > 0s }
  }

  history.record_undelivered(source, created)
  history.record(source, created, arrived)
  history.measure(inputs, created, end, limit)
}

fn main() {
  start = Moment.epoch()
  report = report_after(History.new(), "feed", start, start + 1s, ["feed"], start + 3s, 1s)
  Console.print("{report.total.square_seconds()}")
}
END
stet release
test "$(out/main)" = 4
