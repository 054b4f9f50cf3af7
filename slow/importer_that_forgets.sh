#!/bin/sh
# Does what test/importer.sh does, for programs that forget. Run it from the package's
# folder. It takes over a minute with nothing cached, so the gate leaves it out.
set -eu

package=$PWD
scratch=$(mktemp -d)
trap 'rm -rf "$scratch"' EXIT

# Prints one of the README's blocks of code, given its language and its number among those.
readme_block() {
  awk -v fence="\`\`\`$1" -v wanted="$2" '
    $0 == "```" { inside = 0 }
    inside { print }
    $0 == fence { inside = ++seen == wanted }
  ' "$package/README.md"
}

stet new "$scratch/user" tool empty
cd "$scratch/user"
stet add "$package" local/staleness

# The README's third example can be released, and prints what the README says.
readme_block stet 3 > src/main.stet
stet release
out/main > "$scratch/printed"
readme_block text 3 | diff - "$scratch/printed"

# A program only proves again what it relies on, so this one relies on the cutoff.
cat > src/main.stet <<'END'
must only panic explicitly
must terminate

import local/staleness { History, Report }

fn report_after_forgetting(cutoff: Moment, start: Moment, end: Moment) -> Report {
  claim never panics except ["deep recursion"]
  claim fails == (end < start or start < cutoff)

  var history = History.new()
  history.forget_before(cutoff)
  history.record("feed", created: Moment.epoch(), arrived: Moment.epoch())
  history.forget_before(cutoff - 1s)
  history.measure(["feed"], start, end, 1s)
}

fn main() {
  start = Moment.from_seconds(10)
  Console.print("{report_after_forgetting(start, start, start + 3s).over_limit}")
}
END
stet release
test "$(out/main)" = 3s
