#!/bin/sh
# Does what test/importer.sh does, for programs that list breaches. Run it from the package's
# folder. It takes over a minute with nothing cached, so the gate leaves it out.
set -eu

package=$PWD
scratch=$(mktemp -d)
trap 'rm -rf "$scratch"' EXIT

# Prints one of the README's blocks of code, given its language and its number among those.
readme_block() {
  awk -v fence="\`\`\`$1" -v wanted="$2" '
    $0 == "```" { inside = 0 }
    inside { print }
    $0 == fence { inside = ++seen == wanted }
  ' "$package/README.md"
}

stet new "$scratch/user" tool empty
cd "$scratch/user"
stet add "$package" local/staleness

# The README's second example can be released, and prints what the README says.
readme_block stet 2 > src/main.stet
stet release
out/main > "$scratch/printed"
readme_block text 2 | diff - "$scratch/printed"

# A program only proves again what it relies on, so this one relies on the list.
cat > src/main.stet <<'END'
must only panic explicitly
must terminate

import local/staleness { BreachReport, History }

fn breaches_in(
  history: History,
  inputs: [Str],
  start: Moment,
  end: Moment,
  limit: Duration,
) -> BreachReport {
  claim never panics except ["deep recursion"]
  spec is_too_early = history.cutoff is some(cutoff) and start < cutoff
  claim fails == (inputs.is_empty() or end < start or limit < 0s or is_too_early)
  claim if succeeds { (result.culprit is none) == result.breaches.is_empty() }
  claim if succeeds { every name in inputs { result.inputs.map(input => input.name).has(name) } }
  claim if succeeds {
    every breach in result.breaches {
      start <= breach.start < breach.end <= end
        and breach.length.production + breach.length.delivery == breach.end - breach.start
    }
  }

  history.list_breaches(inputs, start, end, limit)
}

fn main() {
  start = Moment.epoch()
  Console.print("{breaches_in(History.new(), ["feed"], start, start + 3s, 1s).unknown}")
}
END
stet release
test "$(out/main)" = 3s
