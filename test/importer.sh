#!/bin/sh
# Adds the package to a new project, as a user would, and releases a program there. That proves our
# claims again, and a proof that passes in this folder can fail in theirs.
set -eu

package=$PWD
scratch=$(mktemp -d)
trap 'rm -rf "$scratch"' EXIT

# Prints the README's block of code in this language.
readme_block() { sed -n "/^\`\`\`$1\$/,/^\`\`\`\$/p" "$package/README.md" | sed '1d;$d'; }

stet new "$scratch/user" tool empty
cd "$scratch/user"
stet add "$package" local/staleness

# The README's example can be released, and prints what the README says.
readme_block stet > src/main.stet
stet release
out/main > "$scratch/printed"
readme_block text | diff - "$scratch/printed"
