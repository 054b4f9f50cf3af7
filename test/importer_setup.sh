# The importer scripts in test/ and slow/ source this from the package's folder. It leaves them in a
# new project that has added the package, as a user would. A release there proves our claims again,
# and a proof that passes in this folder can fail in theirs.
set -eu

package=$PWD
scratch=$(mktemp -d)
trap 'rm -rf "$scratch"' EXIT

# Prints the block of code in a language under one of the README's headings. It fails unless there's
# exactly one, so that no edit to the README can silently change what's checked.
readme_block() {
  awk -v heading="$1" -v fence="\`\`\`$2" '
    $0 == "```" { inside = 0 }
    inside { print; next }
    sub(/^#+ /, "") { section = $0 }
    section == heading && $0 == fence { inside = 1; found++ }
    END { exit found != 1 }
  ' "$package/README.md" || {
    echo "README.md needs exactly one $2 block under \"$1\"" >&2
    return 1
  }
}

# Releases the program on standard input, and checks that it prints this text.
check_program() {
  cat > src/main.stet
  stet release
  out/main > "$scratch/printed"
  printf '%s\n' "$1" | diff - "$scratch/printed"
}

# Checks that the example under a heading can be released, and prints what the README says.
check_readme_example() {
  readme_block "$1" stet > "$scratch/example"
  shown=$(readme_block "$1" text)
  check_program "$shown" < "$scratch/example"
}

stet new "$scratch/user" tool empty
cd "$scratch/user"
stet add "$package" local/staleness
