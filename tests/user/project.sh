# Helpers for the scripts in test/, which use the package from new projects as its users do. Each
# script starts in the package's folder.
set -eu

package=$PWD
work=$(mktemp -d)
trap 'rm -rf "$work"' EXIT

fail() {
  echo "In the project \"${PWD##*/}\", $1" >&2
  cat "$work/log" >&2
  exit 1
}

new_project() {
  stet new "$work/$1" tool empty > "$work/log"
  cd "$work/$1"
}

# Runs a command of stet's, which has to pass with no error.
passes() {
  stet "$@" > "$work/log" 2>&1 || fail "stet $1 exited with $?:"
  if grep -q -e 'error:' -e 'NOT PROVED' "$work/log"; then fail "stet $1 printed an error:"; fi
  grep -q "^$1: passed" "$work/log" || fail "stet $1 didn't say that it passed:"
}

# Builds and runs the project's program, which has to print just these lines.
prints() {
  passes build
  tmp/main > "$work/log" 2>&1 || fail "the program exited with $?:"
  printf '%s\n' "$@" | cmp -s - "$work/log" || fail "the program printed something else:"
}

# The install step and the examples are read from README.md, so that those are what's tested.
install_as_in_readme() {
  name=$(sed -n 's|.*`stet add PATH/TO/THIS/FOLDER \([^`]*\)`.*|\1|p' "$package/README.md")
  passes add "$package" "$name"
}

# Prints the first block in language $2 after README.md's line `<!-- example: $1 -->`.
readme_block() {
  awk -v label="<!-- example: $1 -->" -v language="$2" '
    is_inside && $0 == "```" { exit }
    is_inside { print }
    $0 == label { is_found = 1 }
    is_found && $0 == "```" language { is_inside = 1 }
    END { exit !is_inside }
  ' "$package/README.md" || fail "README.md has no $2 block for the example \"$1\"."
}

readme_example() { readme_block "$1" stet; }

readme_output() { readme_block "$1" text; }

copy_user_file() { cp "$package/tests/user/$1" "$2"; }
