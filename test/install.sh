#!/bin/sh
# Installs the package into a new project, as a user does. It runs in the package's folder.
set -eu

package=$PWD
work=$(mktemp -d)
trap 'rm -rf "$work"' EXIT

fail() {
  echo "$1" >&2
  cat "$work/log" >&2
  exit 1
}

stet new "$work/empty" tool empty > /dev/null
cd "$work/empty"
stet add "$package" local/stitch > "$work/log" 2>&1 || fail "The install exited with $?."
if grep -q -e 'error:' -e 'NOT PROVED' "$work/log"; then fail "The install printed an error."; fi
