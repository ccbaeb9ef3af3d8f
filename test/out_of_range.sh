#!/bin/sh
# A number that's out of range panics in the user's code, where it's given.
. tests/user/project.sh

# Runs the program with a minimum and a count. It has to panic just after it logs this step.
panics_while() {
  if tmp/main "$2" "$3" > "$work/log" 2>&1; then fail "the program didn't panic:"; fi
  grep -x -A 1 "$1" "$work/log" | grep -q '^stopped: Where at src/main.stet' \
    || fail "the program didn't panic while $1:"
}

new_project out_of_range
install_as_in_readme
copy_user_file out_of_range.stet src/main.stet
passes build
panics_while "making the options" 0 1
panics_while "taking" 1 -1
