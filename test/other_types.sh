#!/bin/sh
# The package's guards are proved again for each of a user's types and tests, and its calls work.
. tests/user/project.sh

new_project other_types
install_as_in_readme
copy_user_file other_types.stet src/main.stet
passes prove
prints "3 [joined (overlap 3)]" "3 taken, 0 left" \
  "2 [joined (overlap 2)]" "2 taken, 0 left" \
  "5 [ambiguous (overlaps [1, 2])]" "4 taken, 1 left" \
  "1 [joined (overlap 1)]" "1 taken, 0 left" \
  "3 [empty, stale (overlap 3)]"
