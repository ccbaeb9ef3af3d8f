#!/bin/sh
# A user can prove `is_stitching_of` for their own type.
. tests/user/project.sh

new_project own_claim
install_as_in_readme
copy_user_file own_claim.stet src/main.stet
passes prove --thorough
prints "[joined (overlap 1)]"
