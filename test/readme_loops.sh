#!/bin/sh
# People copy README.md's two polling loops, so they're tested on more polls than the ones shown.
. tests/user/project.sh

new_project readme_loops
install_as_in_readme
for example in polling resuming; do
  readme_example "$example" > "src/$example.stet"
  copy_user_file "$example.tests" src/
done

passes test --thorough
