#!/bin/sh
# The package installs as README.md says, before or after the code that uses it is written. A
# dependency's guards are proved from less than a project's own are, so a proof here isn't enough.
. tests/user/project.sh

new_project install_first
install_as_in_readme
readme_example joining > src/main.stet
prints "$(readme_output joining)"

new_project example_first
readme_example joining > src/main.stet
install_as_in_readme
prints "$(readme_output joining)"
