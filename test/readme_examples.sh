#!/bin/sh
# Every example in README.md prints what's shown below it.
. tests/user/project.sh

new_project readme_examples
install_as_in_readme

names=$(awk '/^<!-- example: / { print $3 }' "$package/README.md")
if [ "$(echo "$names" | sort -u | wc -l)" -ne "$(grep -c '^```stet' "$package/README.md")" ]; then
  fail "each of README.md's examples needs its own line <!-- example: NAME --> above it."
fi

for example in $names; do
  readme_example "$example" > src/main.stet
  prints "$(readme_output "$example")"
done
