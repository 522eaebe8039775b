#!/bin/sh
# Runs the examples in README.md in their order, and checks that each prints what's shown there.
. "$(dirname "$0")/helpers.sh"

mkdir out
ln -s "$PROGRAM" out/stow
cp -R "$example" example

# An example is an indented block that starts with a prompt.
awk '/^    \$ / { is_example = 1 } !/^    / { is_example = 0 } is_example { print substr($0, 5) }' \
  "$example/../README.md" > shown
expect_text shown '$ out/stow apply'

sed -n 's/^\$ //p' shown | while read -r command; do
  echo "\$ $command"
  expect_exit 0 eval "$command" 2>&1
done > printed
diff shown printed
