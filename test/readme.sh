#!/bin/sh
# Runs each example in README.md that starts with "$ ", and compares its output with what's shown.
set -eu

project=$(dirname "$0")/..
cp -R "$project/examples" examples
ln -s "$PROGRAM" orient

# An example runs from its command to the next line of prose. Blank lines at its end don't count.
awk '
  /^    \$ / { count++; print substr($0, 7) > (count ".command"); is_inside = 1; next }
  /^[^ ]/ { is_inside = 0 }
  is_inside { print substr($0, 5) > (count ".shown") }
' "$project/README.md"

for command in *.command; do
  shown=$(cat "${command%.command}.shown")
  printf '%s\n' "$shown" > expected
  sh "$command" > out 2>&1 || test $? = 1  # 1 means that some core needs work.
  diff expected out || { echo "README.md is wrong about: $(cat "$command")"; exit 1; }
done
