#!/bin/sh
# Runs the built program, $PROGRAM, on the example. If a case fails, its name is the last printed.
set -e
top="$(dirname "$0")/.."
example="$top/examples/meeting.json"

the_example_holds_all_but_its_panel() {
  code=0
  "$PROGRAM" "$example" > out || code=$?
  cat out
  test "$code" = 1
  test "$(grep -c '^2027-03-' out)" = 4
  grep -qF 'Open data panel: no slot is within the allowed hours for Ben and Ravi together' out
}

the_readme_shows_what_the_example_prints() {
  sed -n '/^```text$/,/^```$/{p;/^```$/q;}' "$top/README.md" | sed '1d;$d' > shown
  "$PROGRAM" "$example" | diff shown -
}

finer_starts_take_more_than_the_default_effort_to_search_in_full() {
  sed 's/"every": 30/"every": 15/' "$example" > finer.json
  "$PROGRAM" finer.json | grep -qF 'A higher --effort may find a fuller or fairer one.'
  "$PROGRAM" --effort 200000000 finer.json | grep -qF 'No program is better.'
}

a_plan_that_cannot_be_written_has_its_own_exit_code() {
  [ -e /dev/full ] || return 0
  code=0
  "$PROGRAM" "$example" > /dev/full 2> errors || code=$?
  test "$code" = 3
  grep -q '^fair-hours: the output is incomplete' errors
}

a_reader_that_has_gone_ends_the_command_by_the_usual_signal() {
  python3 - "$example" <<'END'
import os, signal, subprocess, sys
reader, writer = os.pipe()
os.close(reader)
run = subprocess.run([os.environ["PROGRAM"], sys.argv[1]], stdout=writer)
assert run.returncode == -signal.SIGPIPE, run
END
}

for name in \
  the_example_holds_all_but_its_panel \
  the_readme_shows_what_the_example_prints \
  finer_starts_take_more_than_the_default_effort_to_search_in_full \
  a_plan_that_cannot_be_written_has_its_own_exit_code \
  a_reader_that_has_gone_ends_the_command_by_the_usual_signal
do
  echo "Case: $name"
  "$name"
done
