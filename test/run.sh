#!/bin/sh
set -e
# Runs the built program, $PROGRAM, on the example, whose panel can't be placed.

code=0
"$PROGRAM" "$(dirname "$0")/../examples/meeting.json" > out || code=$?
cat out
test "$code" = 1
test "$(grep -c '^2027-03-' out)" = 4
grep -qF 'Open data panel: no slot is within the allowed hours for Ben and Ravi together' out

# With a start every quarter of an hour, it takes more than the default effort to search in full.
sed 's/"every": 30/"every": 15/' "$(dirname "$0")/../examples/meeting.json" > finer.json
"$PROGRAM" finer.json | grep -qF 'A higher --effort may find a fuller or fairer one.'
"$PROGRAM" --effort 200000000 finer.json | grep -qF 'No program is better.'

# A plan that can't be written has its own exit code.
if [ -e /dev/full ]; then
  code=0
  "$PROGRAM" "$(dirname "$0")/../examples/meeting.json" > /dev/full 2> errors || code=$?
  test "$code" = 3
  grep -q '^fair-hours: the output is incomplete' errors
fi

# A reader that has gone ends the command by the usual signal.
python3 - "$(dirname "$0")/../examples/meeting.json" <<'END'
import os, signal, subprocess, sys
reader, writer = os.pipe()
os.close(reader)
run = subprocess.run([os.environ["PROGRAM"], sys.argv[1]], stdout=writer)
assert run.returncode == -signal.SIGPIPE, run
END
