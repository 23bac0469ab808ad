#!/bin/sh
# A program waits while the referee reads its output, so slow reading goes on the program's clock.
set -eu
. "$(dirname "$0")/helpers.sh"

cat > counter.sh <<'END'
echo '9 9 9 9 9 9 9 9 9 0 9 9 9 9 9 9 9 9 9 0'
if [ "$1" = white ]; then seq -f 'Thinking %.0f' 300000 | tr '\n' '\r'; printf '\nI resign\n'; fi
printf 'Move? '
read move
END

profile Counter '["sh", "counter.sh"]' '"rows": 100,' > plain.json
profile Counter '["sh", "counter.sh"]' '"rows": 100, "drawn": ["Thinking {*}"],' > in_place.json

python3 -B - <<'END'
import os
import subprocess


def processor_time(profile):
    before = os.times().children_user
    run = subprocess.run([os.environ["PROGRAM"], "check", profile], capture_output=True)
    assert b"Result: 0-1 (Counter resigned)" in run.stdout, run
    return os.times().children_user - before


plain, in_place = processor_time("plain.json"), processor_time("in_place.json")
assert in_place < 4 * plain, f"a counter took {in_place:.2f} s to read as a cue, and {plain:.2f} s otherwise"
END
