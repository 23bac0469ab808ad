#!/bin/sh
# A program waits while the referee reads its output, so slow reading goes on the program's clock.
set -eu

python3 -B - <<'END'
import json
import os
import subprocess

PROGRAM = r"""
echo '9 9 9 9 9 9 9 9 9 0 9 9 9 9 9 9 9 9 9 0'
if [ "$0" = white ]; then seq -f 'Thinking %.0f' 300000 | tr '\n' '\r'; printf '\nI resign\n'; fi
printf 'Move? '
read move
"""


def processor_time(**fields):
    profile = {
        "name": "Counter",
        "command": ["sh", "-c", PROGRAM],
        "as_white": {"arguments": ["white"]},
        "board": [" ".join(f"{{{side}{place}}}" for side in "wb" for place in "123456789s")],
        "prompt": ["Move?"],
        "plays": ["I play {pit}"],
        "resigns": ["I resign"],
        "endings": {},
        "rows": 100,
    }
    with open("counter.json", "w") as file:
        json.dump(profile | fields, file)
    before = os.times().children_user
    run = subprocess.run([os.environ["PROGRAM"], "check", "counter.json"], capture_output=True)
    assert b"Result: 0-1 (Counter resigned)" in run.stdout, run
    return os.times().children_user - before


plain, in_place = processor_time(), processor_time(drawn=["Thinking {*}"])
assert in_place < 4 * plain, f"a counter took {in_place:.2f} s to read as a cue, and {plain:.2f} s otherwise"
END
