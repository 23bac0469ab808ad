#!/bin/sh
# Plays the example programs against each other on real pseudo-terminals.
set -eu
. "$(dirname "$0")/helpers.sh"

cp "$examples/dana.json" "$examples/dana.py" "$examples/rules.py" .
expect_exit 0 "$PROGRAM" play "$examples/aru.json" "$examples/bek.json" dana.json \
  --openings "$examples/openings.txt" --out results
cat out

# The first disputed position is the one at which Dana's mistake shows.
expect_text results/disputed/game-003.txt "The dispute began at move 10, Black's pit 9"
expect_text results/disputed/game-003.txt "They differ in White's pit 1, Black's store."

# Every accepted position has to be the one that the rules give for the recorded moves, and those
# have to begin with the opening that the record names.
PYTHONPATH=$examples python3 -B - results/game-*.txt results/disputed/game-*.txt <<'END'
import re
import sys
from itertools import permutations

from rules import Board

assert len(sys.argv[1:]) == 12
games = []
for path in sys.argv[1:]:
    text = open(path, encoding="utf-8").read()
    board = Board()
    opening, white, black = re.search(r"Opening: (.*)\nWhite: (.*),.*\nBlack: (.*),", text).groups()
    games.append((opening, white, black))
    moves = re.findall(r"^ +\d+  (?:White|Black) +(\d)  (.*)$", text, re.MULTILINE)
    assert opening == "start" or " ".join(pit for pit, _ in moves).startswith(opening), path
    for pit, recorded in moves:
        board.play(int(pit) - 1)
        rows = [
            " ".join("X" if board.tuzdyks[1 - side] == at else str(count) for at, count in enumerate(pits))
            + f" ({board.stores[side]})"
            for side, pits in enumerate(board.pits)
        ]
        assert recorded == " / ".join(rows), (path, recorded, rows)
    lead = board.lead(0)
    result = "1-0" if lead > 0 else "0-1" if lead < 0 else "1/2-1/2"
    assert f"Result: {result if board.is_over() else 'set aside'}" in text, path

pairs = list(permutations(["Aru", "Bek", "Дана"], 2))
assert sorted(games) == [(opening, *pair) for opening in ["7 9", "start"] for pair in pairs], games
END

# Once Dana is mended as README.md says, its four disputed games score.
sed -i 's/board = Board()/board = rules.Board()/' dana.py
cksum results/game-*.txt results/disputed/game-*.txt > before
expect_exit 0 "$PROGRAM" replay results
cat out
[ "$(grep -c ' (attempt 2)$' results/standings.txt)" = 4 ]
[ "$(grep -c 'set aside:' results/standings.txt)" = 0 ]
cksum $(cut -d ' ' -f 3 before) | cmp - before
