#!/bin/sh
# Plays the example programs, which stop at 82 stones, against copies that do something else there.
set -eu
. "$(dirname "$0")/helpers.sh"

for kind in stops plays_on hangs crashes raises; do cp -r "$examples" "$kind"; done
sed -i 's/return max(self.stores) > 81 .*/return not self.moves()/' plays_on/rules.py

# Each still chooses the same moves up to there.
sed -i 's/or after.is_over():/or after.is_over() or max(after.stores) > 81:/' plays_on/rules.py

# These draw the last board, and then fail to announce the result.
fail_with() {
  sed -i "s/print(\"I win!\" .*/$2/" "$1/aru.py"
  sed -i "s/\"White wins\" if .*/\"\"); $2/" "$1/bek.py"
}

fail_with hangs 'import time; time.sleep(60)'
fail_with crashes 'import os; os._exit(1)'

# Python's error message scrolls Bek's board off the screen.
fail_with raises 'import time; time.sleep(1); raise ValueError'

moves() { sed -n '/^Move /,$p' "$1"; }

# Bek draws in place, and wins.
expect_exit 0 "$PROGRAM" play stops/aru.json stops/bek.json --out usual --games 1

# Plays these kinds of Aru and Bek. The game has to be the usual one, but for the result's words.
expect_stopped() {
  "$PROGRAM" play "$1/aru.json" "$2/bek.json" --out "$1-$2" --stop-at-82 --games 1 --time 5s \
    --patience 5s
  store=$(awk '/^Black /{ print $NF }' usual/game-001.txt)
  expect_text "$1-$2/game-001.txt" "Result: 0-1 (Bek has $store stones)"
  [ "$(moves "$1-$2/game-001.txt")" = "$(moves usual/game-001.txt)" ]
}

expect_stopped plays_on plays_on
expect_stopped plays_on stops
expect_stopped stops plays_on
expect_stopped crashes crashes
expect_stopped hangs hangs
expect_stopped stops raises
