#!/bin/sh
# Tries programs that hang, crash and flood the terminal, and signals to the referee itself.
set -eu
. "$(dirname "$0")/helpers.sh"

# This draws the starting position. As White it then runs its argument, and as Black it waits.
# Either way it ignores a hangup, and leaves behind a process in another session.
cat > program.sh <<'END'
trap '' HUP
setsid sleep 60 &
echo "$$ $!" >> pids
echo '9 9 9 9 9 9 9 9 9 0 9 9 9 9 9 9 9 9 9 0'
if [ "$2" = white ]; then eval "$1"; else printf 'Move? '; fi
exec sleep 60
END

write_profile() { profile "$1" "[\"sh\", \"program.sh\", \"$2\"]" > "$1.json"; }

all_are_gone() {
  for pid in $(cat pids); do
    if [ -d "/proc/$pid" ]; then return 1; fi
  done
}

expect_forfeit() {
  write_profile bad "$1"
  expect_exit 1 "$PROGRAM" check bad.json --time 200ms --patience 2s
  expect_text out "Result: 0-1 (bad $2)"
  all_are_gone || { echo "'$1' left a process running"; exit 1; }
}

expect_forfeit 'kill -SEGV $$' crashed
expect_forfeit 'kill -STOP $$' 'ran out of time'
expect_forfeit 'yes Thinking' 'ran out of time'
expect_forfeit 'cat /dev/urandom' 'ran out of time'

# This asks where the cursor is over and over, and never reads the answers.
expect_forfeit "stty raw -echo; yes \$(printf '\\\\033[6n')" 'ran out of time'

# Starts a tournament, and waits until its first game is over and its second has hung.
start_tournament() {
  write_profile crasher 'exit 1'
  write_profile sleeper 'touch asleep'
  rm -rf results asleep
  "$PROGRAM" play crasher.json sleeper.json --out results --time 30s > out 2> err &
  referee=$!
  await test -e asleep
}

for signal in TERM KILL; do
  start_tournament
  kill -TSTP "$referee"
  kill "-$signal" "$referee"
  code=0
  wait "$referee" || code=$?
  [ "$(kill -l "$code")" = "$signal" ]
  await all_are_gone
  expect_text results/standings.txt 'Unfinished standings, after 1 of 2 games'
  [ "$(echo results/*)" = 'results/game-001.txt results/standings.txt results/tournament.json' ]
done
