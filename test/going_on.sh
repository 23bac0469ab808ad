#!/bin/sh
# Kills a tournament, and goes on with it under another name and from another folder.
set -eu
. "$(dirname "$0")/helpers.sh"

# As White this resigns, or hangs if it's told to.
mkdir -p school/programs school/profiles elsewhere
cat > school/programs/program <<'END'
#!/bin/sh
echo '9 9 9 9 9 9 9 9 9 0 9 9 9 9 9 9 9 9 9 0'
if [ "$1" = black ]; then printf 'Move? '; read -r move; exit; fi
if [ -e hang ]; then mv hang hung; sleep 30; fi
echo 'I resign'
END
chmod +x school/programs/program

# A program runs in the folder of the link to its profile.
for name in a b c; do
  ln -s "../profiles/$name.json" school/programs/
  profile "$name" '["./program"]' > "school/profiles/$name.json"
done

cd school
expect_exit 0 "$PROGRAM" play programs/*.json --out whole

# These paths go through the folder that's then renamed.
mkdir monday
(cd monday && "$PROGRAM" play ../programs/*.json --out . --games 2 > ../out)
mv monday tuesday
cd ../elsewhere

touch ../school/programs/hang
"$PROGRAM" resume ../school/tuesday > killed &
referee=$!
await test -e ../school/programs/hung
expect_exit 2 "$PROGRAM" replay ../school/tuesday
expect_text err 'in use'
kill -KILL "$referee"
wait "$referee" || true

expect_exit 0 "$PROGRAM" replay --program a ../school/tuesday
expect_text out 'No games to play.'
expect_exit 0 "$PROGRAM" --patience 20s resume --games 9 ../school/tuesday
expect_text out 'Game 3 of 6: a - c: 0-1 (a resigned)'
cmp ../school/whole/standings.txt ../school/tuesday/standings.txt
[ "$(ls -A ../school/whole)" = "$(ls -A ../school/tuesday)" ]
