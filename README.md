# referee

Makes console togyzkumalak programs play each other on Linux. It runs each on a pseudo-terminal, poses as its human opponent, translates its board and runs its clock. It knows none of the rules of play: when two programs' accounts of a game differ, it stops, and sets the game aside for the teacher.

## Running it
    stet release -o out/referee
    out/referee check examples/aru.json
    out/referee play examples/aru.json examples/bek.json examples/dana.json --openings examples/openings.txt --out results

Each program needs a profile, which says how to start it and how it draws its board: see [PROFILES.md](PROFILES.md). A profile can run any command, so read one before you use it. The three examples need Python 3, and Dana has a mistake in its rules for the referee to find.

- `check` plays a program against itself and prints the record, to try a profile.
- `play` has every two programs play each opening from both sides. In the folder it saves `standings.txt` and a record of each game, such as `game-001.txt`. A disputed game's record goes in `disputed/`, with the first disputed position as each program showed it.
- `--openings` names a file with one opening on each line: the pits that are played, as in `7 9`, or `start` for none. Without it, games begin at the starting position.
- `--time` is each program's time for a whole game (5m). `--patience` is how long to wait for a program that's off the clock or out of time (10s).

It exits with 1 if a check fails, with 2 for bad input or a program that can't be started, and with 3 if it can't write the results.

## What's proved
- A move is accepted only if both programs showed the same position, and that position has 162 stones. Reading positions from the screens, which includes turning the boards round, is only tested.
- A move that the opponent doesn't confirm makes the game disputed, and nothing changes a game once it's disputed or over.
- A result stands only if both programs announced it, or the loser was late, hung, crashed or resigned in its own turn.
- The schedule has each opening exactly once from each side for every two programs, and no other games. Playing through it is only tested.
- A program's points are 1 for each win, a half for each draw and nothing for a disputed game. Ranking and printing them are only tested.
- A tournament replaces no file but one that it created. That says nothing about the programs that it runs.

## What's only tested
Besides the above: relaying moves, the clocks, the records, stopping the programs, and saving results when the disk fails or two runs start at once. The scripts in test/ play on real pseudo-terminals, with programs that scroll, draw in place, hang, crash and flood. They're all stand-ins, and none of the school's own programs has been tried. Profiles and openings are checked when they're read.
