# referee

Makes console togyzkumalak programs play each other on Linux. It runs each on a pseudo-terminal, poses as its human opponent, translates its board and runs its clock. It knows none of the rules of play: when two programs' accounts of a game differ, it stops, and sets the game aside for the teacher.

## Running it
    stet release -o out/referee
    out/referee check examples/aru.json
    out/referee play examples/aru.json examples/bek.json examples/dana.json --openings examples/openings.txt --out results

Each program needs a profile, which says how to start it and how it draws its board: see [PROFILES.md](PROFILES.md), which also lists the kinds of program that can't be refereed. A profile can run any command, so read one before you use it. The three examples need Python 3, and Dana has a mistake in its rules for the referee to find.

- `check` plays a program against itself and prints the record, to try a profile. If the profile has `openings`, and that game ends in a result or a resignation, it then plays one after an opening. It passes only if both sides announce the same result in each game.
- `play` has every two programs play each opening from both sides. In the folder it saves `standings.txt` and a record of each game, such as `game-001.txt`. A disputed game's record goes in `disputed/`, with the first disputed position as each program showed it.
- `--openings` names a file with one opening on each line: the pits that are played, as in `7 9`, or `start` for none. Without it, games begin at the starting position. For more games, list an opening more than once.
- `--time` is each program's time for a whole game (5m). `--patience` is how long to wait for a program that's off the clock or out of time (10s).

It exits with 1 if a check fails, with 2 for bad input or a program that can't be started, and with 3 if it can't write the results.

## What can go unnoticed
At the end of a game:
- An extra move that looks like an old one. From a program that draws in place or repeats old moves, the pit of either of the last two moves isn't taken for a new move.
- A mistake on a board that only one program draws, unless it's that program's last board and doesn't have 162 stones.
- A wrong final count that isn't read as the last board: one that comes more than half a second after the result, or is followed by a new game's move without the starting position. A board that's drawn in place is read only at the moments that PROFILES.md gives.

## What's proved
**Judging a game.** These proofs begin with a turn that has been read: its boards and which came last, its move, how it ended and whether it was late. Reading that from a screen, which includes turning the board round, and timing it are only tested.
- A move is accepted only if both programs showed the same position, and that position has 162 stones.
- If a program names a move, shows it and asks for the next in time, the move is passed on, unless the same turn has already ended the game or disputed it. It's then always accepted if the mover's last board and the opponent's first new one agree in that way. At the end of a game, the boards that count are the move and the final count, and the same result from both also needs 162 stones on each one's last board. In an opening, they're each program's last, and both have to ask for the next move.
- If a move that was passed on isn't accepted, the game is disputed, with each program's board and how its turn ended. The reason that's given is proved too, but for any other dispute, including one in an opening, it's only tested. Nothing changes a game once it's disputed or over.
- A program that has to wait passes as ready exactly if it asks for a move, and its last board, if it draws any, is the agreed position.
- A result stands if both programs announce it after an accepted move, and the opponent hasn't made another move first. It never stands unless the last board that each drew has 162 stones. The only other result is a forfeit.
- Unless the same turn has already ended the game or disputed it, a program forfeits exactly if it finishes its move late, or if it hangs, crashes or resigns after showing the position that it has to move from, and nothing newer. Any other failure to move sets the game aside.
- A game that would go on is set aside when a position comes up for the fifth time with the same side to move, and not for an earlier repetition.

**Running a game.** Its accepted moves begin with its opening, and it's set aside unless all of the opening was accepted. Every turn that's read is judged as it was read. It's only tested that the right program gets the right keys and is listened to at each stage, and that the verdict and the later moves are handed to the tournament unchanged.

**Running a tournament.**
- The schedule has each listed opening exactly once from each side for every two programs, and no other games. A tournament that finishes has played just those games, each with its own programs and opening.
- Each game's record is made from that game and the opening that was played, and the standings are made from the outcomes of all the games so far. The text of both is only tested.
- A program's points are 1 for each win, a half for each draw and nothing for a disputed game. Ranking them is only tested.
- The referee replaces no file but one that it created in the same run. That says nothing about the programs that it runs.

## What's only tested
Besides the above: stopping the programs, signals, and saving results when the disk fails or two runs start at once. Whole games with their clocks, the standings and the matching of patterns are compared with plain models, on generated inputs. The scripts in test/ play on real pseudo-terminals, with programs that scroll, draw in place, hang, crash and flood. They're all stand-ins, and none of the school's own programs has been tried.

## What's checked at run time
Profiles and openings are checked when they're read, and the results folder has to be empty when a tournament begins.
