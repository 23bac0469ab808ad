# referee

Makes console togyzkumalak programs play each other on Linux. It runs each on a pseudo-terminal, poses as its human opponent, translates its board and runs its clock. It knows none of the rules of play: when two programs' accounts of a game differ, it stops, and sets the game aside for the teacher.

## Running it
    stet release -o out/referee
    out/referee check examples/aru.json
    out/referee play examples/aru.json examples/bek.json examples/dana.json --openings examples/openings.txt --out results
    out/referee resume results
    out/referee replay results

Each program needs a profile, which says how to start it and how it draws its board: see [PROFILES.md](PROFILES.md), which also lists the kinds of program that can't be refereed. A profile can run any command, so read one before you use it. The three examples need Python 3, and Dana has a mistake in its rules for the referee to find.

- `check` plays a program against itself and prints the record, to try a profile. If the profile has `openings`, and that game ends in a result or a resignation, it then plays one after an opening. It passes only if both sides announce the same result in each game.
- `play` has every two programs play each opening from both sides. In the folder it saves `standings.txt` and a record of each game, such as `game-001.txt`. A disputed game's record goes in `disputed/`, with the first disputed position as each program showed it.
- `resume` plays a tournament's unplayed games, in order.
- `replay` plays each game that's set aside once more, from its beginning. With `--program NAME` it takes only that program's games. A forfeit has scored, so it isn't replayed.
- `--games N` stops a `play`, `resume` or `replay` after N games.
- `--openings` names a file with one opening on each line: the pits that are played, as in `7 9`, or `start` for none. Without it, games begin at the starting position. For more games, list an opening more than once.
- `--time` is each program's time for a whole game (5m). `--patience` is how long to wait for a program that's off the clock or out of time (10s). A tournament keeps both, though `--patience` may be given again for one run.
- `--stop-at-82` ends a game once a store has 82 stones (see below). Only `play` takes it, and the tournament keeps it.

It exits with 1 if a check fails, with 2 for bad input, a tournament that can't go on or a program that can't be started, and with 3 if it can't write the results.

## Stopping at 82 stones
A side with 82 stones in its store can't be caught. Some programs stop there, and others play on until a row is empty. Give `play` the option `--stop-at-82` if any of yours plays on. Without it, most games between the two kinds are set aside because "the programs disagree about the end of the game", and two that play on use up the lesson. Leave it out if you want to look for mistakes in how they play the rest of a game.

The game then ends at the first move after the opening that leaves a store with 82 or more, whoever made it, and the result reads `1-0 (Aru has 84 stones)`. The move has to be made in time, and both programs have to show the same position after it, with 162 stones. Neither has to announce the win, and once it has shown the move, either may reply, resign, hang, crash or wipe its screen, within the limits below. If both end the game at that move, or it ends sooner, it's judged as usual.

| Limit | What you can do |
|-|-|
| A board that's drawn in place has to stand through a pause in the output (`pause_ms`, 20 ms by default). One that's wiped with no pause may be missed, and the winner can then forfeit. | Make the program wait a moment before it wipes the board. |
| A beaten program that resigns, hangs or crashes before it draws the winning move has the game set aside. | Mend it and replay, or judge the game from its record. |
| A win is set aside if the mover prints a board both before and after the winning one, as when it shows its sowing and a final count. | Turn either off, and replay. |
| A win is set aside if the mover goes on to draw a final count, or print a new game's start, and asks for a move with no result. | Make it announce the result first, and replay. |
| A program that draws in place, or repeats old moves, may end its game by a reply from the same pit as one of the last two moves. If the mover announced a result too, that reply is taken for a final count, so the result lacks the stones, or the game is set aside. | Make that program stop at 82. |
| A hang after the winning move can take the rest of that program's clock to notice. | Mend it, or give a shorter `--time`. |
| A mover that shows 82 in time but announces it late loses on time, if its opponent announces too. | Take out its delay, or give a longer `--time`. |

## A whole round
**Play.** This uses a copy of the examples, since Dana is going to be mended. Half the games are played in one lesson, and the rest in the next.

    cp -r examples class
    out/referee play class/aru.json class/bek.json class/dana.json --openings class/openings.txt --out class/results --games 6
    out/referee resume class/results

**Read a dispute.** Games 3, 4, 10 and 11 are set aside, and all are Dana's. `class/results/disputed/game-003.txt` says:

    The dispute began at move 10, Black's pit 9: the programs show different positions.

    Aru (White) showed this, with 162 stones, and asked for a move:
      pit   9   8   7   6   5   4   3   2   1  store
    Black   0  12   1  11  11  12  13   2   X     36
    White   3   2   3  13  13  13   2   0   0     15
      pit   1   2   3   4   5   6   7   8   9

    Дана (Black) showed this, with 162 stones, and asked for a move:
      pit   9   8   7   6   5   4   3   2   1  store
    Black   0  12   1  11  11  12  13   2   X     39
    White   X   2   3  13  13  13   2   0   0     15
      pit   1   2   3   4   5   6   7   8   9

**Mend.** Dana has made a tuzdyk of pit 1, though White's has the same number. Give it the rules that the others use:

    sed -i 's/board = Board()/board = rules.Board()/' class/dana.py

**Replay.** `out/referee replay class/results` prints:

    Game 3 of 12, attempt 2: Aru - Дана: 0-1
    Game 4 of 12, attempt 2: Дана - Aru: 1-0
    Game 10 of 12, attempt 2: Дана - Aru: 1-0
    Game 11 of 12, attempt 2: Bek - Дана: 0-1

    Place  Program  Points  Won  Drawn  Lost  Set aside
        1  Дана        7.0    7      0     1          0
        2  Bek         5.0    5      0     3          0
        3  Aru         0.0    0      0     8          0

Only a game's latest attempt counts. Game 3's new record is `game-003-2.txt`, and its first stays in `disputed/`.

## Going on later
After Ctrl-C, a kill or a failed write, just run `resume` or `replay`. If `play` was stopped before it had saved anything, run that again.

The folder's `tournament.json` holds the openings, the clocks, the results and where the profiles are. The folder may be renamed or moved, but the profiles are read afresh, so they have to stay where they are and give the same names. As a profile can run any command, only go on with a folder that you trust.

Don't edit, move or remove a record, or edit `tournament.json`. The tournament is refused as damaged until that file is put back. A second run in the same folder is refused too, though on a network disk one from another machine may not be.

## What can go unnoticed
These can score at the end of a game. To find them, play each program to the end by hand, and read the records' final positions.
- An extra move that looks like an old one. If both programs announce a result, and one draws in place or repeats old moves, the pit of either of the last two moves isn't taken for a new move of its own.
- A result that contradicts the board, if both programs announce it, even with `--stop-at-82`.
- A mistake on a board that only one program draws, unless it's that program's last board and doesn't have 162 stones.
- A wrong final count that isn't read as the last board: one that comes more than half a second after the result, is followed by any board but the starting position, or is drawn in place and wiped with no pause. Have the program draw its count before its result, and leave it there.

## Forfeits that aren't the program's fault
These read "ran out of time". A forfeit isn't replayed, so run `check` on each profile first. If one has scored, mend the cause and `play` into a new folder.
- The profile leaves out a question, such as "Press Enter", at which the program waits before its move. Add it to `answers`.
- The profile's `play` keys for an opening are wrong, as with `go` for `go\r`.
- The referee itself was frozen, as by `kill -STOP`, while a program was to move. To take a break, use Ctrl-C and then `resume`.

## What's proved
**Judging a game.** These rules are proved for the boards, moves and endings that the referee has read. Reading them from a screen, turning the board round and timing a turn are only tested. A board that's missed or misread can still give a wrong result, as in the limits above and in PROFILES.md.

Moves:
- A program that has to wait for its first move is ready exactly if it asks for one, and its last board, if it draws any, is the agreed position.
- A move is accepted only if both programs showed the same position, with 162 stones.
- If a program names a move, draws it and asks for the next in time, the move is accepted whenever its last board and the opponent's first new one agree in that way. An opening's move is accepted whenever their last boards agree on a new position, and both ask for the next move.
- If such a move isn't accepted, the game is set aside, with each program's board and how its turn ended. After the opening, the reason that's given for this is proved too. The reasons for other disputes are only tested.

Endings:
- A result stands if both programs announce it after an accepted move, and the opponent hasn't made another move first. It never stands unless each one's last board has 162 stones. The only other results are a forfeit and a win at 82 stones.
- If both draw the last move and then a final count, they have to agree on each, wherever their results come. A program's final count is its last board, if that isn't the move.
- A program that has to move forfeits exactly if it finishes its move late, or if it hangs, crashes or resigns after showing the position that it has to move from, and nothing newer. Any other failure to move sets the game aside. The next rule is the one exception.
- With `--stop-at-82`, a move wins at 82 exactly if it's named and drawn in time, both programs show the same position with 82 or more in a store and 162 in all, and they don't both end the game there. Only some boards count for this: the opponent's first new one, and the mover's last. If the mover doesn't ask for another move, so do its first and any that stood in place through a pause. It doesn't matter how late the mover's turn ends. No other late or unfinished move is accepted.
- Putting a wiped win back in a turn adds no board or move that wasn't seen. That it's always put back is only tested.
- A game that would go on is set aside when a position comes up for the fifth time with the same side to move, and not for an earlier repetition.
- Nothing changes a game once it's set aside or over.

**Running a game.** It's only tested that the right program gets the right keys and is listened to, and that the verdict and the moves after the opening reach the tournament unchanged. These are proved:
- A game's accepted moves begin with its opening, and it's set aside unless all of the opening was accepted.
- With `--stop-at-82`, no move is accepted after the first one past the opening that leaves a store with 82 or more.
- A game is only won at 82 with that option, after its opening, and by the side whose store has the stated number after the last move.
- Every turn that's read is judged as it was read.

**Running a tournament.** These rules are proved for one run. It's only tested that the command line's options reach that run, that what one run saves is what the next reads, and that the right profiles are found again.
- The schedule has each listed opening exactly once from each side for every two programs, and no other games.
- A run that finishes has played just the unplayed games, or just those that are set aside (one program's, if it's named), in order and up to `--games`. Each has its scheduled programs, colors, opening and time, and the tournament's `--stop-at-82`. No run plays a game twice, or one that has scored.
- Each attempt's record is made from that game and the opening that was played. The run counts it only once the record is saved, by the outcome that it was given, and changes no other game. The table is made from each played game's latest attempt. The text of both is only tested.
- A program's points are 1 for each win, a half for each draw and nothing for a disputed game. Ranking them is only tested.
- The referee changes, moves and removes no record, and replaces only `standings.txt` and `tournament.json`. That says nothing about the programs that it runs.

## What's only tested
Besides the above: stopping the clocks at 82 stones, keeping a final count that's wiped, stopping the programs, signals, the refusals, runs that start at once, and going on after a kill, a power cut or a failed write. So is the rule that a tournament played in pieces ends like one played at once. Whole games with their clocks, series of runs, the standings, the matching of patterns and the refusal of blank marks are compared with plain models, on generated inputs. The scripts in test/ play on real pseudo-terminals, with programs that scroll, draw in place, hang, crash and flood. They're all stand-ins, and none of the school's own programs has been tried.

## What's checked at run time
Profiles and openings are checked when they're read, and the results folder has to be empty when a tournament begins. When it goes on, `tournament.json` and every record are checked against their checksums, which catch accidents but not forgery.
