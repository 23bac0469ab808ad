# referee

The referee runs tournaments between console togyzkumalak programs on Linux, so that a school can compare them. Each program expects a human opponent, so the referee poses as one: it reads the program's board from a terminal, types in the other program's move, and runs both clocks. It saves a record of each game, and the standings.

It knows none of the rules of play. A move counts only when both programs show the same position after it, with all 162 stones. When they disagree, the game scores for neither, and is set aside for the teacher with what each program showed.

## Running a tournament
This example plays the three programs in examples/, which need Python 3. One of them, Dana, has a mistake in its rules for the referee to find. Run the commands from this folder.

**1. Build the referee,** and copy the examples, since Dana is going to be mended.

    stet release -o out/referee
    cp -r examples class

**2. Check a profile.** Each program has a profile, which says how to start it and how it draws its board. [PROFILES.md](PROFILES.md) shows how to write one. A profile can run any command, so read it before you use it. This plays Aru against itself, and prints the records:

    out/referee check class/aru.json

**3. Play.** Every two programs play each opening from both sides, which makes twelve games here. Six are played in one lesson, and the rest in the next.

    out/referee play class/aru.json class/bek.json class/dana.json --openings class/openings.txt --out class/results --games 6
    out/referee resume class/results

The folder `class/results` now has `standings.txt`, and a record of each game, such as `game-001.txt`. The records of games that were set aside are in `disputed/`.

**4. Read a dispute.** Games 3, 4, 10 and 11 are set aside, and all are Dana's. `class/results/disputed/game-003.txt` says:

    The dispute began at move 10, Black's pit 9: the programs show different positions.

    Aru (White) showed this, with 162 stones, and asked for a move:
      pit   9   8   7   6   5   4   3   2   1  store
    Black   0  12   1  11  11  12  13   2   X     36
    White   3   2   3  13  13  13   2   0   0     15
      pit   1   2   3   4   5   6   7   8   9

    Дана (Black) showed this, with 162 stones, and asked for a move:
      pit   9   8   7   6   5   4   3   2   1  store
    Black   0  12   1  11  11  12  13   2   X     39
    White   X   2   3  13  13  13   2   0   0     15
      pit   1   2   3   4   5   6   7   8   9

**5. Mend the program.** Dana has made a tuzdyk of pit 1, though White's has the same number. Give it the rules that the others use:

    sed -i 's/board = Board()/board = rules.Board()/' class/dana.py

**6. Replay the games that were set aside.**

    out/referee replay class/results

That prints:

    Game 3 of 12, attempt 2: Aru - Дана: 0-1
    Game 4 of 12, attempt 2: Дана - Aru: 1-0
    Game 10 of 12, attempt 2: Дана - Aru: 1-0
    Game 11 of 12, attempt 2: Bek - Дана: 0-1

    Place  Program  Points  Won  Drawn  Lost  Set aside
        1  Дана        7.0    7      0     1          0
        2  Bek         5.0    5      0     3          0
        3  Aru         0.0    0      0     8          0

Only a game's latest attempt counts. Game 3's new record is `game-003-2.txt`, and its first stays in `disputed/`.

## Commands and options
| Command | What it does |
|-|-|
| `check PROFILE` | It plays a program against itself. If the profile has `openings`, and that game ends in a result or a resignation, it then plays one after an opening. The check passes only if both sides announce the same result in each game. |
| `play PROFILE... --out FOLDER` | It plays a tournament, and saves it in a new or empty folder. |
| `resume FOLDER` | It plays a tournament's unplayed games, in order. |
| `replay FOLDER` | It plays each game that's set aside once more, from its beginning. A forfeit has scored, so it isn't replayed. |

| Option | What it does |
|-|-|
| `--openings FILE` | It gives `play` a file with one opening on each line: the pits that are played, as in `7 9`, or `start` for none. Without it, games begin at the starting position. For more games, list an opening more than once. |
| `--games N` | It stops `play`, `resume` or `replay` after N games. |
| `--program NAME` | It makes `replay` take only that program's games. |
| `--time 5m` | It sets each program's time for a whole game, which is five minutes by default. A tournament keeps it. |
| `--patience 10s` | It sets how long to wait for a program that's off the clock or out of time, which is ten seconds by default. A tournament keeps it, though it may be given again for one run. |
| `--stop-at-82` | It ends a game once a store has 82 stones. Only `play` takes it, and the tournament keeps it. |

The referee exits with 1 if a check fails, with 2 for bad input, a tournament that can't go on or a program that can't be started, and with 3 if it can't write the results.

### Stopping at 82 stones
A side with 82 stones in its store can't be caught. Some programs stop there, and others play on until a row is empty. Give `play` the option `--stop-at-82` if any of yours plays on. Without it, 82 stones mean nothing to the referee, so most games between the two kinds are set aside because "the programs disagree about the end of the game", and two that play on use up the lesson. Leave it out if you want to look for mistakes in how they play the rest of a game.

The game then ends at the first move after the opening that leaves a store with 82 or more, whoever made it, and the result reads `1-0 (Aru has 84 stones)`. The move has to be made in time, and both programs have to show the same position after it. Neither has to announce the win, and once it has shown the move, either may reply, resign, hang, crash or wipe its screen, within a few [limits](LIMITS.md#stopping-at-82-stones). If both end the game at that move, or it ends sooner, it's judged as usual.

### Going on later
After Ctrl-C, a kill or a failed write, just run `resume` or `replay`. If `play` was stopped before it had saved anything, run that again. Only one run can use a folder at a time.

The folder's `tournament.json` holds the openings, the clocks, the results and where the profiles are. The folder may be renamed or moved, but the profiles are read afresh, so they have to stay where they are and give the same names. As a profile can run any command, only go on with a folder that you trust.

Don't edit, move or remove a record, or edit `tournament.json`. The tournament is refused as damaged until that file is put back.

## Limits
The referee knows a program only by what it prints. Some ways of drawing or ending a game get a correct program's games set aside, a wrong profile can cost a program a forfeit, and a few mistakes at the end of a game can go unnoticed. [LIMITS.md](LIMITS.md) lists them all by what you see, with what you can do about each.

## What's proved
The judging of a game is proved for the boards, moves and endings that the referee has read. Reading them from a screen, turning the board round and timing a turn are only tested, so a board that's missed or misread can still give a wrong result.

- A move is accepted only if both programs showed the same position, with 162 stones.
- After the opening, a move that's finished in time is accepted whenever the opponent's first new board agrees with it in that way, unless a final count is wrong. If such a move isn't accepted, the game is set aside with what each program showed.
- An announced result scores only if both programs give the same one, and each one's last board has 162 stones. If both draw the last move and then a final count, the counts have to agree.
- A program forfeits only if it's late, hangs, crashes or resigns.
- A game is only won at 82 with `--stop-at-82`, by the side that has the stones, on a board that both programs showed. With that option, no game goes on from such a move after its opening.
- A game's moves begin with its opening, or else it's set aside.
- A game that would go on is set aside when a position comes up for the fifth time with the same side to move.
- Nothing changes a game once it's over or set aside.

The running of a tournament is proved for one run at a time.

- Every two programs are scheduled to play each listed opening exactly once from each side.
- A run that finishes has played just the games that it was asked for, with their scheduled programs, colors, opening and time. It plays no game twice, and none that has scored.
- A game counts only once its record is saved, and by its latest attempt. A win gives one point, a draw a half, and a disputed game none.
- The referee changes, moves and removes no record, and replaces only `standings.txt` and `tournament.json`. That says nothing about the programs that it runs.

## What's only tested
- **Playing a game.** Tests check that each program gets the right keys, that its clock is right, and that it's stopped afterward. They also check that a win at 82 or a final count is kept when the screen is wiped, and that the verdict and the moves reach the tournament unchanged.
- **Writing the results.** Tests check the text of the records and the standings, the ranking, and the reason that's given for each kind of dispute.
- **Going on later.** Tests check that the options reach each run, that the profiles are found again, and that a tournament played in pieces ends like one played at once. They try signals, kills, power cuts, failed writes, runs that start at once, and each refusal.

Whole games, series of runs, the standings, patterns and blank marks are compared with plain models on generated inputs. The scripts in test/ play on real terminals, with programs that scroll, draw in place, hang, crash and flood. They're all stand-ins, and none of the school's own programs has been tried.

Some things are checked on every run instead. Profiles and openings are checked as they're read, and a saved tournament and its records are checked against their checksums, which catch accidents but not forgery.

## Changing the program
[NOTES.md](NOTES.md) has the rules that must always hold, and the finer rules that this page leaves out. A program's output passes through these files in src/:

| File | Its job |
|-|-|
| player.stet | It runs a program and its clock, while watch.stet looks out for 82 stones. |
| screen.stet, reader.stet | They find the boards, moves and questions in its output. |
| showing.stet | It decides which of those boards count, and makes a turn of them. |
| proposal.stet, game.stet | They compare the two programs' turns, and judge the game. The claims are on `Game.hear`, and game_rules.stet spells them out. |
| referee.stet, tournament.stet | They play one game, and one run of a tournament. |

The tests of whole commands are in src/end_to_end/. Before a change lands, run `stet prove --thorough` and `stet test --thorough --scripts`.
