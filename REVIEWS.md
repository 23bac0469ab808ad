# Reviews
Bugs 1, 2, 3, 6 and 9 have since been mended. The owner has left the rest, and the questions, as limits, which README.md and PROFILES.md give.

## 2027-01-08, at bd41c6d
Tried on the built program, with stand-ins on real terminals:
- 345 random legal games that reach 82 stones, against known results and lengths. The programs scrolled or drew in place, and at 82 they stopped, played on, resigned, hung, quit or crashed, leaving the board on the screen. All were right.
- README.md's round, late moves, odd clocks and 600 streams of random terminal codes. Nothing was wrong, and nothing panicked.
- A tournament of 360 games that was stopped by a signal or a kill 142 times, which ended with the same standings as one played at once. Also two runs at once, one through a link, one tournament inside another, and files cut short. Nothing was wrong.
- Other ways to draw and end a game, and the gaps that README.md and NOTES.md name, which found what follows.

### Bugs
Each input is an edited copy of examples/. A "final count" moves each row's stones to its own store, and draws the board.

**1. With `--stop-at-82`, a program that draws in place loses a game that it has won, if its board then leaves the screen.** This Bek names and draws its winning move, waits a second, and dies of an ordinary Python error:

    cp -r examples class
    sed -i 's|"White wins" if .*|""); curses.napms(1000); 1 / 0|' class/bek.py
    tmp/main play class/aru.json class/bek.json --out class/results --stop-at-82

- Right: `0-1 (Bek has 83 stones)` and `1-0 (Bek has 82 stones)`, as with `os._exit(1)` in place of the error. The ticket and README.md say that a crash or a hang after that move makes no difference.
- Seen: `1-0 (Bek crashed)` and `0-1 (Bek crashed)`. Aru gets both points, the record lacks the winning move, and a forfeit can't be replayed.
- If Bek clears its screen and waits for a key instead, it loses both games on time. If it clears it and quits, or clears it and announces its win, they're set aside.
- So is a game in which this Bek shows its opponent's move to 82 for a second before the error: Dana, mended as in README.md, as White.

**2. A game scores although the two programs draw different final counts.** Two copies of Aru play the opening `1`, with no option. At the end, each prints its result, then draws the last move, and at once a final count. One copy wrongly gives all the remaining stones to the winner, so their last boards have stores of 69 and 93, and of 65 and 97.

- Right: `set aside: the programs show different positions`, as when both print the result last. SPEC.md has the referee stop when the accounts differ, and NOTES.md says "Whatever they both draw has to be the same". README.md's "What can go unnoticed" doesn't cover this.
- Seen: plain `0-1` in both games, so the teacher never learns of the mistake. It's the same if only the faulty copy prints its result first.

**3. Correct programs are disputed over a board that neither drew.** Take the two rows' labels out of dana.py and dana.json, so that the rows look alike. Have Dana name its move after drawing it, and have both Dana and Aru draw a final count before the result. Play them from the start, with no option.

- Right: Dana wins both games, as it does with the labels left in. Both programs draw the same boards, and PROFILES.md doesn't list this kind of program.
- Seen: both are `set aside: the programs show different positions`. Game 1's record says that at move 51 Dana showed 81 in Black's store and 44 in White's. That's the bottom row of one board and the top row of the next. A blank line between boards doesn't help.

**4. With `--stop-at-82`, a win that both programs show is set aside if the mover draws a board on each side of it.** One copy of Aru draws each of its own moves in two steps, first with the pit emptied, and draws a final count before its result. The other plays on past 82, as in test/stop_at_82.sh. They play the opening `1`.

- Right: in game 2 the first copy wins with 89 stones, as it does with either habit alone. PROFILES.md says that such a game "just needs both to draw the position after that move", and the ticket ends the game there. NOTES.md's "its first or its last" is narrower than both.
- Seen: `set aside: the programs show different positions`. The record gives the half-made move, with 161 stones, as the winner's account.

### For the owner to decide
These follow README.md or NOTES.md, and each was seen.
- **A beaten program can avoid its loss.** If it resigns, crashes or hangs before drawing its opponent's move to 82, the game is set aside and the winner gets nothing. The ticket says that those make no difference. Should the mover's board be enough, at least against a resignation?
- **A reply after 82 can still change the verdict.** A program that draws in place replies with the pit number of one of the last two moves, and that ends its game. The result is then plain `0-1` without the stones, or set aside if the mover drew a final count. 2 of 1,282 random games that could go on from 82 had such a reply. Without the option, the extra move goes unnoticed, which you've accepted.
- **A mover that asks for a move is judged by its last board.** If it shows 82, draws a final count or a new game's start with no result, and prompts, its win is set aside.
- **A hang after both have shown 82 takes the program's whole clock,** if it's the mover's, or the mover has announced a result. That took 21 s with `--time 20s --patience 1s`, so it would be about five minutes a game by default.
- **Announcing late is worse than never announcing.** A mover that shows 82 in time wins if it then hangs, but loses on time if it announces late and its opponent announces too.
- **A question that a profile leaves out can score.** A program that shows the position and waits at "Press Enter" before its move "ran out of time". Mending the profile doesn't help, since a forfeit isn't replayed.
- **A wrong final count that's drawn a second after the result** goes unnoticed, and the game scores.

## 2027-01-08, a second review, at 7fbb32b
The code hasn't changed, so bugs 1 to 4 are still open. This review looked elsewhere, again with the built program:
- Odd folder names, Windows text files, extreme profiles and clocks, and folders that are moved, copied, removed or written to during a run. Nothing was lost, and nothing panicked.
- `nohup`, a crash that leaves a helper behind, 60 runs in which the referee and its programs were all terminated at once, and the time charged for a million lines of output. Nothing was wrong.
- 408 games, 12 at a time, on terminals of 9 to 132 columns, some with tabs, readline or output a byte at a time. Three were wrongly set aside (bug 11).
- How programs begin, ask questions, read keys and lay out a screen, which found what follows.

### Bugs
None of these gave a point to the wrong program. They set good games aside, or show the teacher a false account. Each begins with a fresh `cp -r examples class`, and has Aru play Bek from the start with no option, unless it says otherwise.

**5. The referee types in a move that nobody made, and reports it as the dispute.** Aru plays on past 82. Bek draws its opponent's move to 82, then a final count and the result, with its previous move still on the screen.

    sed -i 's/while not board.is_over()/while board.moves()/; s/depth=1/depth=3/' class/aru.py
    sed -i '/^    lead = /i\    draw(window, board, last_move, "Thinking...")\n    for s in 0, 1: board.stores[s] += sum(board.pits[s]); board.pits[s] = [0] * 9' class/bek.py

- Right: game 1's dispute begins `after move 137: the programs disagree about the end of the game`, as it does if Bek wipes its old move. README.md says that such a program's last pit "isn't taken for a new move", and gives that reason as the sign to use `--stop-at-82`.
- Seen: Bek's move 136 is typed into Aru again. The record says `at move 138, Black's pit 7: the programs show different positions`, and lists 13 differences, so the teacher looks for a mistake in sowing.

**6. Blank pits are read in the wrong places, and those positions are accepted.** Dana leaves an empty pit blank, and its profile says so.

    sed -i 's/else board.pits\[side\]\[pit\]/& or " "/' class/dana.py
    sed -i 's/"tuzdyk"/"empty": [" "], &/' class/dana.json

- Right: the board is read as drawn, or the profile is refused. PROFILES.md has `empty` for what's drawn in place of 0, and a blank works between Aru's brackets.
- Seen: against Aru, the record says that at move 2 Dana showed White's row as `1 10 … 10 0`, though it drew `0 1 10 … 10` as Aru did. Between two copies of this Dana, the opening `4` scores `1-0` with no warning, and 69 of the record's 96 positions are wrong. The other eight one-move openings are set aside.

**7. A board that's drawn in place is read half redrawn, if the result is written between its rows.** Bek writes its result there, and Aru draws a final count.

    sed -i 's/addstr(8, 2/addstr(3 if "wins" in status else 8, 2/; s/3 + side/2 + 2 * side/; s/addstr(2, 7/addstr(1, 7/' class/bek.py
    sed -i 's/{wt} │",/& "│ {*}",/' class/bek.json
    sed -i '/^    lead = /i\    for s in 0, 1: board.stores[s] += sum(board.pits[s]); board.pits[s] = [0] * 9\n    draw(board, me)' class/aru.py

- Right: Bek wins both games, as it does with the result above or below the board.
- Seen: both are `set aside: the programs show different positions`. Game 1's record says that Bek showed 160 stones, with White's new row and Black's old one, though its last screen there is right. With `--stop-at-82`, against an Aru that plays on, two of this Bek's four losses were set aside too.

**8. Three sample boards in a program's instructions stop it from playing White.**

    sed -i 's/^def main():/&\n    demo = Board()\n    for pit in 6, 8, 3: demo.play(pit); draw(demo, BLACK)/' class/aru.py

- Right: game 1 is `0-1`, as with two samples. Aru draws the starting position after them, which is all that PROFILES.md asks.
- Seen: `set aside: a program wasn't ready to play from the agreed position`, with the first sample as Aru's account.

**9. `{*}` doesn't match the rest of a number or a word.** Aru names its move by two digits, the pit that it's from and the pit where it ends, as in `I play pit 81.`

    sed -i 's/{labels\[pit\]}\./{labels[pit]}{(pit + max(board.pits[me][pit] - 1, 1)) % 9 + 1}./' class/aru.py
    sed -i 's/{pit}\./{pit}{*}/' class/aru.json

- Right: Bek wins both games, as it does if Aru writes `8-1`. PROFILES.md says that "`{*}` matches any text".
- Seen: both are `set aside: a program didn't name a move, show it and ask for the next`. Nor does `I w{*}` match `I win!`.

**10. A question is answered again and again if a spinner follows it.** Before each move, Aru asks `Press any key for my move `, and reads one key without echo. It then shows `|`, `/` and `-` on that line for 50 ms each, with a backspace after each. The profile answers with a space.

- Right: one space for each question, and Bek wins both games, as it does with dots for the spinner.
- Seen: the extra spaces get into the next move, which Aru refuses. Both games are `set aside: a program didn't show the position after a move that was typed`.

**11. A board isn't read if it's written over a line that had wrapped.** Aru begins with one line of 190 characters. It draws each board from the top left (`ESC [H`), with each line padded to 80 columns and ended by a newline, and then clears below it (`ESC [J`).

- Right: Bek wins both games, as it does with a short first line.
- Seen: both are set aside, though the record's last screen has just the right board and the prompt. Dana's board is missed too if it imports `readline`, and its prompt and the typed move exactly fill a row, as with `"columns": 19`.

### For the owner to decide
Each was seen. The first three are correct programs that PROFILES.md doesn't list under "Programs that can't be refereed".
- **A full-screen program whose screen doesn't change at the `wait` key** sends nothing, so it "never asked for a move". Without the "Changing sides" line in bek.py, Bek's games are set aside whenever it has to wait after an opening. `check` finds this.
- **A program that drops typed-ahead keys before reading each one** never gets its Enter, since the keys are all typed at once. A common Python `getch`, with `tty.setraw(0)` and `os.read(0, 1)`, does that. No field slows the typing.
- **A question that's asked while a program waits isn't answered,** though PROFILES.md says "at any time". An Aru that offers a hint after a second at its prompt gets Bek's move as the answer, if Bek thinks that long.
- **A result can contradict the board.** If both programs name the wrong winner, `1-0` scores with 83 stones in Black's store, with no warning, even with `--stop-at-82`.
- **Resigning at the last move avoids the loss.** Without the option, if the winner announces its win, and the loser shows the same board and says "I resign", they "disagree about the end of the game".
- **Wrong `play` keys in a profile can score.** With `"go"` for `"go\r"`, Aru "ran out of time" after an opening, and a forfeit isn't replayed. `check` finds this.
- **A referee that's frozen charges the program that's to move.** After `kill -STOP` and `kill -CONT` 13 s apart, with `--time 12s`, an Aru that takes 0.2 s a move "ran out of time". NOTES.md covers only Ctrl-Z.
