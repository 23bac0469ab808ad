# Reviews

## 2027-01-08, at bd41c6d
Tried on the built program, with stand-ins on real terminals:
- 345 random legal games that reach 82 stones, against known results and lengths. The programs scrolled or drew in place, and at 82 they stopped, played on, resigned, hung, quit or crashed, leaving the board on the screen. All were right.
- README.md's round, late moves, odd clocks and 600 streams of random terminal codes. Nothing was wrong, and nothing panicked.
- A tournament of 360 games that was stopped by a signal or a kill 142 times, which ended with the same standings as one played at once. Also two runs at once, one through a link, one tournament inside another, and files cut short. Nothing was wrong.
- Other ways to draw and end a game, and the gaps that README.md and NOTES.md name, which found what follows.

### Bugs
Each input is an edited copy of examples/. A "final count" moves each row's stones to its own store, and draws the board.

**1. With `--stop-at-82`, a program that draws in place loses a game that it has won, if its board then leaves the screen.** This Bek names and draws its winning move, waits a second, and dies of an ordinary Python error:

    cp -r examples class
    sed -i 's|"White wins" if .*|""); curses.napms(1000); 1 / 0|' class/bek.py
    tmp/main play class/aru.json class/bek.json --out class/results --stop-at-82

- Right: `0-1 (Bek has 83 stones)` and `1-0 (Bek has 82 stones)`, as with `os._exit(1)` in place of the error. The ticket and README.md say that a crash or a hang after that move makes no difference.
- Seen: `1-0 (Bek crashed)` and `0-1 (Bek crashed)`. Aru gets both points, the record lacks the winning move, and a forfeit can't be replayed.
- If Bek clears its screen and waits for a key instead, it loses both games on time. If it clears it and quits, or clears it and announces its win, they're set aside.
- So is a game in which this Bek shows its opponent's move to 82 for a second before the error: Dana, mended as in README.md, as White.

**2. A game scores although the two programs draw different final counts.** Two copies of Aru play the opening `1`, with no option. At the end, each prints its result, then draws the last move, and at once a final count. One copy wrongly gives all the remaining stones to the winner, so their last boards have stores of 69 and 93, and of 65 and 97.

- Right: `set aside: the programs show different positions`, as when both print the result last. SPEC.md has the referee stop when the accounts differ, and NOTES.md says "Whatever they both draw has to be the same". README.md's "What can go unnoticed" doesn't cover this.
- Seen: plain `0-1` in both games, so the teacher never learns of the mistake. It's the same if only the faulty copy prints its result first.

**3. Correct programs are disputed over a board that neither drew.** Take the two rows' labels out of dana.py and dana.json, so that the rows look alike. Have Dana name its move after drawing it, and have both Dana and Aru draw a final count before the result. Play them from the start, with no option.

- Right: Dana wins both games, as it does with the labels left in. Both programs draw the same boards, and PROFILES.md doesn't list this kind of program.
- Seen: both are `set aside: the programs show different positions`. Game 1's record says that at move 51 Dana showed 81 in Black's store and 44 in White's. That's the bottom row of one board and the top row of the next. A blank line between boards doesn't help.

**4. With `--stop-at-82`, a win that both programs show is set aside if the mover draws a board on each side of it.** One copy of Aru draws each of its own moves in two steps, first with the pit emptied, and draws a final count before its result. The other plays on past 82, as in test/stop_at_82.sh. They play the opening `1`.

- Right: in game 2 the first copy wins with 89 stones, as it does with either habit alone. PROFILES.md says that such a game "just needs both to draw the position after that move", and the ticket ends the game there. NOTES.md's "its first or its last" is narrower than both.
- Seen: `set aside: the programs show different positions`. The record gives the half-made move, with 161 stones, as the winner's account.

### For the owner to decide
These follow README.md or NOTES.md, and each was seen.
- **A beaten program can avoid its loss.** If it resigns, crashes or hangs before drawing its opponent's move to 82, the game is set aside and the winner gets nothing. The ticket says that those make no difference. Should the mover's board be enough, at least against a resignation?
- **A reply after 82 can still change the verdict.** A program that draws in place replies with the pit number of one of the last two moves, and that ends its game. The result is then plain `0-1` without the stones, or set aside if the mover drew a final count. 2 of 1,282 random games that could go on from 82 had such a reply. Without the option, the extra move goes unnoticed, which you've accepted.
- **A mover that asks for a move is judged by its last board.** If it shows 82, draws a final count or a new game's start with no result, and prompts, its win is set aside.
- **A hang after both have shown 82 takes the program's whole clock,** if it's the mover's, or the mover has announced a result. That took 21 s with `--time 20s --patience 1s`, so it would be about five minutes a game by default.
- **Announcing late is worse than never announcing.** A mover that shows 82 in time wins if it then hangs, but loses on time if it announces late and its opponent announces too.
- **A question that a profile leaves out can score.** A program that shows the position and waits at "Press Enter" before its move "ran out of time". Mending the profile doesn't help, since a forfeit isn't replayed.
- **A wrong final count that's drawn a second after the result** goes unnoticed, and the game scores.
