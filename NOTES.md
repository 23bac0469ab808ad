# Notes

## Rules that must always hold
1. A move is accepted only when both programs show the same position, whichever way up they draw it.
2. Every accepted position has all 162 stones, and no announced result scores unless each program's last board has them too.
3. A game stops at the first disagreement, and its record shows what each program said there.
4. A disputed game scores for neither program.
5. Every two programs play each opening once from each side.
6. A program is charged only for its own time, and never wins by a move that wasn't accepted.
7. Earlier results are never overwritten, and no program is left running.
8. A game that has scored is never played again, and no record is ever changed, moved or removed.
9. However a tournament is stopped, resumed and replayed, each played game counts exactly once, by its latest attempt, with its scheduled programs, colors, opening and time, and with `--stop-at-82` just if `play` was given it.
10. If the programs play alike each time, a tournament played in pieces ends with the same `standings.txt` as one played at once.
11. With `--stop-at-82`, no record has a move after the one that ended its game.
12. Without `--stop-at-82`, a store's 82 stones change nothing in how a game is judged or written.
13. With `--stop-at-82`, a win at 82 that stood on both screens through a pause isn't lost by being wiped.
14. If both programs draw the last move and then a final count, an announced result scores only when the counts agree.

## Other rules
- A turn is timed from the last key typed to the program's last output. White's first turn also includes its start-up, unless there's an opening. As on any terminal, a program that prints faster than it can be read waits on its own clock.
- An opening is a list of moves, typed into both programs' two-player mode. A program without such a mode can only play from the starting position.
- An opening's moves are off the clock, and are checked like any others. One that's illegal, or that ends the game, sets the game aside.
- A program that draws a board before the first move has to show nine stones in each pit.
- If a program draws several boards, the last counts for its own move, for an opening's move and while it waits. For its opponent's move, the first new one counts. So a program that doesn't draw its opponent's move, or draws it stone by stone, is disputed.
- A printed row belongs to just one board, the first that it fits. Two boards may share a line that has no holes, such as a border.
- Tuzdyks are part of a position. A program that doesn't mark them is disputed at the first one that its opponent marks.
- If a program that's given a move names a pit, draws exactly one new board and asks for the next move, and that board is neither the mover's move nor its final count, the reason is "a program drew only one board for two moves". An opening's moves never get that reason.
- At the end of a game, a program may draw the last move, the final count or both. Whatever they both draw has to be the same, with 162 stones. Of the boards that come within half a second after the result, and before the starting position of a new game, the first new one is still compared, and the last is the program's last board.
- If both programs end on a board other than the last move, those are their final counts. If they differ, the last move isn't accepted, and that reason comes before different results. A board that's drawn in place and stands through a pause is still a program's final count once it's wiped, or a new game has begun.
- If a game would stand but for the stones on a last board, its last move isn't accepted, and its record shows each program's last board. Any other reason for a dispute comes first. An earlier board that only one program draws, as while it sows, isn't counted.
- If one program ends the game, and the other names and draws another move first, the game is set aside even if they give the same result. But a program that draws in place, or has ever named two pits in one turn, may be showing an old move. From such a program, the pit of either of the last two moves isn't taken for a new one, once its opponent has announced a result.
- A program loses if it finishes its move late. If it crashes, resigns or never finishes, it loses only if it had shown the last accepted position and nothing newer. Otherwise the game is set aside, since an illegal move or a wrong template could be the cause. So one that hangs before drawing its opponent's move doesn't lose.
- A late move loses even if it would have won, but a disagreement in the same turn comes first.
- The referee calls no draw. It sets a game aside when a position comes up for the fifth time with the same side to move, counting the starting position and the opening.
- A program that exits with code 0 and no ending hasn't crashed, so its game is set aside.
- A program that asks more than 200 questions in one turn is taken to have refused an answer.
- A resignation fails `check`, since a wrong `resigns` pattern looks the same, but the game after an opening is still played. Any other failure stops it, including a game that's set aside in the turn in which a program resigns.
- An opening that's listed twice is played twice from each side, which is how a teacher asks for more games.
- If one game of an opening is disputed, the other still scores.
- Programs with the same points share a place. Two programs can't have the same name.
- `play` needs a new or empty folder. The hidden file of a save that was killed doesn't count.
- The standings are saved at the start of each run and after each game. They're final once every game has been played, even if some are set aside.
- An attempt counts exactly if its whole record was saved, even if the run was stopped before it printed the game's line. An abandoned attempt uses no number.
- A tournament is damaged if `tournament.json` or any attempt's record is cut short or edited, if a record is missing, or if a file is named like a record but isn't one of its own. Other files, and whatever `standings.txt` holds, don't matter.
- A profile is found again by its file name, in the folder that it was really in. So a link to a profile is followed afresh, and a link to its folder isn't. Messages name it as it was given to `play`.
- `resume` and `replay` check every profile, even with nothing to play. A name that differs only in case counts as renamed.
- `replay --games N` takes the first N games that are set aside, even if the last run took the same ones.
- Ctrl-C abandons the game in progress, which isn't recorded. Ctrl-Z is ignored, since a program's clock would run on.
- Games are played one at a time. Programs see a VT100 terminal, and their output is read as UTF-8 only.

## With `--stop-at-82`
These come before the other rules, but not before those that must always hold.
- The move that leaves 82 stones has to be accepted like any other. If the opponent shows another position, or resigns, hangs or crashes before it shows any, the game is set aside.
- That move is passed on if it was named and drawn in time, however and whenever the mover's turn then ends. One that's named or drawn late is judged as without the option.
- If the mover asks for the next move, its last board counts. Otherwise its first or its last does, whichever is the opponent's first new one. So a final count of 82 doesn't stop a game if the opponent first shows the move with fewer.
- A board with 82 that's drawn in place and stands through a pause is still the mover's last if it's then wiped, or gives way to the starting position. If a new position is drawn over it, it still counts as the move, provided that it has 162 stones and the mover doesn't ask for the next. The opponent's counts as its first new one, unless another had been read before it. This holds even if both programs then announce a result.
- The win isn't an announced result. So it stands if just one program ends the game at that move, even with another result or a wrong final count. If both do, the option changes nothing else: they can still disagree, and the mover can still lose by announcing late.
- If the opening leaves a store with 82, one more move is played.
- In a game that's stopped, each program's time runs until it showed the last move. The record has no screens.
- While both programs might still announce a result, each is waited for as usual, so one that hangs takes the rest of its clock and the patience. If the mover announced none, the game stops when the opponent has shown the move and its output pauses, unless the mover drew another board over that move.
