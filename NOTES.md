# Notes

## Rules that must always hold
1. A move is accepted only when both programs show the same position, whichever way up they draw it, with all 162 stones.
2. An announced result scores only if each program's last board has all 162 stones. If both draw the last move and then a final count, the counts have to agree too.
3. A game stops at the first disagreement, and its record shows what each program said there. It scores for neither.
4. A program is charged only for its own time, and never wins by a move that wasn't accepted.
5. With `--stop-at-82`, no record has a move after the one that ended its game, and a win at 82 that stood on both screens through a pause isn't lost by being wiped.
6. Every two programs play each opening once from each side.
7. However a tournament is stopped, resumed and replayed, each played game counts exactly once, by its latest attempt, with its scheduled programs, colors, opening and time, and with `--stop-at-82` just if `play` was given it. If the programs play alike each time, it ends with the same `standings.txt` as one played at once.
8. A game that has scored is never played again. Earlier results are never overwritten, and no record is ever changed, moved or removed.
9. No program is left running.

## Other rules
These are the ones that SPEC.md, README.md and the pages that it links to don't give.

### Moves
- Tuzdyks are part of a position.
- A program that draws a board before the first move has to show nine stones in each pit. One that has to wait for a move has to ask for it, and its last board, if it draws any, has to be the agreed position.
- If a program draws several boards, the last counts for its own move and for an opening's move. For its opponent's move, the first new one counts.
- A printed row belongs to just one board, the first that it fits. Two boards may share a line that has no holes, such as a border.
- An opening's moves are off the clock, and are checked like any others. One that's illegal, or that ends the game, sets the game aside.
- The reason "a program drew only one board for two moves" is given just if that board is neither the mover's move nor its final count, and never for an opening's move.
- The referee calls no draw. The starting position and the opening count toward a position's five repetitions.

### The end of a game
- A program may draw the last move, the final count or both. Whatever they both draw has to be the same, with 162 stones. If both end on a board other than the last move, those are their final counts.
- A program's last board may come up to half a second after its result, and before the starting position of a new game. Of the boards that come then, the first new one is still compared. A board that's drawn in place and stands through a pause is still the last once it's wiped, or a new game has begun.
- If the final counts differ, or the game would stand but for the stones on a last board, the last move isn't accepted, and the record shows each program's last board. Different counts are reported before different results, and a wrong total only if there's no other reason.
- If one program ends the game, and the other names and draws another move first, the game is set aside even if they give the same result. But a program that draws in place, or has ever named two pits in one turn, is known to repeat moves. From it, the pit of either of the last two moves isn't taken for a new one, once its opponent has announced a result.

### Clocks and forfeits
- A turn is timed from the last key typed to the program's last output. White's first turn also includes its start-up, unless there's an opening. As on any terminal, a program that prints faster than it can be read waits on its own clock.
- A program that finishes its move late loses, even if the move would have won, but a disagreement in the same turn comes first.
- A program that crashes, resigns or never finishes loses only if it had shown the last accepted position and nothing newer. Otherwise the game is set aside, since an illegal move or a wrong template could be the cause.
- Exiting with code 0 and no ending isn't a crash, so the game is set aside. Asking more than 200 questions in one turn is taken for refusing an answer.

### With `--stop-at-82`
These come before the rules above, but not before those that must always hold.
- The move that leaves 82 stones is passed on if it was named and drawn in time, however and whenever the mover's turn then ends. One that's named or drawn late is judged as without the option.
- That move has to be the opponent's first new board, or the game isn't won by it. If the mover asks for the next move, only its last board can be that move. Otherwise its first can too, and so can any with 162 stones that stood in place through a pause.
- A board with 82 that's drawn in place and stands through a pause is still the mover's last if it's then wiped, or gives way to the starting position. The opponent's counts as its first new one, unless another had been read before it. This holds even if both programs then announce a result.
- The win stands if just one program ends the game at that move, even with another result or a wrong final count.
- If the opening leaves a store with 82, one more move is played.
- In a game that's stopped, each program's time runs until it showed the last move. The record has no screens.
- While both programs might still announce a result, each is waited for as usual, so one that hangs takes the rest of its clock and the patience. If the mover announced none, the game stops when the opponent has shown the move and its output pauses, unless the mover drew another board over that move.

### Tournaments
- Games are played one at a time. Programs see a VT100 terminal, and their output is read as UTF-8.
- If one game of an opening is disputed, the other still scores.
- Programs with the same points share a place. Two programs can't have the same name.
- The standings are saved at the start of each run and after each game. They're final once every game has been played, even if some are set aside.
- An attempt counts exactly if its whole record was saved, even if the run was stopped before it printed the game's line. Ctrl-C abandons the attempt in progress, which isn't recorded and uses no number. Ctrl-Z is ignored, since a program's clock would run on.
- A folder that holds only the hidden file of a save that was killed counts as empty.
- A tournament is also damaged if a file is named like a record but isn't one of its own. Other files, and whatever `standings.txt` holds, don't matter.
- A profile is found again by its file name, in the folder that it was really in. So a link to a profile is followed afresh, and a link to its folder isn't. Messages name it as it was given to `play`.
- `resume` and `replay` check every profile, even with nothing to play. A name that differs only in case counts as renamed.
- `replay --games N` takes the first N games that are set aside, even if the last run took the same ones.
- A resignation fails `check`, since a wrong `resigns` pattern looks the same. Any other failure also stops it, including a game that's set aside in the turn in which a program resigns.
