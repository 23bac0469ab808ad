# Limits
The referee knows a program only by what it prints, so some habits confuse it. This page lists the known ones, with what you can do about each.

| What you see | Where to look |
|-|-|
| A game is set aside, though both programs play correctly. | Its record says where the dispute began: [at the start](#set-aside-at-the-start), [during the game](#set-aside-during-the-game) or [at the end](#set-aside-at-the-end). |
| The record shows a board or a message on the screen, but it wasn't read. | [Output that's misread](#output-thats-misread) |
| The reason is "a program drew only one board for two moves". | [One board for two moves](#one-board-for-two-moves) |
| With `--stop-at-82`, a win isn't counted, or takes long to be. | [Stopping at 82 stones](#stopping-at-82-stones) |
| A program "ran out of time", though it's quick. | [Forfeits that aren't the program's fault](#forfeits-that-arent-the-programs-fault) |
| Nothing looks wrong, but you want to be sure of the results. | [Mistakes that can go unnoticed](#mistakes-that-can-go-unnoticed) |
| You keep the results on a network disk. | [The results folder](#the-results-folder) |

Where a program has to behave differently, look for an option that makes it, and put that in its profile's `command` or `answers`. Otherwise change the program. Then `replay` the games that were set aside. [PROFILES.md](PROFILES.md) explains the fields that are named here.

## Set aside at the start
| The program | What you can do |
|-|-|
| draws a sample board, as in its instructions, and doesn't draw the starting position after it. | Skip its instructions, or have it draw the starting position. |
| as White, draws three or more sample boards before the starting position. | Skip its instructions. |
| as White, doesn't draw the starting position, and draws its first move stone by stone. | Have it draw the starting position. |
| has no mode in which the human plays both sides, so a tournament with openings is refused. | Play without `--openings`. |
| writes nothing at the `wait` keys, as a full-screen program may if its screen stays the same. `check` finds this. | Have it write a message and its prompt again. |

## Set aside during the game
| The program | What you can do |
|-|-|
| doesn't draw the board after its opponent's move, or after its own. | Have it draw both. |
| draws its opponent's move stone by stone, since the first new board counts. | Turn that off. |
| draws in place, and writes nothing between its opponent's move and its own that `drawn` could match. | Have it write something there, such as "Thinking". |
| doesn't name its move, has no prompt, or leaves a pit or a store off its board. | Have it print what's missing. |
| leaves its empty pits blank, with only spaces between them. A profile that says so is refused. | Have it draw 0 or a mark, or a sign between its pits. |
| doesn't mark tuzdyks. It's disputed at the first one that its opponent marks. | Have it mark them, or name them beside the board. |
| resigns before it has drawn its opponent's move, or after it has drawn a newer board. | Have it resign just after it draws that move, or judge the game from its record. |
| asks more than 200 questions in one turn. | Turn the questions off. |
| asks a question while it waits at its prompt, such as an offer of a hint. It gets its opponent's move as the answer. | Turn that off. |
| shows a spinner after a question, on the same line. The question is answered again each time that it turns. | Use dots, or a new line. |
| drops typed-ahead keys before it reads each one, as Python's `tty.setraw` does, since a move's keys are typed at once. | Have it set the terminal's mode just once. |
| has rows that look alike, and prints a lone line that looks like them just above a board. | Label the rows. |

## Set aside at the end
| The program | What you can do |
|-|-|
| doesn't announce the result. | Have it announce one. `--stop-at-82` gets round this for a win, but `check` still needs a result. |
| resigns at the last move, in place of giving the result, and so avoids its loss. | Use `--stop-at-82`. |
| scrolls, and names its last move only after its result and then its board. | Have it name the move before either of those. |
| adds up its stores and leaves its pits full, so that its last board has more than 162 stones. | Have it empty the pits. |
| draws only the last move, against one that draws only the final count, or the other way round. | Have one of them draw both. |
| gives its result and then draws the last move and a final count, against one that draws only the count. | Have it give its result last. |
| draws its own last move stone by stone, unless both programs end on the same board and its opponent draws no other. | Turn that off. |
| names a pit, such as the one that was typed, as it draws its opponent's last move and a final count. It's taken to have played on, unless it's known to repeat moves (see [NOTES.md](NOTES.md)). | Make `plays` match only its own moves, or have it word the two differently. |
| draws the last move more than half a second after the result. | Have it give its result last. |
| starts a new game and moves at once, without drawing the starting position. That move is taken for part of the old game. | Have it draw the starting position, or quit after one game. |
| draws in place, and writes its result between the board's rows, since the board is then read half redrawn. | Put the result below the board. |
| draws in place, and ends the game with a final count and its old move still on the screen, against one that plays on. The old move is typed in as a new one, so the record disputes a move that nobody made. | Have it wipe that move, or use `--stop-at-82`. |
| draws in place, writes the result above its board, and clears the screen within half a second. The board isn't there yet when the result is read, and it's gone when the screen is read again. | Put the result below the board, or have it wait before it clears the screen. |

## Output that's misread
| The program | What you can do |
|-|-|
| writes in an encoding other than UTF-8, such as Windows-1251, where a pattern needs a letter that isn't ASCII. | Have it write UTF-8, or match those words with `{*}`. |
| lets its rows run on past the right edge with no newline, since they're read as one line. | Have it end each row with a newline. |
| writes its board over a line that had wrapped, or just after a `readline` prompt and move that exactly fill a row. | Give its profile more `columns`, so that no line wraps. |
| has the VT100's origin mode on, since its lines are then misread. | Turn that mode off. |

## One board for two moves
The reason "a program drew only one board for two moves" means that a program was given a move, named its reply and asked for the next, but only one new board was read, and it wasn't its opponent's. That board may well be the position after both moves, so the program's rules may be right. The typed move can't be confirmed, though, so the game is set aside. Play a move by hand, and check:

- **The program.** Does it draw the board after your move, before it replies? If not, look for an option that makes it, and put that in `command` or `answers`. Without one, the program has to be changed.
- **The profile.** If it does draw both, `board` has to match both, including any heading or mark that differs. If it draws in place, `drawn` has to match something that it writes between the two.
- **The record.** If the one board is from before the reply, the programs do disagree about the typed move. If the program hadn't replied at all, `plays` matches too much.

## Stopping at 82 stones
With `--stop-at-82`, a game that only one program ends at 82 stones, or neither, needs both to draw the position after that move.

| Limit | What you can do |
|-|-|
| A board that's drawn in place has to stand through a pause in the output (`pause_ms`, 20 ms by default). One that's wiped with no pause may be missed, and the winner can then forfeit. | Make the program wait a moment before it wipes the board. |
| A beaten program that resigns, hangs or crashes before it draws the winning move has the game set aside. | Mend it and replay, or judge the game from its record. |
| A win is set aside if the mover prints a board both before and after the winning one, as when it shows its sowing and a final count. | Turn either off, and replay. |
| A win is set aside if the mover goes on to draw a final count, or print a new game's start, and asks for a move with no result. | Make it announce the result first, and replay. |
| A program that draws in place, or repeats old moves, may end its game by a reply from the same pit as one of the last two moves. If the mover announced a result too, that reply is taken for a final count, so the result lacks the stones, or the game is set aside. | Make that program stop at 82. |
| A hang after the winning move can take the rest of that program's clock to notice. | Mend it, or give a shorter `--time`. |
| A mover that shows 82 in time but announces it late loses on time, if its opponent announces too. | Take out its delay, or give a longer `--time`. |

## Forfeits that aren't the program's fault
These read "ran out of time". A forfeit isn't replayed, so run `check` on each profile first. If one has scored, mend the cause and `play` into a new folder.

| Cause | What you can do |
|-|-|
| The profile leaves out a question, such as "Press Enter", at which the program waits before its move. | Add it to `answers`. |
| The profile's `play` keys for an opening are wrong, as with `go` for `go\r`. | Mend them. `check` finds this. |
| The referee itself was frozen, as by `kill -STOP`, while a program was to move. | To take a break, use Ctrl-C and then `resume`. |

## Mistakes that can go unnoticed
A game can score in spite of these.

| Mistake | What you can do |
|-|-|
| A program makes an extra move that looks like an old one. If both programs announce a result, and one draws in place or repeats old moves, the pit of either of the last two moves isn't taken for a new move of its own. | Play that program to the end by hand. |
| Both programs announce a result that contradicts the board, even with `--stop-at-82`. | Read the records' final positions. |
| A board that only one program draws is wrong. That's only found if it's that program's last board and doesn't have 162 stones. | Play that program to the end by hand. |
| A wrong final count isn't read as the last board, since it comes more than half a second after the result, is followed by any board but the starting position, or is drawn in place and wiped with no pause. | Have the program draw its count before its result, and leave it there. |

## The results folder
A second run in the same folder is refused, but on a network disk one from another machine may not be. Run each tournament from one machine at a time.
