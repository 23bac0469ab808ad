# Writing a profile
A profile is a JSON file that describes one program. Play a game by hand, note what the program prints, and start from the closest example. Then run `referee check PROFILE`. If the game is set aside, its record ends with what was on the screens.

| Example | Shows |
|-|-|
| [aru.json](examples/aru.json) | a question at the start, the computer's row on top, pits numbered backward |
| [bek.json](examples/bek.json) | a board that's drawn in place, single keys, a tuzdyk named beside the board |
| [dana.json](examples/dana.json) | rows by color, pits from 1 to 18, Kazakh text |

## Patterns
A pattern matches a whole line of output. Spaces only separate words and numbers, and colors are ignored. `{*}` matches any text, so `{*} I win {*}` matches any line with those words. A prompt or a question is matched against the text to the left of the cursor, or the line before if there's none, once the output has paused.

Where `{*}` touches a word, a number or `{pit}`, on either side and with no space, it may also match the rest of that word or number. So `I w{*}` matches `I win!`, and `I play pit {pit}{*}` reads pit 8 from `I play pit 81.` `{pit}` takes the longest label that fits, and a board's holes are always read whole. A reading that cuts no word comes first, even if it's by another of the `plays`, or by another prompt, question, refusal, resignation or ending.

If the output pauses in the middle of a line, the part so far is matched too, so raise `pause_ms` for a program that prints slowly.

In keys, `\r` is Enter.

## Fields
Those marked * are required.

| Field | Holds |
|-|-|
| `name` * | the name in the records and standings |
| `command` * | the program and its arguments, which is run in the profile's folder with no shell |
| `answers` | questions that the program may ask in any of its turns, each as `{"question": PATTERN, "keys": KEYS}` |
| `as_white`, `as_black` | more `arguments` and `answers`, to make the program play that side. White moves first |
| `board` * | a pattern for each line of the board, in order, leaving out blank lines (see below) |
| `tuzdyk`, `empty` | what's drawn in a captured pit, and in place of 0 |
| `no_tuzdyk` | what `{ct}` and the like show while a side has no tuzdyk |
| `pits` | the labels of pits 1 to 9, for `computer` and `human` or for `white` and `black`. By default they're 1 to 9 |
| `prompt` * | patterns that ask for a move |
| `type_move` | the keys for a move, where `{pit}` is its label. By default `{pit}\r` |
| `plays` * | patterns that name the program's own move, with `{pit}` |
| `refuses`, `resigns` | patterns that reject a move, and that give up |
| `endings` * | patterns for a win by `computer`, `human`, `white` or `black`, and for a `draw` |
| `openings` | how to enter an opening (see below) |
| `drawn` | for a program that draws in place (see below) |
| `pause_ms` | how long the output has to pause before a prompt is believed (20) |
| `rows`, `columns` | the terminal's size (24 and 80) |

## The board
Each side's pits are counted from 1 to 9 in the direction of sowing, whatever the program calls them. A hole's first letter says whose it is: `c` for the computer, `h` for the human, `w` for White or `b` for Black.

- `{c1}` to `{c9}` are that side's pits, and `{cs}` is its store. A board needs all twenty.
- `{ct}` is the label of the opponent's pit that this side has captured, if the program names its tuzdyks beside the board.

A mark in `empty`, `tuzdyk` or `no_tuzdyk` may be blank only if the words and signs around it show its place, as in `[{c1}] [{c2}]`, `{c1} | {c2}` or `kazan {cs}`. Spaces and `{*}` don't show it, so a blank `empty` is refused with `{c1} {c2}`, with `{cs} {*}`, or with `{cs}` alone on a line.

The program has to draw the board after the human's move, and again after its own.

### "A program drew only one board for two moves"
This reason means that a program was given a move, named its reply and asked for the next, but only one new board was read, and it wasn't its opponent's. That board may well be the position after both moves, so the program's rules may be right. The typed move can't be confirmed, though, so the game is set aside. Play a move by hand, and check:

- **The program.** Does it draw the board after your move, before it replies? If not, look for an option that makes it, and put that in `command` or `answers`. Without one, the program has to be changed.
- **The profile.** If it does draw both, `board` has to match both, including any heading or mark that differs. If it draws in place, `drawn` has to match something that it writes between the two.
- **The record.** If the one board is from before the reply, the programs do disagree about the typed move. If the program hadn't replied at all, `plays` matches too much.

## Programs that draw in place
If a program changes a few numbers on a board that stays on the screen, its board can't be read at just any moment. List in `drawn` the patterns of something that it writes once the human's move is on the screen, such as `Thinking...`. The board is read then, at each prompt and ending, and again half a second after an ending. A final count is also read if it stands through a pause and is then wiped, and so is the move that ends the game with `--stop-at-82`. The program's own move is read from the lowest line of the screen that names one.

## Openings
An opening is typed into a mode in which the human plays both sides. There, `c` and `computer` mean Black.

| In `openings` | Holds |
|-|-|
| `arguments`, `answers` | what to start with, in place of `as_white` or `as_black` |
| `begin` | keys that enter the mode at the first prompt, if any are needed |
| `play` * | keys that make the program take the side that's to move |
| `wait` | keys that make it take the other side and prompt again, if any are needed |

## Programs that can't be refereed
These are the known kinds of program that play correctly, and yet have games set aside. Look for an option that changes what the program prints, or else change the program, and then `replay`.

**During a game,** a program that:
- doesn't draw the board after its opponent's move, or after its own.
- draws its opponent's move stone by stone, since the first new board counts.
- draws in place, and writes nothing between its opponent's move and its own that `drawn` could match.
- doesn't name its move, has no prompt, or leaves a pit or a store off its board.
- leaves its empty pits blank, with only spaces between them. A profile that says so is refused.
- doesn't mark tuzdyks. It's disputed at the first one that its opponent marks.
- resigns before it has drawn its opponent's move, or after it has drawn a newer board.
- asks more than 200 questions in one turn.
- asks a question while it waits at its prompt, such as an offer of a hint. It gets its opponent's move as the answer, so turn that off.
- shows a spinner after a question, on the same line. The question is answered again each time that it turns. Use dots, or a new line.
- drops typed-ahead keys before it reads each one, as Python's `tty.setraw` does, since a move's keys are typed at once. Have it set the terminal's mode just once.
- has rows that look alike, and prints a lone line that looks like them just above a board. Label the rows.

**At the start,** a program that:
- draws a sample board, as in its instructions, and doesn't draw the starting position after it.
- as White, draws three or more sample boards before the starting position. Skip its instructions.
- as White, doesn't draw the starting position, and draws its first move stone by stone.
- has no mode in which the human plays both sides. It can play from the start, but a tournament with openings is refused.
- writes nothing at the `wait` keys, as a full-screen program may if its screen stays the same. `check` finds this. Have it write a message and its prompt again.

**At the end,** a program that:
- doesn't announce the result.
- resigns at the last move, in place of giving the result, and so avoids its loss. Use `--stop-at-82`.
- adds up its stores and leaves its pits full, so that its last board has more than 162 stones.
- draws only the last move, against one that draws only the final count, or the other way round.
- gives its result and then draws the last move and a final count, against one that draws only the count. Have it give its result last.
- draws its own last move stone by stone, unless both programs end on the same board and its opponent draws no other.
- names a pit, such as the one that was typed, as it draws its opponent's last move and a final count, if `plays` can't tell that from a move of its own. It's taken to have played on, unless it's known to repeat moves (see [NOTES.md](NOTES.md)).
- draws the last move more than half a second after the result.
- starts a new game and moves at once, without drawing the starting position. That move is taken for part of the old game.
- draws in place, and writes its result between the board's rows, since the board is then read half redrawn. Put the result below the board.
- draws in place, and ends the game with a final count and its old move still on the screen, against one that plays on. The old move is typed in as a new one, so the record disputes a move that nobody made. Have it wipe that move, or use `--stop-at-82`.
- draws in place, writes the result above its board, and clears the screen within half a second. The board isn't there yet when the result is read, and it's gone when the screen is read again.

With `--stop-at-82`, a game that only one program ends at 82 stones, or neither, needs both to draw the position after that move, within the limits that [README.md](README.md) gives. `check` still needs a result.

**On the terminal,** a program that:
- writes in an encoding other than UTF-8, such as Windows-1251, where a pattern needs a letter that isn't ASCII.
- lets its rows run on past the right edge with no newline, since they're read as one line.
- writes its board over a line that had wrapped, or just after a `readline` prompt and move that exactly fill a row. More `columns` in its profile may help, if no line then wraps.
- has the VT100's origin mode on, since its lines are then misread.
