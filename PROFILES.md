# Writing a profile
A profile is a JSON file that describes one program. Play a game by hand, note what the program prints, and start from the closest example. Then run `referee check PROFILE`. If the game is set aside, its record ends with what was on the screens, and [LIMITS.md](LIMITS.md) lists the habits that may be the cause.

| Example | Shows |
|-|-|
| [aru.json](examples/aru.json) | a question at the start, the computer's row on top, pits numbered backward |
| [bek.json](examples/bek.json) | a board that's drawn in place, single keys, a tuzdyk named beside the board |
| [dana.json](examples/dana.json) | rows by color, pits from 1 to 18, Kazakh text |

## Patterns
A pattern matches a whole line of output. Spaces only separate words and numbers, and colors are ignored. `{*}` matches any text, so `{*} I win {*}` matches any line with those words. A prompt or a question is matched against the text to the left of the cursor, or the line before if there's none, once the output has paused.

Where `{*}` touches a word, a number or `{pit}`, on either side and with no space, it may also match the rest of that word or number. So `I w{*}` matches `I win!`, and `I play pit {pit}{*}` reads pit 8 from `I play pit 81.` `{pit}` takes the longest label that fits, and a board's holes are always read whole. A reading that cuts no word comes first, even if it's by another of the `plays`, or by another prompt, question, refusal, resignation or ending.

If the output pauses in the middle of a line, the part so far is matched too, so raise `pause_ms` for a program that prints slowly.

In keys, `\r` is Enter.

## Fields
Those marked * are required.

| Field | Holds |
|-|-|
| `name` * | the name in the records and standings |
| `command` * | the program and its arguments, which is run in the profile's folder with no shell |
| `answers` | questions that the program may ask in any of its turns, each as `{"question": PATTERN, "keys": KEYS}` |
| `as_white`, `as_black` | more `arguments` and `answers`, to make the program play that side. White moves first |
| `board` * | a pattern for each line of the board, in order, leaving out blank lines (see below) |
| `tuzdyk`, `empty` | what's drawn in a captured pit, and in place of 0 |
| `no_tuzdyk` | what `{ct}` and the like show while a side has no tuzdyk |
| `pits` | the labels of pits 1 to 9, for `computer` and `human` or for `white` and `black`. By default they're 1 to 9 |
| `prompt` * | patterns that ask for a move |
| `type_move` | the keys for a move, where `{pit}` is its label. By default `{pit}\r` |
| `plays` * | patterns that name the program's own move, with `{pit}` |
| `refuses`, `resigns` | patterns that reject a move, and that give up |
| `endings` * | patterns for a win by `computer`, `human`, `white` or `black`, and for a `draw` |
| `openings` | how to enter an opening (see below) |
| `drawn` | for a program that draws in place (see below) |
| `pause_ms` | how long the output has to pause before a prompt is believed (20) |
| `rows`, `columns` | the terminal's size (24 and 80) |

## The board
Each side's pits are counted from 1 to 9 in the direction of sowing, whatever the program calls them. A hole's first letter says whose it is: `c` for the computer, `h` for the human, `w` for White or `b` for Black.

- `{c1}` to `{c9}` are that side's pits, and `{cs}` is its store. A board needs all twenty.
- `{ct}` is the label of the opponent's pit that this side has captured, if the program names its tuzdyks beside the board.

A mark in `empty`, `tuzdyk` or `no_tuzdyk` may be blank only if the words and signs around it show its place, as in `[{c1}] [{c2}]`, `{c1} | {c2}` or `kazan {cs}`. Spaces and `{*}` don't show it, so a blank `empty` is refused with `{c1} {c2}`, with `{cs} {*}`, or with `{cs}` alone on a line.

The program has to draw the board after the human's move, and again after its own.

## Programs that draw in place
If a program changes a few numbers on a board that stays on the screen, its board can't be read at just any moment. List in `drawn` the patterns of something that it writes once the human's move is on the screen, such as `Thinking...`. The board is read then, at each prompt and ending, and again half a second after an ending. A final count is also read if it stands through a pause and is then wiped, and so is the move that ends the game with `--stop-at-82`. The program's own move is read from the lowest line of the screen that names one.

## Openings
An opening is typed into a mode in which the human plays both sides. There, `c` and `computer` mean Black.

| In `openings` | Holds |
|-|-|
| `arguments`, `answers` | what to start with, in place of `as_white` or `as_black` |
| `begin` | keys that enter the mode at the first prompt, if any are needed |
| `play` * | keys that make the program take the side that's to move |
| `wait` | keys that make it take the other side and prompt again, if any are needed |
