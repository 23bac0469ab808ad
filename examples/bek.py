"""Keeps one board on a full screen, with letters for pits, and takes keys without Enter.

Its argument is the side that it plays: white, black or neither.
"""
import curses
import sys

from rules import BLACK, WHITE, Board

LETTERS = "abcdefghi"


def draw(window, board, last_move, status):
    window.erase()
    window.box()
    for side, name in enumerate(["White", "Black"]):
        tuzdyk = "none" if board.tuzdyks[side] is None else LETTERS[board.tuzdyks[side]]
        counts = "".join(f"{count:4}" for count in board.pits[side])
        window.addstr(3 + side, 2, f"{name}{counts}   store {board.stores[side]:3}  tuzdyk {tuzdyk}")
    window.addstr(2, 7, "".join(f"{letter:>4}" for letter in LETTERS), curses.A_BOLD)
    window.addstr(6, 2, last_move)
    window.addstr(8, 2, status)
    window.refresh()


def main(window):
    me = {"white": WHITE, "black": BLACK, "neither": None}[sys.argv[1]]
    board, last_move = Board(), ""
    while not board.is_over():
        if board.turn == me:
            draw(window, board, last_move, "Thinking...")
            pit = board.best_move(depth=2)
            board.play(pit)
            last_move = f"My last move: {LETTERS[pit]}"
            continue
        draw(window, board, last_move, "Press a letter: ")
        key = window.getkey()
        if key in "PW":
            me = board.turn if key == "P" else 1 - board.turn
            draw(window, board, last_move, "Changing sides")
        elif key in [LETTERS[pit] for pit in board.moves()]:
            board.play(LETTERS.index(key))
    lead = board.lead(WHITE)
    draw(window, board, last_move, "White wins" if lead > 0 else "Black wins" if lead < 0 else "Drawn")
    window.getkey()


curses.wrapper(main)
