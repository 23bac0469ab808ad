"""Speaks Kazakh, and numbers the pits from 1 to 18. It has a mistake for the referee to find."""
import sys

import rules


class Board(rules.Board):
    def may_be_tuzdyk(self, pit):
        return self.tuzdyks[self.turn] is None  # The ninth pit and the opposite one are forgotten.


def draw(board):
    for side, name in [(rules.BLACK, "Қостаушы"), (rules.WHITE, "Бастаушы")]:
        cells = ["Т" if board.tuzdyks[1 - side] == pit else board.pits[side][pit] for pit in range(9)]
        row = reversed(cells) if side == rules.BLACK else cells
        print(f"\033[1m{name}\033[0m", *(f"{cell:>3}" for cell in row), "| қазан:", board.stores[side])


def main():
    me = {"1": rules.WHITE, "2": rules.BLACK, "0": None}[sys.argv[1]]
    board = Board()
    draw(board)
    while not board.is_over():
        first_number = 1 + 9 * board.turn
        if board.turn == me:
            pit = board.best_move(depth=3)
            print("Менің жүрісім:", first_number + pit)
            board.play(pit)
        elif (typed := input("Сіздің жүрісіңіз: ")) in ("ойна", "күт"):
            me = board.turn if typed == "ойна" else 1 - board.turn
        elif typed in [str(first_number + pit) for pit in board.moves()]:
            board.play(int(typed) - first_number)
        else:
            print("Қате жүріс")
        draw(board)
    lead = board.lead(rules.WHITE)
    print("Бастаушы жеңді" if lead > 0 else "Қостаушы жеңді" if lead < 0 else "Тең ойын")


main()
