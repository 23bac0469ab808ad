"""Prints one board after another, with its own row on top and both rows numbered from the left."""
from rules import BLACK, WHITE, Board


def draw(board, me):
    def cells(side):
        marks = [count or "." for count in board.pits[side]]
        if board.tuzdyks[1 - side] is not None:
            marks[board.tuzdyks[1 - side]] = "X"
        return [f"[{mark:>2}]" for mark in marks]

    print("\n    ", *(f"{number:3} " for number in range(1, 10)))
    print("Me  ", *reversed(cells(me)), "kazan", board.stores[me])
    print("You ", *cells(1 - me), "kazan", board.stores[1 - me])


def main():
    me = BLACK if input("Do you want to go first (y/n)? ") == "y" else WHITE
    board, human_plays_both = Board(), False
    draw(board, me)
    while not board.is_over():
        labels = "987654321" if board.turn == me else "123456789"
        if board.turn == me and not human_plays_both:
            pit = board.best_move(depth=1)
            print(f"I play pit {labels[pit]}.")
            board.play(pit)
        elif (typed := input("Your move? ")) == "both":
            human_plays_both = True
        elif typed in ("go", "wait"):
            human_plays_both, me = False, board.turn if typed == "go" else 1 - board.turn
        elif typed in [labels[pit] for pit in board.moves()]:
            board.play(labels.index(typed))
        else:
            print("You can't play that.")
        draw(board, me)
    lead = board.lead(me)
    print("I win!" if lead > 0 else "You win!" if lead < 0 else "A draw.")


main()
