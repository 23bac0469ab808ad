"""The rules of togyzkumalak, for the example programs. The referee doesn't use them."""
import copy

WHITE, BLACK = 0, 1


class Board:
    def __init__(self):
        self.pits = [[9] * 9, [9] * 9]
        self.stores = [0, 0]
        self.tuzdyks = [None, None]  # the opponent's pit that each side has captured
        self.turn = WHITE

    def moves(self):
        return [pit for pit in range(9) if self.pits[self.turn][pit]]

    def may_be_tuzdyk(self, pit):
        return self.tuzdyks[self.turn] is None and pit not in (8, self.tuzdyks[1 - self.turn])

    def play(self, pit):
        side = self.turn
        hand = max(self.pits[side][pit] - 1, 1)
        self.pits[side][pit] -= hand
        for place in range(pit + 1, pit + 1 + hand):
            row, last = (side + place // 9) % 2, place % 9
            if self.tuzdyks[1 - row] == last:
                self.stores[1 - row] += 1
            else:
                self.pits[row][last] += 1
        count = self.pits[row][last]
        if row != side and (count % 2 == 0 or count == 3 and self.may_be_tuzdyk(last)):
            self.stores[side] += count
            self.pits[row][last] = 0
            if count == 3:
                self.tuzdyks[side] = last
        self.turn = 1 - side
        if not self.moves():
            self.stores[side] += sum(self.pits[side])
            self.pits[side] = [0] * 9

    def is_over(self):
        return max(self.stores) > 81 or self.stores == [81, 81]

    def lead(self, side):
        return self.stores[side] - self.stores[1 - side]

    def value(self, pit, depth):
        after = copy.deepcopy(self)
        after.play(pit)
        if depth == 1 or after.is_over():
            return after.lead(self.turn)
        return -max(after.value(reply, depth - 1) for reply in after.moves())

    def best_move(self, depth):
        return max(self.moves(), key=lambda pit: self.value(pit, depth))
