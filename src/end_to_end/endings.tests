// How the programs' last boards decide whether a result stands.
import server/scenarios
import ../main { with_tool }
import ../position
import ./commands { expect_both_games, expect_in_disputed_record }
import ./programs { ending_with, fair_count, install, printing, white_has_82 }

with scenarios

const last_move: Text = "0 0 0 0 0 0 0 0 7 (85) / 0 0 0 0 0 0 0 0 0 (70)"
const half_sown: Text = "0 0 0 0 0 0 0 0 6 (85) / 0 0 0 0 0 0 0 0 0 (70)"
const right_count: Text = "0 0 0 0 0 0 0 0 0 (92) / 0 0 0 0 0 0 0 0 0 (70)"
const short_count: Text = "0 0 0 0 0 0 0 0 0 (91) / 0 0 0 0 0 0 0 0 0 (70)"
const count_with_full_pits: Text = "0 0 0 0 0 0 0 0 7 (92) / 0 0 0 0 0 0 0 0 0 (70)"
const unfair_count: Text = "0 0 0 0 0 0 0 0 0 (122) / 0 0 0 0 0 0 0 0 0 (40)"

test "a wrong final count that only one program draws sets the game aside" {
  with_tool(() => {
    (count, stones) = each((count_with_full_pits, 169), (short_count, 161))
    (wrong, right) = each(("A", "B"), ("B", "A"))
    install([
      ending_with(wrong, [last_move, count, "White wins"]),
      ending_with(right, [last_move, "White wins"]),
    ])
    expect_both_games("the position doesn't have 162 stones")
    for number, (as_a, as_b) in [("White", "Black"), ("Black", "White")] {
      expect_in_disputed_record(number + 1, [
        "The dispute began at move 1, White's pit 8: ",
        "A ({as_a}) showed this, with {if wrong == "A" { stones } else { 162 }} stones",
        "B ({as_b}) showed this, with {if wrong == "B" { stones } else { 162 }} stones",
      ])
    }
  })
}

test "a wrong final count is found if it comes after the result and another board" {
  with_tool(() => {
    install([
      ending_with("A", ["White wins", last_move, count_with_full_pits]),
      ending_with("B", [last_move, "White wins"]),
    ])
    expect_both_games("the position doesn't have 162 stones")
    expect_in_disputed_record(1, ["A (White) showed this, with 169 stones"])
    expect_in_disputed_record(2, ["A (Black) showed this, with 169 stones"])
  })
}

test "a board that's drawn between the result and a right final count isn't counted" {
  with_tool(() => {
    install([
      ending_with("A", [last_move, "White wins", count_with_full_pits, right_count]),
      ending_with("B", [last_move, "White wins"]),
    ])
    expect_both_games(none)
  })
}

test "a right final count that only one program draws lets the result stand" {
  with_tool(() => {
    install([
      ending_with("A", [last_move, right_count, "White wins"]),
      ending_with("B", [last_move, "White wins"]),
    ])
    expect_both_games(none)
  })
}

test "a board that one program draws as it sows the last move isn't counted" {
  with_tool(() => {
    ending = [last_move, "White wins"]
    install([
      printing("A", ["I play 8", half_sown] + ending, ["Move?"] + ending),
      ending_with("B", ending),
    ])
    expect_both_games(none)
  })
}

test "final counts that differ are reported as that, even if one has too many stones" {
  with_tool(() => {
    install([
      ending_with("A", [last_move, count_with_full_pits, "White wins"]),
      ending_with("B", [last_move, right_count, "White wins"]),
    ])
    expect_both_games("the programs show different positions")
  })
}

test "final counts that differ are found, though the result comes before the last move" {
  with_tool(() => {
    install([
      printing(
        "A",
        ["I play 5", "White wins", white_has_82, fair_count],
        ["Move?", white_has_82, fair_count, "White wins"],
      ),
      ending_with("B", ["White wins", white_has_82, unfair_count]),
    ])
    expect_both_games("the programs show different positions")
    for number in 1..=2 {
      expect_in_disputed_record(number, [
        " 102\n",
        " 122\n",
        "differ in White's store, Black's store.",
      ])
    }
  })
}

test "a final count after the result stands if it's the only one, or the same as the other" {
  with_tool(() => {
    ending: List<Text> = ["White wins", white_has_82, fair_count]
    install([
      printing("A", ["I play 5"] + ending, ["Move?", white_has_82, "White wins"]),
      printing("B", ["I play 5"] + ending, ["Move?"] + ending + [position.start.summary()]),
    ])
    expect_both_games(none)
  })
}
