import ./samples { board_of }
import ./shorthand

test "the log has each ball's number, its striker and the score after it" {
  board = board_of("innings: T = A, B; # play; bowler: K; 1; wd; lbw; 4")
  expect board.log.map(row => row.line) == [0, 2, 3, 4, 5, 6]
  (single, wide, lbw) = (shorthand.parse("1"), shorthand.parse("wd"), shorthand.parse("lbw"))
  expect board.log[1..].map(row => row.effect) == [
    :noted,
    :scored(Score { number: 1, striker: 0, delivery: single, total: 1, wickets: 0 }),
    :scored(Score { number: 2, striker: 1, delivery: wide, total: 2, wickets: 0 }),
    :scored(Score { number: 2, striker: 1, delivery: lbw, total: 2, wickets: 1 }),
    :uncounted,
  ]
}
