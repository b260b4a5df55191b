import ./drawn_boards { DrawnBoard, fitting_sheets, count_by_right_answers }

test "with reuse, the counts match writing out every sheet" (drawn: DrawnBoard) {
  board = drawn.board()
  var budget = Budget(line: 1)
  expect board.count_with_reuse(edit budget) == count_by_right_answers(board, fitting_sheets(board))
}
