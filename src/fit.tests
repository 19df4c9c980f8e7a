import ./fixtures { Sketch, board_locked_anywhere, board_of, fits_for_first, positions, ruling_of }
import ./model

test "the smaller group moves, and a bystander makes room" {
  var board = board_of([("1", "ab", 0, 0), ("1", "bc", 1, 0), ("1", "cd", 9, 9), ("1", "z", 3, 0)])
  board.lock(board.group_of(0), board.group_of(1))
  placed = fits_for_first(board)[0].apply(board, board.group_of(0))
  expect positions(placed) == [(0, 0), (1, 0), (2, 0), (0, 3)]
  expect placed.groups() == board.groups()
}

test "a fit's ruling names the plain model's pair, and rules out just that fit" (
  first: Sketch,
  rest: List<Sketch>,
) {
  board = board_locked_anywhere([first] + rest.first_items(6))
  group = board.group_of(0)
  for fit in fits_for_first(board) {
    ruling = fit.ruling(board, group)
    other = board.group_of(fit.contact.piece)
    expect model.ruled_pair(board.pieces, group.id, other.id, fit.shift.x, fit.shift.y)
      == (ruling.first, ruling.second)
    expect model.breaks(board.pieces, ruling, group.id, other.id, fit.shift.x, fit.shift.y)
  }
}

test "of equal pairs, a ruling names our earliest scrap first, and then theirs" {
  var board =
    board_of([("1", "abc", 0, 0), ("1", "cde", 2, 0), ("1", "cde", 2, 5), ("1", "abc", 0, 5)])
  board.lock(board.group_of(0), board.group_of(1))
  board.lock(board.group_of(2), board.group_of(3))
  expect fits_for_first(board)[0].ruling(board, board.group_of(0)) == ruling_of(0, 3, 0, 0)
}
