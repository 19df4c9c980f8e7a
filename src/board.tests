import ./fixtures { board_of, locked, positions, scrap_of }

test "new scraps are loose, and lie apart below the rest" {
  var board = board_of([("1", "ab cd", 5, 5)])
  board.add([scrap_of("B", "1", "abc"), scrap_of("C", "1", "a b")])
  expect positions(board) == [(5, 5), (5, 9), (10, 9)]
  expect board.pieces.all(piece => board.members(piece.group).size == 1)
}

test "a group moves as one, and stops as one at the edge" {
  var board = board_of([("1", "ab", 0, 0), ("1", "bc", 1, 0), ("1", "z", 9, 9)])
  group = board.pieces[0].group
  board.lock(group, board.pieces[1].group)
  board.move_group(group, Point { x: -4, y: 2 })
  expect positions(board) == [(-4, 2), (-3, 2), (9, 9)]
  expect board.move_group(group, Point { x: 1_000_000_004, y: 0 }) fails OffCanvas {}
  expect positions(board) == [(-4, 2), (-3, 2), (9, 9)]
}

test "a survey has each scrap's reading, inside the area only" {
  board = board_of([("1", "ab cd", -1, 0), ("2", "?e", 0, 1)])
  cells = board.survey(board.everything(), Rect.new(Point { x: 0, y: 1 }, 5, 5))
  expect cells.size == 2
  expect cells[Point { x: 0, y: 1 }] == [
    Reading { piece: 0, version: "1", tile: 'd' },
    Reading { piece: 1, version: "2", tile: none },
  ]
  expect cells[Point { x: 1, y: 1 }] == [Reading { piece: 1, version: "2", tile: 'e' }]
}

test "a scrap comes out of its group, and the rest stay locked" {
  var board = locked([("1", "abc", 0, 0), ("1", "bcd", 1, 0), ("1", "cde", 2, 0)])
  expect board.groups() == [[0, 1, 2]]
  board.unlock(1)
  expect board.groups() == [[0, 2], [1]] and positions(board) == [(0, 0), (1, 0), (2, 0)]
}

test "without the scrap that joined them, two parts come apart" {
  // The first and the last overlap, but only where both are unknown.
  var board = locked([("1", "ab?", 0, 0), ("1", "bcd", 1, 0), ("1", "?de", 2, 0)])
  board.remove(1)
  expect board.groups() == [[0], [1]] and positions(board) == [(0, 0), (2, 0)]
}
