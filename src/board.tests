import ./fixtures {
  Sketch, Small, board_locked_anywhere, board_locked_by_agreement, board_of, locked, memberships,
  mostly_in_one_group, positions, ruling_of, scrap_of,
}
import ./model

test "new scraps are loose, and lie apart below the rest" {
  var board = board_of([("1", "ab cd", 5, 5)])
  board.add([scrap_of("B", "1", "abc"), scrap_of("C", "1", "a b")])
  expect positions(board) == [(5, 5), (5, 9), (10, 9)]
  expect board.everything().all(index => board.group_of(index).is_loose())
}

test "a group moves as one, and stops as one at the edge" {
  var board = board_of([("1", "ab", 0, 0), ("1", "bc", 1, 0), ("1", "z", 9, 9)])
  board.lock(board.group_of(0), board.group_of(1))
  group = board.group_of(0)
  board.move_group(group, Point { x: -4, y: 2 })
  expect positions(board) == [(-4, 2), (-3, 2), (9, 9)]
  expect board.move_group(group, Point { x: 1_000_000_004, y: 0 }) fails OffCanvas {}
  expect positions(board) == [(-4, 2), (-3, 2), (9, 9)]
}

test "a survey has each scrap's reading, inside the area only" {
  board = board_of([("1", "ab cd", -1, 0), ("2", "?e", 0, 1)])
  cells = board.survey(board.everything(), Rect.new(Point { x: 0, y: 1 }, 5, 5))
  expect cells.size == 2
  expect cells[Point { x: 0, y: 1 }] == [
    Reading { piece: 0, version: "1", tile: 'd' },
    Reading { piece: 1, version: "2", tile: none },
  ]
  expect cells[Point { x: 1, y: 1 }] == [Reading { piece: 1, version: "2", tile: 'e' }]
}

test "a scrap comes out of its group, and the rest stay locked" {
  var board = locked([("1", "abc", 0, 0), ("1", "bcd", 1, 0), ("1", "cde", 2, 0)])
  expect memberships(board) == [[0, 1, 2]]
  board.unlock(1)
  expect memberships(board) == [[0, 2], [1]] and positions(board) == [(0, 0), (1, 0), (2, 0)]
}

test "without the scrap that joined them, two parts come apart" {
  // The first and the last overlap, but only where both are unknown.
  var board = locked([("1", "ab?", 0, 0), ("1", "bcd", 1, 0), ("1", "?de", 2, 0)])
  board.remove(1)
  expect memberships(board) == [[0], [1]] and positions(board) == [(0, 0), (2, 0)]
}

test "after an unlock, the scraps that still hold together stay locked" (sketches: List<Sketch>) {
  board = board_locked_by_agreement(mostly_in_one_group(sketches.first_items(8)))
  for index in 0..board.pieces.size {
    var expected = copy board.pieces, unlocked = copy board, removed = copy board
    expected[index].group = -1
    unlocked.unlock(index)
    expect model.grouping(unlocked.pieces) == model.grouping_by_evidence(expected)

    expected.remove(index)
    removed.remove(index)
    expect model.grouping(removed.pieces) == model.grouping_by_evidence(expected)
  }
}

test "saved pieces pass exactly when agreeing cells hold their groups, and open if overlaps do" (
  sketches: List<Sketch>,
) {
  pieces = board_locked_anywhere(sketches.first_items(5)).pieces
  (groups, chains) = (model.grouping(pieces), model.grouping_by_evidence(pieces))
  if groups != model.grouping_by_overlap(pieces) {
    expect Board.of(pieces) fails Scattered { .. }
    return
  }

  board = Board.of(pieces)
  expect board.pieces == pieces
  expect (board.unjoined_pair() is none) == (groups == chains)
  if board.unjoined_pair() is some((a, b)) {
    expect groups[a] == groups[b] and chains[a] != chains[b]
  }
}

test "a ruling stops a lock at its offset alone, however the groups have grown" {
  var board = board_of([("1", "ab", 0, 0), ("1", "bc", 1, 0), ("1", "cd", 2, 0), ("1", "de", 3, 0)])
  ruling = each(ruling_of(0, 3, -3, 0), ruling_of(3, 0, 3, 0))
  board.rule_out(ruling)
  board.lock(board.group_of(1), board.group_of(0))
  board.lock(board.group_of(2), board.group_of(3))
  (left, right) = (board.group_of(1), board.group_of(2))
  expect board.lock(left, right) fails RuledOut { ruling }
  expect board.groups().size == 2

  board.move_group(left, each(Point { x: 1, y: 0 }, Point { x: 0, y: 1 }))
  board.lock(left, right)
  expect board.groups().size == 1 and board.rulings == [ruling]
}

test "a removed scrap takes its rulings along, and the others keep their scraps" {
  var board = board_of(List.filled(4, ("1", "a", 0, 0)))
  for (first, second) in [(3, 0), (1, 2), (0, 1), (2, 3)] {
    board.rule_out(ruling_of(first, second, 1, 2))
  }

  board.remove(1)
  expect board.rulings.map(ruling => board.describe(ruling)) == ["D on A at 1, 2", "C on D at 1, 2"]
}

test "a corrected board is as if its scrap had been typed that way" (
  first: Sketch,
  rest: List<Sketch>,
  choice: u8,
  tile: Small,
) {
  var sketches = [first] + rest.first_items(4)
  var board = board_locked_anywhere(sketches)
  (index, at) = (choice / 6 % sketches.size, choice % 6)
  Sketch { x, y, is_tall, .. } = sketches[index]
  width = if is_tall { 2 } else { 3 }
  tiles: [Tile?; 4] = ['.', 'T', 'A', none]
  point = Point { x: x + at % width, y: y + at / width }
  before = copy board
  sketches[index].cells[at] = tile
  retyped = board_locked_anywhere(sketches)
  if model.breaks_a_chain(before.pieces, retyped.pieces) {
    expect board.correct(index, point, tiles[tile]) fails BreaksChain {}
    expect board == before
  } else {
    board.correct(index, point, tiles[tile])
    expect board == retyped
  }
}

test "two scraps may lose their last agreeing cell, if a third still joins them" {
  var board = locked([("1", "ab", 0, 0), ("1", "bc", 1, 0), ("1", "a?c", 0, 0)])
  expect board.correct(0, Point { x: 1, y: 0 }, 'X') succeeds
}

test "a correction can't trade one chain for another" {
  var board = locked([("1", "ab", 0, 0), ("1", "bc", 1, 0), ("1", "Xd", 1, 0)])
  expect board.correct(0, Point { x: 1, y: 0 }, 'X') fails BreaksChain {}
}

test "a lock with no agreeing cell holds until a scrap leaves the group" {
  var board = locked([("1", "aX", 0, 0), ("1", "bc", 1, 0), ("1", "cd", 2, 0)])
  board.correct(0, Point { x: 1, y: 0 }, 'Y')
  expect memberships(board) == [[0, 1, 2]]
  board.unlock(2)
  expect memberships(board) == [[0], [1], [2]]
}
