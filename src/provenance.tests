import ./fixtures { board_of, locked }

test "a cell is traced to every scrap that covers it, outvoted or hidden" {
  board = locked([("2", "a?", 0, 1), ("1", "xx aT", 0, 0), ("1", "#", 1, 1), ("1", "Tz", 1, 1)])
  point = Point { x: 1, y: 1 }
  [older, newer] = testimonies(board, point, board.readings_at(point)) else panic("two versions")
  expect older.version == "1" and older.verdict == :majority('T')
  expect older.sources == [
    Source { scrap: "B", column: 2, row: 2, tile: 'T' },
    Source { scrap: "C", column: 1, row: 1, tile: '#' },
    Source { scrap: "D", column: 1, row: 1, tile: 'T' },
  ]
  expect newer.verdict == :unseen
  expect newer.sources == [Source { scrap: "A", column: 2, row: 1, tile: none }]
}

test "the record has the disagreements of locked scraps only" {
  layout = [("1", "ab c?", 5, 5), ("2", "aX Yd", 5, 5), ("1", "Z", 5, 6)]
  expect disagreements(board_of(layout)).is_empty()
  expect disagreements(locked(layout)).map(each => (each.place, each.summary()))
    == [(Point { x: 2, y: 1 }, Text("1 [b] 2 [X]")), (Point { x: 1, y: 2 }, Text("1 [cZ] 2 [Y]"))]
}
