// Short ways to make scraps and boards in tests.
import ./board { Board }
import ./geometry { Point }
import ./scrap { Scrap }

// The rows are separated by spaces.
pub fn scrap_of(name: Str, version: Str, rows: Str) -> Scrap {
  Scrap.new(name, version, "", rows.words().map(row => Text(row)))
}

// Makes loose scraps named A, B and so on, each from its version, its rows, x and y.
pub fn board_of(layout: [(Str, Str, Int, Int)]) -> Board {
  var board = Board.new()
  for index, (version, rows, x, y) in layout {
    board.add([scrap_of("{Char(u8('A' + index))}", version, rows)])
    piece = board.pieces[index]
    board.move_group(piece.group, Point { x: x - piece.x, y: y - piece.y })
  }

  board
}

pub fn positions(board: Board) -> List<(Int, Int)> {
  board.pieces.map(piece => (Int(piece.x), Int(piece.y)))
}
