// Short ways to make scraps, boards and readings in tests.
import ./board { Board }
import ./cell { Reading }
import ./geometry { Point }
import ./scrap { Scrap }

// The rows are separated by spaces.
pub fn scrap_of(name: Str, version: Str, rows: Str) -> Scrap {
  Scrap.new(name, version, "", rows.words().map(row => Text(row)))
}

// Makes loose scraps named A, B and so on, each from its version, its rows, x and y.
pub fn board_of(layout: [(Str, Str, Int, Int)]) -> Board {
  var board = Board.new()
  for index, (version, rows, x, y) in layout {
    board.add([scrap_of("{Char(u8('A' + index))}", version, rows)])
    piece = board.pieces[index]
    board.move_group(piece.group, Point { x: x - piece.x, y: y - piece.y })
  }

  board
}

// Makes the same scraps, all in one group.
pub fn locked(layout: [(Str, Str, Int, Int)]) -> Board {
  var board = board_of(layout)
  for index in 1..layout.size { board.lock(board.pieces[0].group, board.pieces[index].group) }
  board
}

pub fn positions(board: Board) -> List<(Int, Int)> {
  board.pieces.map(piece => (Int(piece.x), Int(piece.y)))
}

// Reads words such as "1T 2?", which are each a version and a tile.
pub fn readings_of(words: Str) -> List<Reading> {
  var readings = List<Reading>()
  for word in words.words() {
    char = word.char_list()[1]
    tile: Char? = if char == '?' { none } else { char }
    readings.push(Reading { piece: readings.size, version: word[..1], tile })
  }

  readings
}
