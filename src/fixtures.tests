// Short ways to make scraps, boards and readings in tests.
import ./board { Board, Piece, Ruling }
import ./cell { Reading }
import ./fit { Fit }
import ./geometry { Point }
import ./model
import ./rarity { Rarity }
import ./scrap { Scrap }
import ./search

// The rows are separated by spaces.
pub fn scrap_of(name: Str, version: Str, rows: Str) -> Scrap {
  Scrap.new(name, version, "", rows.words().map(row => Text(row)))
}

// Makes loose scraps named A, B and so on, each from its version, its rows, x and y.
pub fn board_of(layout: [(Str, Str, Int, Int)]) -> Board {
  var board = Board.new()
  for index, (version, rows, x, y) in layout {
    board.add([scrap_of("{Char(u8('A' + index))}", version, rows)])
    piece = board.pieces[index]
    board.move_group(board.group_of(index), Point { x: x - piece.x, y: y - piece.y })
  }

  board
}

// Makes the same scraps, all in one group.
pub fn locked(layout: [(Str, Str, Int, Int)]) -> Board {
  var board = board_of(layout)
  for index in 1..layout.size { board.lock(board.group_of(0), board.group_of(index)) }
  board
}

// Makes the scraps of both layouts, with those of each in a group.
pub fn two_groups(first: [(Str, Str, Int, Int)], second: [(Str, Str, Int, Int)]) -> Board {
  pieces = board_of(first + second).pieces
  regrouped(pieces, List.filled(first.size, 0) + List.filled(second.size, 1))
}

pub fn positions(board: Board) -> List<(Int, Int)> {
  board.pieces.map(piece => (Int(piece.x), Int(piece.y)))
}

// Returns the members of each group, with the largest group first.
pub fn memberships(board: Board) -> List<List<Size>> { board.groups().map(group => group.members) }

pub fn fits_for_first(board: Board) -> List<Fit> {
  search.suggest(board, board.group_of(0), Rarity.new(board))
}

// Reads words such as "1T 2?", which are each a version and a tile.
pub fn readings_of(words: Str) -> List<Reading> {
  var readings = List<Reading>()
  for word in words.words() {
    char = word.char_list()[1]
    tile: Char? = if char == '?' { none } else { char }
    readings.push(Reading { piece: readings.size, version: word[..1], tile })
  }

  readings
}

pub type Small = Int where 0 <= it <= 3

// A generated scrap. Its few tiles, places and groups make overlaps and ties likely.
pub data Sketch {
  cells: [Small; 6],
  is_tall: Bool,
  is_patched: Bool,
  x: Small,
  y: Small,
  group: Small,
}

// Puts about three quarters of the scraps in one group, and the rest in another. Spread over four
// groups, a few scraps would seldom make a long chain or a vote.
pub fn mostly_in_one_group(sketches: [Sketch]) -> List<Sketch> {
  sketches.map(sketch => Sketch { ..sketch, group: if sketch.group == 3 { 1 } else { 0 } })
}

// Locks the scraps of each sketched group together, even if they lie apart.
pub fn board_locked_anywhere(sketches: [Sketch]) -> Board {
  var board = Board.new()
  for index, sketch in sketches {
    cells = sketch.cells.map(cell => [".", "T", "A", "?"][cell])
    rows = cells.chunks(if sketch.is_tall { 2 } else { 3 }).map(row => row.join("")).join(" ")
    board.add([scrap_of("{index}", if sketch.is_patched { "2" } else { "1" }, rows)])
    piece = board.pieces[index]
    board.move_group(board.group_of(index), Point { x: sketch.x - piece.x, y: sketch.y - piece.y })
    if sketches[..index].find_where(other => other.group == sketch.group) is some(mate) {
      board.lock(board.group_of(mate), board.group_of(index))
    }
  }

  board
}

// Makes the same scraps, but locks them only where a known cell agrees, as the program does.
pub fn board_locked_by_agreement(sketches: [Sketch]) -> Board {
  held_by_agreement(board_locked_anywhere(sketches).pieces)
}

// Makes the same scraps, but locks them wherever they overlap, as an older release could save them.
pub fn board_locked_by_overlap(sketches: [Sketch]) -> Board {
  pieces = board_locked_anywhere(sketches).pieces
  regrouped(pieces, model.grouping_by_overlap(pieces))
}

fn held_by_agreement(pieces: [Piece]) -> Board {
  regrouped(pieces, model.grouping_by_evidence(pieces))
}

fn regrouped(pieces: [Piece], groups: [Size]) -> Board {
  Board.of(List.filled_by(pieces.size, index => Piece { ..pieces[index], group: groups[index] }))
}

// Eighty tiles, all different.
pub const west = "abcdefghijklmnopqrstuvwxyzABCDEFGHIJKLMN"
pub const east = "OPQRSTUVWXYZ0456789#$%&()*+,-./:;<=>@[]^"

// Makes loose scraps of version 1 that are one row each.
pub fn rows_of(rows: [Text]) -> Board {
  board_of(List.filled_by(rows.size, index => ("1", rows[index][..], 0, 3 * index)))
}

// A generated scrap that's long enough to earn a grade. It's one row of a world that repeats
// itself.
pub data Strip { start: Small, length: Small, flaw: Small, is_patched: Bool, group: Small }

pub fn board_from_strips(strips: [Strip]) -> Board {
  world = west + "~~~~~" + west[..25] + east
  var pieces = List<Piece>()
  for index, strip in strips {
    x = [0, 5, 30, 45][strip.start]
    row = world[x..x + [10, 41, 50, 65][strip.length]]
    flawed = row[..7] + [row[7..8], row[7..8], "?", "_"][strip.flaw] + row[8..]
    scrap = scrap_of("{index}", if strip.is_patched { "2" } else { "1" }, flawed)

    // Half of them are loose.
    group = if strip.group < 2 { strip.group } else { 2 + index }
    pieces.push(Piece { scrap: Frozen.of(scrap), x, y: 0, group })
  }

  held_by_agreement(pieces)
}

pub fn ruling_of(first: Size, second: Size, x: Int, y: Int) -> Ruling {
  Ruling { first, second, offset: Point { x, y } }
}
