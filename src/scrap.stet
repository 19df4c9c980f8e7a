// A scrap is one screenshot, transcribed as a small grid of tiles.
import extra/tui

// A tile is known by the character that stands for it.
pub type Tile = Char

// These stand on a map where no tile can be shown, so no tile may use them. A map has the mark of a
// conflict only where that's tied, but the screen marks every one.
pub const unknown_mark: Char = '?'
pub const conflict_mark: Char = '!'
pub const difference_mark: Char = '≠'

// A tile takes exactly one column, so that the rows of a map line up.
pub fn is_tile(char: Char) -> Bool {
  not [unknown_mark, conflict_mark, difference_mark].has(char)
    and not char.is_space()
    and not char.is_unsafe_to_print()
    and tui.display_width("{char}") == 1
}

pub type Scrap {
  pub readonly name: Text,
  // The version of the game that the screenshot shows.
  pub readonly version: Text,
  // Where the screenshot came from, in the transcriber's words. It may be empty.
  pub readonly source: Text,
  pub readonly width: Size,
  // A cell is none where a menu or a player hid it.
  pub readonly rows: List<List<Tile?>>,
}
  // No row is short, and a hidden cell can't pass for a tile that other hidden cells agree with.
  claim every row in @rows { row.size == @width and not row.has(some(unknown_mark)) }

pub type Flaw =
  | no_name
  | no_version
  | unprintable_label
  | no_rows
  | uneven_row(row: Size, width: Size, expected: Size)
  | bad_tile(row: Size, column: Size)

// Makes a scrap from rows of text, with one character for each cell.
pub fn Scrap.new(name: Str, version: Str, source: Str, lines: [Text]) -> Scrap {
  claim if succeeds {
    result.rows.size == lines.size
      and every y, line in lines { is_reading_of(line.chars.remaining(), result.rows[y]) }
  }

  if name.is_blank() { fail Flaw.no_name }
  if version.is_blank() { fail Flaw.no_version }
  if not [name, version, source].all(label => is_printable(label)) { fail Flaw.unprintable_label }

  width = (lines.first() else fail Flaw.no_rows).char_count()
  if width == 0 { fail Flaw.no_rows }

  var rows = List<List<Tile?>>()
  for row, line in lines {
    cells = read_cells(line, row)

    // A dropped character would shift the rest of its row, so short rows aren't padded.
    if cells.size != width { fail Flaw.uneven_row(row, cells.size, width) }
    rows.push(cells)
  }

  Scrap { name, version, source, width, rows }
}

// Each `?` is a hidden cell, and each other character is its own tile.
spec fn is_reading_of(chars: [Char], cells: [Tile?]) -> Bool {
  cells.size == chars.size and every x, char in chars {
    if char == '?' { cells[x] is none } else { cells[x] == some(char) }
  }
}

pub fn is_printable(label: Str) -> Bool {
  not label.chars.any(char => char.is_unsafe_to_print() or char is '\t' | '\n' | '\r')
}

fn read_cells(line: Str, row: Size) -> List<Tile?> {
  claim if succeeds {
    not result.has(some(unknown_mark)) and is_reading_of(line.chars.remaining(), result)
  }

  var cells = List<Tile?>()
  spec chars = line.chars.remaining()
  for char in line.chars {
    invariant cells.size <= chars.size and _rest.chars.remaining() == chars[cells.size..]

    if char != unknown_mark and not is_tile(char) { fail Flaw.bad_tile(row, cells.size) }
    cells.push(if char == unknown_mark { none } else { char })
  }

  cells
}

pub fn Scrap.relabeled(self, name: Str, version: Str) -> Scrap {
  require [name, version].all(label => not label.is_blank() and is_printable(label))

  Scrap { ..self, name, version }
}

// The column and row count from 0.
pub fn Scrap.correct(edit self, column: Size, row: Size, tile: Tile?) {
  require if tile is some(char) { is_tile(char) }

  claim differs_only_at(old self, self, column, row) and @rows[row][column] == tile

  @rows[row][column] = tile
}

// The labels, the size and every other cell are the same.
pub spec fn differs_only_at(before: Scrap, after: Scrap, column: Int, row: Int) -> Bool {
  after.name == before.name
    and after.version == before.version
    and after.source == before.source
    and after.width == before.width
    and after.rows.size == before.rows.size
    and every y, cells in before.rows {
      every x, cell in cells { (x == column and y == row) or after.rows[y][x] == cell }
    }
}

// Returns the rows as a file of scraps would have them.
pub fn Scrap.lines(self) -> List<Text> {
  @rows.map(row => row.map(cell => "{cell else unknown_mark}").join(""))
}

// Returns the row that has the flaw, if it's in one.
pub fn Flaw.row(self) -> Size? {
  match self {
    :uneven_row(row, _, _) | :bad_tile(row, _) => row
    :no_name | :no_version | :unprintable_label | :no_rows => none
  }
}

pub fn Flaw.message(self) -> Text {
  match self {
    :no_name => "the scrap has no name"
    :no_version => "the scrap has no version"
    :unprintable_label => "the scrap's name, version or source has a control character"
    :no_rows => "the scrap has no rows"
    :uneven_row(_, width, expected) => "the row is {width} wide, but the first is {expected}"
    :bad_tile(_, column) => "column {column + 1} isn't a tile (write ? for an unknown cell)"
  }
}
