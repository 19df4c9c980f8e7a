// All that's kept between runs, how new scraps get into it, and its saved form.
import json { Json }
import ./board { Board, Coordinate, Piece, Ruling }
import ./geometry { Point }
import ./legend { Legend }
import ./scrap { Scrap }
import ./spelling { Spellings }
import ./transcript { Transcript }

pub data Archive { board: Board = Board.new(), legend: Legend = Legend.new() }

pub data Refusal { reason: Text }

// Adds the tiles and scraps that are new. The same file can be given again, and adds nothing.
pub fn Archive.add(edit self, transcript: Transcript) {
  for entry in transcript.tiles { add_tile(edit @legend, entry) }

  var names = Spellings.of(@board.pieces.map(piece => piece.scrap.name))
  var versions = Spellings.of(@board.pieces.map(piece => piece.scrap.version))
  var added = Map<Text, Scrap>()
  for given in transcript.scraps {
    scrap = given.relabeled(names.settle(given.name), versions.settle(given.version))
    known = @board.pieces.first_where(piece => piece.scrap.name == scrap.name)
    if known is some(piece) and piece.scrap.value == scrap { continue }

    // A source is traced by its name, and may belong to someone else, so it's never overwritten.
    if known is not none or added.get_or_insert(scrap.name, scrap) != scrap {
      fail Refusal { reason: "a different scrap is already called {scrap.name}" }
    }
  }

  @board.add(added.values()) catch _ { fail Refusal { reason: "there's no room on the canvas" } }
}

fn add_tile(edit known: Legend, entry: legend.Entry) {
  known.add(entry) catch taken {
    fail Refusal {
      reason: "the tile {entry.tile} is {taken.entry.name}, so it can't be {entry.name}",
    }
  }
}

data Saved { tiles: List<SavedTile>, scraps: List<SavedScrap>, rulings: List<SavedRuling> = [] }
data SavedTile { tile: Char, color: Text, name: Text }

data SavedScrap {
  name: Text,
  version: Text,
  source: Text,
  x: Coordinate,
  y: Coordinate,
  group: u32,
  rows: List<Text>,
}

data SavedRuling { first: Text, second: Text, x: Coordinate, y: Coordinate }

Saved is Json { is_saved = true }

pub fn Archive.encode(self) -> Text {
  var numbers = Map<Int, Size>()
  for (number, group) in @board.numbered_groups() { numbers[group.id] = number }

  tiles = @legend.entries.map((tile, entry) => {
    SavedTile { tile, color: entry.color.name, name: entry.name }
  })

  scraps = @board.pieces.map(piece => SavedScrap {
    name: piece.scrap.name,
    version: piece.scrap.version,
    source: piece.scrap.source,
    x: piece.x,
    y: piece.y,
    group: u32(numbers[piece.group]),
    rows: piece.scrap.lines(),
  })

  rulings = @board.rulings.map(ruling => SavedRuling {
    first: @board.pieces[ruling.first].scrap.name,
    second: @board.pieces[ruling.second].scrap.name,
    x: ruling.offset.x,
    y: ruling.offset.y,
  })

  json.pretty(json.encode(Saved { tiles, scraps, rulings })) + "\n"
}

// The file may have been edited by hand, so it's held to the same rules as new scraps are. But
// names or versions that look alike stay apart, since an older release may have saved them so.
pub fn decode(bytes: [u8]) -> Archive {
  saved = json.decode_saved<Saved>(bytes) catch e { fail Refusal { reason: "{e}" } }
  var known = Legend.new()
  for each in saved.tiles { add_tile(edit known, restore_tile(each)) }

  var pieces = List<Piece>(), names = Set<Text>()
  for each in saved.scraps {
    if names.has(each.name) { fail Refusal { reason: "two scraps are called {each.name}" } }
    names.add(each.name)
    pieces.push(restore_piece(each))
  }

  var restored = Board.of(pieces) catch scattered {
    fail Refusal { reason: "the scraps of group {scattered.group} don't hold together" }
  }

  for each in saved.rulings { restore_ruling(edit restored, each) }

  Archive { board: restored, legend: known }
}

fn restore_tile(saved: SavedTile) -> legend.Entry {
  if not scrap.is_tile(saved.tile) or not scrap.is_printable(saved.name) {
    fail Refusal { reason: "the tile {saved.name} isn't valid" }
  }

  color = legend.Color.from_name(saved.color)
    else fail Refusal { reason: "{saved.color} isn't a color" }

  legend.Entry { tile: saved.tile, color, name: saved.name }
}

fn restore_piece(saved: SavedScrap) -> Piece {
  restored = Scrap.new(saved.name, saved.version, saved.source, saved.rows) catch flaw {
    fail Refusal { reason: "{saved.name}: {flaw.message()}" }
  }

  Piece { scrap: Frozen.of(restored), x: saved.x, y: saved.y, group: saved.group }
}

fn restore_ruling(edit restored: Board, saved: SavedRuling) {
  (first, second) = (ruled_piece(restored, saved.first), ruled_piece(restored, saved.second))
  if first == second {
    fail Refusal { reason: "a ruling names {saved.first} twice" }
  }

  ruling = Ruling { first, second, offset: Point { x: saved.x, y: saved.y } }
  restored.rule_out(ruling) catch _ {
    fail Refusal { reason: "{restored.describe(ruling)} is both locked and ruled out" }
  }
}

fn ruled_piece(restored: Board, name: Str) -> Size {
  restored.pieces.find_where(piece => piece.scrap.name == name)
    else fail Refusal { reason: "a ruling names {name}, which isn't a scrap" }
}
