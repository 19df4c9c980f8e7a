// How much it's worth when two scraps show the same tile. Two scraps agree on grass almost
// anywhere, but on a shrine only where they belong.
import ./board { Board, Piece }
import ./scrap { Tile }

// How often each tile appears in all the scraps. Unknown cells aren't counted.
pub type Rarity { counts: Map<Tile, Int>, total: Size }

// The counts are those of exactly these pieces' scraps.
pub spec fn Rarity.is_count_of(self, pieces: [Piece]) -> Bool {
  @total == known_cells(pieces)
    and every tile: Tile { (@counts.get(tile) else 0) == occurrences(pieces, tile) }
}

spec fn known_cells(pieces: [Piece]) -> Int {
  pieces.sum(piece => piece.scrap.rows.sum(row => row.count(cell => cell is not none)))
}

spec fn occurrences(pieces: [Piece], tile: Tile) -> Int {
  pieces.sum(piece => in_rows(piece.scrap.rows, tile))
}

spec fn in_rows(rows: [List<Tile?>], tile: Tile) -> Int { rows.sum(row => in_row(row, tile)) }

spec fn in_row(row: [Tile?], tile: Tile) -> Int { row.count(cell => cell == some(tile)) }

pub fn Rarity.new(board: Board) -> Rarity {
  claim result.is_count_of(board.pieces)

  var counts = Map<Tile, Int>(), total = 0
  for index, piece in board.pieces {
    invariant every tile: Tile {
      (counts.get(tile) else 0) == occurrences(board.pieces[..index], tile)
    }

    spec before_piece = counts
    for y, row in piece.scrap.rows {
      invariant every tile: Tile {
        (counts.get(tile) else 0)
          == (before_piece.get(tile) else 0) + in_rows(piece.scrap.rows[..y], tile)
      }

      spec before_row = counts
      for x, cell in row {
        invariant every tile: Tile {
          (counts.get(tile) else 0) == (before_row.get(tile) else 0) + in_row(row[..x], tile)
        }

        prove every tile: Tile {
          in_row(row[..x + 1], tile)
            == in_row(row[..x], tile) + if cell == some(tile) { 1 } else { 0 }
        }

        counts.get_or_insert(cell else continue, 0) += 1
        total += 1
      }
    }
  }

  Rarity { counts, total }
}

pub fn Rarity.weight(self, tile: Tile) -> Int {
  weight_of(@counts.get(tile) else panic("the tile is in a scrap of the board"), @total)
}

// A tile that fills 70% of the cells weighs 2, one in 10% weighs 22, and one in 0.1% weighs 307.
// With a logarithm, a meadow would outweigh a shrine.
fn weight_of(count: Size, total: Size) -> Int {
  require 0 < count <= total

  (100 * total / count).isqrt() - 9
}

// A rarer tile never weighs less, and every agreement is worth something.
pub proof fn rarer_weighs_more(rare: Size, common: Size, total: Size) {
  require 0 < rare <= common <= total

  claim weight_of(rare, total) >= weight_of(common, total) >= 1
  claim if 2 * rare <= common { weight_of(rare, total) > weight_of(common, total) }
}

// The same holds of the tiles on a board, by how often its scraps really show them.
pub proof fn rarer_tile_weighs_more(rarity: Rarity, pieces: [Piece], rare: Tile, common: Tile) {
  require rarity.is_count_of(pieces)
  require 0 < occurrences(pieces, rare) <= occurrences(pieces, common)

  claim rarity.weight(rare) >= rarity.weight(common) >= 1
  claim if 2 * occurrences(pieces, rare) <= occurrences(pieces, common) {
    rarity.weight(rare) > rarity.weight(common)
  }

  prove occurrences(pieces, common) <= known_cells(pieces)

  rarer_weighs_more(rarity.counts[rare], rarity.counts[common], rarity.total)
}

expect weight_of(700, 1000) == 2 and weight_of(100, 1000) == 22 and weight_of(1, 1000) == 307
