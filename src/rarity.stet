// How much it's worth when two scraps show the same tile. Two scraps agree on grass almost
// anywhere, but on a shrine only where they belong.
import ./board { Board }
import ./scrap { Tile }

// How often each tile appears in all the scraps. Unknown cells aren't counted.
pub type Rarity { counts: Map<Tile, Int>, total: Size }

pub fn Rarity.new(board: Board) -> Rarity {
  var counts = Map<Tile, Int>(), total = 0
  for piece in board.pieces {
    for row in piece.scrap.rows {
      for cell in row {
        counts.increment(cell else continue)
        total += 1
      }
    }
  }

  Rarity { counts, total }
}

pub fn Rarity.weight(self, tile: Tile) -> Int {
  weight_of(@counts.get(tile) else panic("the tile is in a scrap of the board"), @total)
}

// A tile that fills 70% of the cells weighs 2, one in 10% weighs 22, and one in 0.1% weighs 307.
// With a logarithm, a meadow would outweigh a shrine.
fn weight_of(count: Size, total: Size) -> Int {
  require 0 < count <= total

  (100 * total / count).isqrt() - 9
}

// A rarer tile never weighs less, and every agreement is worth something.
pub proof fn rarer_weighs_more(rare: Size, common: Size, total: Size) {
  require 0 < rare <= common <= total

  claim weight_of(rare, total) >= weight_of(common, total) >= 1
  claim if 2 * rare <= common { weight_of(rare, total) > weight_of(common, total) }
}

expect weight_of(700, 1000) == 2 and weight_of(100, 1000) == 22 and weight_of(1, 1000) == 307
