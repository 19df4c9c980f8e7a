// Changing one cell of a scrap, without breaking a chain (see chains.stet).
part of board

pub data BreaksChain {}

// Changes a piece's cell at this point, which has to be in its area.
pub fn Board.correct(edit self, index: Size, point: Point, tile: Tile?) {
  require index < @pieces.size

  claim changes_only_cell(old @pieces, @pieces, index, point) and @rulings == old @rulings
  claim fails == (old self).would_break_chain(index, point, tile)
  claim if succeeds { @pieces[index].tile_at(point) == tile } else { identical(self, old self) }
  claim keeps_chains(old @pieces, @pieces)

  corrected = @with_cell(index, point, tile)
  if breaks_chain(self, corrected, index) { fail BreaksChain {} }
  self = corrected
}

// Returns the board with that cell changed, whatever that does to the chains.
fn Board.with_cell(take self, index: Size, point: Point, tile: Tile?) -> Board {
  require index < @pieces.size

  claim changes_only_cell(@pieces, result.pieces, index, point) and result.rulings == @rulings
  claim result.pieces[index].tile_at(point) == tile

  var changed = self
  edit piece = changed.pieces[index]
  (column, row) = (point.x - piece.x, point.y - piece.y)

  // allow(slow-guard): it tests one character, and only when someone answers `c`.
  piece.scrap.edit_value(scrap => scrap.correct(column, row, tile))
  changed
}

// Lets a claim say when a correction is refused.
pub fn Board.would_break_chain(self, index: Size, point: Point, tile: Tile?) -> Bool {
  // That takes a cell on which the piece agrees with another of its group.
  claim if result {
    any mate, piece in @pieces {
      mate != index
        and piece.group == @pieces[index].group
        and agree_at(@pieces[index], piece, point)
    }
  }

  breaks_chain(self, @with_cell(index, point, tile), index)
}

// Every scrap has its place and its group, and is as it was, but for this piece's cell at the
// point.
pub spec fn changes_only_cell(before: [Piece], after: [Piece], index: Int, point: Point) -> Bool {
  after.size == before.size and every i, piece in before {
    after[i].x == piece.x
      and after[i].y == piece.y
      and after[i].group == piece.group
      and if i == index {
        differs_only_at(
          piece.scrap.value,
          after[i].scrap.value,
          point.x - piece.x,
          point.y - piece.y,
        )
      } else {
        after[i].scrap == piece.scrap
      }
  }
}
