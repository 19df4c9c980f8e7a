// Changing one cell of a scrap, without breaking a chain (see chains.stet).
part of board

pub data BreaksChain {}

// Changes a piece's cell at this point, which has to be in its area.
pub fn Board.correct(edit self, index: Size, point: Point, tile: Tile?) {
  require index < @pieces.size

  claim changes_only_cell(old @pieces, @pieces, index, point) and @rulings == old @rulings
  claim fails == (old self).would_break_chain(index, point, tile)
  claim if succeeds { @pieces[index].tile_at(point) == tile } else { identical(self, old self) }
  claim keeps_chains(old @pieces, @pieces)

  if @would_break_chain(index, point, tile) { fail BreaksChain {} }
  self = @with_cell(index, point, tile)
}

// Returns whether two locked scraps that a chain of agreeing cells joins would have no such chain
// after this correction.
pub fn Board.would_break_chain(self, index: Size, point: Point, tile: Tile?) -> Bool {
  // That takes a cell on which the piece agrees with another of its group.
  claim if result {
    any mate, piece in @pieces {
      mate != index
        and piece.group == @pieces[index].group
        and agree_at(@pieces[index], piece, point)
    }
  }

  loses_neighbor(self, @with_cell(index, point, tile), index)
}

fn Board.with_cell(take self, index: Size, point: Point, tile: Tile?) -> Board {
  require index < @pieces.size

  claim changes_only_cell(@pieces, result.pieces, index, point) and result.rulings == @rulings
  claim result.pieces[index].tile_at(point) == tile

  var changed = self
  edit piece = changed.pieces[index]
  (column, row) = (point.x - piece.x, point.y - piece.y)
  piece.scrap.edit_value(scrap => scrap.correct(column, row, tile))
  changed
}

// Every scrap has its place and its group, and is as it was, but for this piece's cell at the
// point.
pub spec fn changes_only_cell(before: [Piece], after: [Piece], index: Int, point: Point) -> Bool {
  after.size == before.size and every i, piece in before {
    after[i].x == piece.x
      and after[i].y == piece.y
      and after[i].group == piece.group
      and if i == index {
        differs_only_at(
          piece.scrap.value,
          after[i].scrap.value,
          point.x - piece.x,
          point.y - piece.y,
        )
      } else {
        after[i].scrap == piece.scrap
      }
  }
}

// Returns whether a change to one piece leaves it with no chain to a locked piece that it agreed
// with. Counting the clusters wouldn't tell, since the change may also join two of them.
fn loses_neighbor(before: Board, after: Board, index: Size) -> Bool {
  require index < before.pieces.size and after.pieces.size == before.pieces.size

  claim if not result and changes_only_scrap(before.pieces, after.pieces, index) {
    keeps_chains(before.pieces, after.pieces)
  }

  claim if result {
    any mate, piece in before.pieces {
      mate != index
        and piece.group == before.pieces[index].group
        and agree(before.pieces[index], piece)
        and not agree(after.pieces[index], after.pieces[mate])
    }
  }

  members = before.members(before.pieces[index].group)
  unlinked = members.filter(mate => {
    agree_somewhere(before.pieces[index], before.pieces[mate])
      and not agree_somewhere(after.pieces[index], after.pieces[mate])
  })

  // Most corrections lose no link, and a large group takes a while to search.
  if unlinked.is_empty() { return false }

  clusters = after.clusters(members, :agreement)
  joined = clusters.first_where(cluster => cluster.has(index)) else panic("it's in its own group")
  if not unlinked.all(mate => joined.has(mate)) { return true }

  prove every mate, piece in before.pieces {
    if piece.group == before.pieces[index].group and agree(before.pieces[index], piece) {
      joined.has(mate) or agree(after.pieces[index], after.pieces[mate])
    }
  }

  prove if changes_only_scrap(before.pieces, after.pieces, index) {
    keeps_chains(before.pieces, after.pieces)
  } by {
    neighbors_suffice(before.pieces, after.pieces, index)
  }

  false
}

// Every chain lasts if the changed piece still has one to each piece that it agreed with.
proof fn neighbors_suffice(before: [Piece], after: [Piece], index: Size) {
  require index < before.size and changes_only_scrap(before, after, index)
  require every side: List<Size> {
    every mate, piece in before {
      if is_cut_off(after, side)
          and piece.group == before[index].group
          and agree(before[index], piece) {
        side.has(mate) == side.has(index)
      }
    }
  }

  claim keeps_chains(before, after)
}

spec fn changes_only_scrap(before: [Piece], after: [Piece], index: Int) -> Bool {
  after.size == before.size and every i, piece in before {
    after[i].group == piece.group and (i == index or after[i] == piece)
  }
}
