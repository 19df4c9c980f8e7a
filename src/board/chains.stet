// What holds a group together. Two locked scraps agree if they show the same tile in some cell, and
// a chain is a series of scraps in which each agrees with the next.
part of board

spec fn known_tile(piece: Piece, point: Point) -> Tile? {
  row = piece.scrap.rows.get(point.y - piece.y) else return none
  if 0 <= point.x - piece.x < row.size { row[point.x - piece.x] } else { none }
}

spec fn agree_at(a: Piece, b: Piece, point: Point) -> Bool {
  known_tile(a, point) is not none and known_tile(a, point) == known_tile(b, point)
}

spec fn agree(a: Piece, b: Piece) -> Bool {
  any point: Point { agree_at(a, b, point) }
}

// This is how the claims define a chain, with no need to spell out its steps. A side is a set of
// pieces, and it's cut off if none of them agrees with a locked piece outside it. A chain joins two
// pieces exactly when no side that's cut off has just one of them.
spec fn is_cut_off(pieces: [Piece], side: [Size]) -> Bool {
  every i, a in pieces {
    every j, b in pieces {
      if a.group == b.group and agree(a, b) { side.has(i) == side.has(j) }
    }
  }
}

// Any two locked scraps that a chain of agreeing cells joined still have one.
spec fn keeps_chains(before: [Piece], after: [Piece]) -> Bool {
  every side: List<Size> {
    if is_cut_off(after, side) { is_cut_off(before, side) }
  }
}

fn agree_somewhere(a: Piece, b: Piece) -> Bool {
  claim result == agree(a, b)

  common = a.area().intersection(b.area()) else return false
  for y in common.top..common.bottom {
    invariant every spot: Point { spot.y >= y or not agree_at(a, b, spot) }

    for x in common.left..common.right {
      point = Point { x, y }
      if a.tile_at(point) is some(tile) and b.tile_at(point) == tile { return true }
    }
  }

  false
}

// What joins two locked pieces: any cell that both cover, or a known one that agrees.
type Link = overlap | agreement

fn Link.joins(self, a: Piece, b: Piece) -> Bool {
  a.group == b.group and match self {
    :overlap => a.area().intersection(b.area()) is not none
    :agreement => agree_somewhere(a, b)
  }
}

// Splits pieces into sets that hold together, each by a chain of linked pairs.
fn Board.clusters(self, members: [Size], link: Link) -> List<List<Size>> {
  claim every index: Size {
    members.has(index) == any cluster in result { cluster.has(index) }
  }

  // By agreement, a chain joins any two pieces of a cluster.
  claim every side: List<Size> {
    if link is :agreement and is_cut_off(@pieces, side) {
      every cluster in result { is_on_one_side(cluster, side) }
    }
  }

  var clusters = List<List<Size>>(), waiting = copy members
  while waiting.pop() is some(first) {
    invariant every side: List<Size> {
      if link is :agreement and is_cut_off(@pieces, side) {
        every done in clusters { is_on_one_side(done, side) }
      }
    }

    var cluster: List<Size> = [first], next = 0
    while next < cluster.size {
      invariant every index: Size {
        members.has(index)
          == (waiting.has(index) or cluster.has(index) or any done in clusters { done.has(index) })
      }

      piece = @pieces[cluster[next]]
      linked = waiting.filter(other => link.joins(piece, @pieces[other]))
      waiting.retain(other => not linked.has(other))
      cluster.append(linked)
      next += 1
    }

    clusters.push(cluster)
  }

  clusters
}

spec fn is_on_one_side(cluster: [Size], side: [Size]) -> Bool {
  every member in cluster { side.has(member) == side.has(cluster[0]) }
}

// Returns two locked pieces that no chain of agreeing cells joins, if there are any: a group's
// earliest, and the earliest that's cut off from it.
pub fn Board.unjoined_pair(self) -> (Size, Size)? {
  for group in @groups() {
    firsts = @clusters(group.members, :agreement).filter_map(cluster => cluster.min()).sorted()
    if firsts is [first, second, ..] { return (first, second) }
  }

  none
}

// Returns whether a change to one piece breaks a chain. It does if that piece is left with no chain
// to a locked one that it agreed with. Counting the clusters wouldn't tell, since the change may
// also join two of them.
fn breaks_chain(before: Board, after: Board, index: Size) -> Bool {
  require index < before.pieces.size and after.pieces.size == before.pieces.size

  claim if not result and changes_only_scrap(before.pieces, after.pieces, index) {
    keeps_chains(before.pieces, after.pieces)
  }

  claim if result {
    any mate, piece in before.pieces {
      mate != index
        and piece.group == before.pieces[index].group
        and agree(before.pieces[index], piece)
        and not agree(after.pieces[index], after.pieces[mate])
    }
  }

  members = before.group_of(index).members
  unlinked = members.filter(mate => {
    agree_somewhere(before.pieces[index], before.pieces[mate])
      and not agree_somewhere(after.pieces[index], after.pieces[mate])
  })

  // Most corrections lose no link, and a large group takes a while to search.
  if unlinked.is_empty() { return false }

  clusters = after.clusters(members, :agreement)
  joined = clusters.first_where(cluster => cluster.has(index)) else panic("it's in its own group")
  if not unlinked.all(mate => joined.has(mate)) { return true }

  prove every mate, piece in before.pieces {
    if piece.group == before.pieces[index].group and agree(before.pieces[index], piece) {
      joined.has(mate) or agree(after.pieces[index], after.pieces[mate])
    }
  }

  prove if changes_only_scrap(before.pieces, after.pieces, index) {
    keeps_chains(before.pieces, after.pieces)
  } by {
    neighbors_suffice(before.pieces, after.pieces, index)
  }

  false
}

// Every chain lasts if the changed piece still has one to each piece that it agreed with.
proof fn neighbors_suffice(before: [Piece], after: [Piece], index: Size) {
  require index < before.size and changes_only_scrap(before, after, index)
  require every side: List<Size> {
    every mate, piece in before {
      if is_cut_off(after, side)
          and piece.group == before[index].group
          and agree(before[index], piece) {
        side.has(mate) == side.has(index)
      }
    }
  }

  claim keeps_chains(before, after)
}

spec fn changes_only_scrap(before: [Piece], after: [Piece], index: Int) -> Bool {
  after.size == before.size and every i, piece in before {
    after[i].group == piece.group and (i == index or after[i] == piece)
  }
}
