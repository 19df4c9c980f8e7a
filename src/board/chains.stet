// What holds a group together. Two locked scraps agree if they show the same tile in some cell, and
// a chain is a series of scraps in which each agrees with the next.
part of board

spec fn known_tile(piece: Piece, point: Point) -> Tile? {
  row = piece.scrap.rows.get(point.y - piece.y) else return none
  if 0 <= point.x - piece.x < row.size { row[point.x - piece.x] } else { none }
}

spec fn agree_at(a: Piece, b: Piece, point: Point) -> Bool {
  known_tile(a, point) is not none and known_tile(a, point) == known_tile(b, point)
}

spec fn agree(a: Piece, b: Piece) -> Bool {
  any point: Point { agree_at(a, b, point) }
}

// No agreeing cell joins a scrap on this side to a locked one that isn't. A chain joins two scraps
// exactly when no such side has just one of them.
spec fn is_cut_off(pieces: [Piece], side: [Size]) -> Bool {
  every i, a in pieces {
    every j, b in pieces {
      if a.group == b.group and agree(a, b) { side.has(i) == side.has(j) }
    }
  }
}

// Any two locked scraps that a chain of agreeing cells joined still have one.
spec fn keeps_chains(before: [Piece], after: [Piece]) -> Bool {
  every side: List<Size> {
    if is_cut_off(after, side) { is_cut_off(before, side) }
  }
}

fn agree_somewhere(a: Piece, b: Piece) -> Bool {
  claim result == agree(a, b)

  common = a.area().intersection(b.area()) else return false
  for y in common.top..common.bottom {
    invariant every spot: Point { spot.y >= y or not agree_at(a, b, spot) }

    for x in common.left..common.right {
      point = Point { x, y }
      if a.tile_at(point) is some(tile) and b.tile_at(point) == tile { return true }
    }
  }

  false
}

// What joins two locked pieces: any cell that both cover, or a known one that agrees.
type Link = overlap | agreement

fn Link.joins(self, a: Piece, b: Piece) -> Bool {
  a.group == b.group and match self {
    :overlap => a.area().intersection(b.area()) is not none
    :agreement => agree_somewhere(a, b)
  }
}

// Splits pieces into sets that hold together, each by a chain of linked pairs.
fn Board.clusters(self, members: [Size], link: Link) -> List<List<Size>> {
  claim every index: Size {
    members.has(index) == any cluster in result { cluster.has(index) }
  }

  // By agreement, a chain joins any two pieces of a cluster.
  claim every side: List<Size> {
    if link is :agreement and is_cut_off(@pieces, side) {
      every cluster in result { is_on_one_side(cluster, side) }
    }
  }

  var clusters = List<List<Size>>(), waiting = copy members
  while waiting.pop() is some(first) {
    invariant every side: List<Size> {
      if link is :agreement and is_cut_off(@pieces, side) {
        every done in clusters { is_on_one_side(done, side) }
      }
    }

    var cluster: List<Size> = [first], next = 0
    while next < cluster.size {
      invariant every index: Size {
        members.has(index)
          == (waiting.has(index) or cluster.has(index) or any done in clusters { done.has(index) })
      }

      piece = @pieces[cluster[next]]
      linked = waiting.filter(other => link.joins(piece, @pieces[other]))
      waiting.retain(other => not linked.has(other))
      cluster.append(linked)
      next += 1
    }

    clusters.push(cluster)
  }

  clusters
}

spec fn is_on_one_side(cluster: [Size], side: [Size]) -> Bool {
  every member in cluster { side.has(member) == side.has(cluster[0]) }
}

// Returns two locked pieces that no chain of agreeing cells joins, if there are any: a group's
// earliest, and the earliest that's cut off from it.
pub fn Board.unjoined_pair(self) -> (Size, Size)? {
  for members in @groups() {
    firsts = @clusters(members, :agreement).filter_map(cluster => cluster.min()).sorted()
    if firsts is [first, second, ..] { return (first, second) }
  }

  none
}
