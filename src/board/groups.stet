// Which pieces are locked together.
part of board

// Returns the members of each group, with the largest group first. People know a group by its
// place in this list, counted from 1.
pub fn Board.groups(self) -> List<List<Size>> {
  // Every piece is listed once.
  claim every index: Size {
    result.sum(members => members.count_of(index)) == if index < @pieces.size { 1 } else { 0 }
  }

  // Each list is one whole group.
  claim every members in result { is_whole_group(@pieces, members) }

  var groups = Map<Int, List<Size>>()
  for index, piece in @pieces {
    invariant every member: Size {
      groups.values().sum(members => members.count_of(member)) == if member < index { 1 } else { 0 }
    }

    invariant every group, members in groups {
      members.size > 0
        and every member in members { member < index and @pieces[member].group == group }
    }

    invariant every member in 0..index {
      groups.get(@pieces[member].group) is some(members) and members.has(member)
    }

    groups.get_or_insert(piece.group, []).push(index)
  }

  groups.values().sorted_by(members => -members.size)
}

spec fn is_whole_group(pieces: [Piece], members: [Size]) -> Bool {
  leader = members.first() else return false
  first = pieces.get(leader) else return false
  every index, piece in pieces { members.has(index) == (piece.group == first.group) }
}

pub fn Board.members(self, group: Int) -> List<Size> {
  claim every index: Size {
    result.count_of(index)
      == if index < @pieces.size and @pieces[index].group == group { 1 } else { 0 }
  }

  @everything().filter(index => @pieces[index].group == group)
}

fn Board.unused_group(self) -> Int {
  claim @pieces.all(piece => piece.group < result)

  (@pieces.map(piece => piece.group).max() else 0) + 1
}

spec fn is_loose(pieces: [Piece], index: Int) -> Bool {
  own = pieces.get(index) else return false
  every other, piece in pieces { other == index or piece.group != own.group }
}

pub data RuledOut { ruling: Ruling }

// Makes two groups one, where they lie, unless that's ruled out.
pub fn Board.lock(edit self, group: Int, other: Int) {
  claim is_regrouping(old @pieces, @pieces)
  claim fails == is_ruled_out(old self, other, group, Point { x: 0, y: 0 })
  claim if fails { identical(self, old self) }
  claim if succeeds {
    every i, before in old @pieces {
      @pieces[i].group == if before.group == other { group } else { before.group }
    }
  }

  for ruling in @rulings {
    if @shift_against(ruling, other, group) == Point { x: 0, y: 0 } { fail RuledOut { ruling } }
  }

  for edit piece in @pieces {
    if piece.group == other { piece.group = group }
  }
}

// Takes a piece out of its group. If it was all that held the rest together, they come apart too,
// since their offsets would otherwise be a guess.
pub fn Board.unlock(edit self, index: Size) {
  require index < @pieces.size

  claim is_regrouping(old @pieces, @pieces)
  claim is_loose(@pieces, index)

  // Other groups stay as they are, and nothing is locked that wasn't.
  claim every i, before in old @pieces {
    before.group == (old @pieces)[index].group or @pieces[i] == before
  }

  claim every i, a in old @pieces {
    every j, b in old @pieces { a.group == b.group or @pieces[i].group != @pieces[j].group }
  }

  rest = @members(@pieces[index].group).filter(member => member != index)
  clusters = @clusters(rest, :agreement)
  for at, cluster in clusters {
    invariant is_splitting(old @pieces, @pieces, index)
    invariant every done in clusters[..at] {
      every member in done { @pieces[member].group != @pieces[index].group }
    }

    group = @unused_group()
    spec earlier = @pieces
    for count, member in cluster {
      // Only the members so far have the new group.
      invariant @pieces.size == earlier.size and every i, piece in earlier {
        @pieces[i].group == if cluster[..count].has(i) { group } else { piece.group }
      }

      invariant is_regrouping(earlier, @pieces)  // Nothing moves meanwhile.

      @pieces[member].group = group
    }
  }
}

// Only the mates of this piece have other groups, and none of them has joined a stranger.
spec fn is_splitting(before: [Piece], after: [Piece], index: Int) -> Bool {
  0 <= index < before.size
    and is_regrouping(before, after)
    and every i, piece in before {
      (i != index and piece.group == before[index].group) or after[i].group == piece.group
    }
    and every i, a in before {
      every j, b in before { a.group == b.group or after[i].group != after[j].group }
    }
}

// The same scraps are in the same places.
pub spec fn is_regrouping(before: [Piece], after: [Piece]) -> Bool {
  after.size == before.size and every i, piece in before {
    after[i].scrap == piece.scrap and after[i].x == piece.x and after[i].y == piece.y
  }
}

// Any two scraps that were locked together still are.
pub spec fn keeps_locks(before: [Piece], after: [Piece]) -> Bool {
  after.size == before.size and every i, a in before {
    every j, b in before { a.group != b.group or after[i].group == after[j].group }
  }
}
