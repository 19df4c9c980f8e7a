// Which pieces are locked together.
part of board

// Pieces that are locked together, or a loose one by itself. It describes the board that it came
// from, so ask for it again after a lock, an unlock or a removal.
pub type Group {
  // What each member has in its `group` field. People never see it.
  pub readonly id: Int,
  // The earliest added comes first.
  pub readonly members: List<Size>,
}
  claim not @members.is_empty()

pub fn Group.earliest(self) -> Size { @members[0] }

pub fn Group.is_loose(self) -> Bool { @members.size == 1 }

// Returns the member with the highest score, or the earliest of those that have it.
pub fn Group.best_member(self, score: fn(Size) -> Int) -> Size {
  @members.max_by(score) else panic("a group has a member")
}

pub fn Board.area_of(self, group: Group) -> Rect {
  @bounds(group.members) else panic("a group has a member")
}

// Returns every group, with the largest first.
pub fn Board.groups(self) -> List<Group> {
  // Every piece is listed once.
  claim every index: Size {
    result.sum(group => group.members.count_of(index)) == if index < @pieces.size { 1 } else { 0 }
  }

  // Each group is whole.
  claim every group in result { is_whole_group(@pieces, group) }

  var groups = Map<Int, List<Size>>()
  for index, piece in @pieces {
    invariant every member: Size {
      groups.values().sum(members => members.count_of(member)) == if member < index { 1 } else { 0 }
    }

    invariant every id, members in groups {
      members.size > 0
        and every member in members { member < index and @pieces[member].group == id }
    }

    invariant every member in 0..index {
      groups.get(@pieces[member].group) is some(members) and members.has(member)
    }

    groups.get_or_insert(piece.group, []).push(index)
  }

  var found = groups.map((id, members) => Group { id, members })
  found.sort_by(group => -group.members.size)
  found
}

// Returns every group with the number that people know it by, on the screen and in the files.
pub fn Board.numbered_groups(self) -> List<(Size, Group)> {
  var numbered = List<(Size, Group)>()
  for group in take @groups() { numbered.push((numbered.size + 1, group)) }
  numbered
}

pub fn Board.group_of(self, index: Size) -> Group {
  claim result.id == @pieces[index].group
  claim every member: Size {
    result.members.count_of(member)
      == if member < @pieces.size and @pieces[member].group == result.id { 1 } else { 0 }
  }

  id = @pieces[index].group
  Group { id, members: @everything().filter(member => @pieces[member].group == id) }
}

// Its members are pieces of this board, and exactly those that have its id.
pub spec fn is_whole_group(pieces: [Piece], group: Group) -> Bool {
  every member in group.members { member < pieces.size }
    and every index, piece in pieces { group.members.has(index) == (piece.group == group.id) }
}

fn Board.unused_group_id(self) -> Int {
  claim @pieces.all(piece => piece.group < result)

  (@pieces.map(piece => piece.group).max() else 0) + 1
}

spec fn is_loose(pieces: [Piece], index: Int) -> Bool {
  own = pieces.get(index) else return false
  every other, piece in pieces { other == index or piece.group != own.group }
}

pub data RuledOut { ruling: Ruling }

// Makes two groups one, where they lie, unless that's ruled out.
pub fn Board.lock(edit self, group: Group, other: Group) {
  claim is_regrouping(old @pieces, @pieces)
  claim fails == is_ruled_out(old self, other.id, group.id, Point { x: 0, y: 0 })
  claim if fails { identical(self, old self) }
  claim if succeeds {
    every i, before in old @pieces {
      @pieces[i].group == if before.group == other.id { group.id } else { before.group }
    }
  }

  for ruling in @rulings {
    if @shift_against(ruling, other, group) == Point { x: 0, y: 0 } { fail RuledOut { ruling } }
  }

  for edit piece in @pieces {
    if piece.group == other.id { piece.group = group.id }
  }
}

// Takes a piece out of its group. If it was all that held the rest together, they come apart too,
// since their offsets would otherwise be a guess.
pub fn Board.unlock(edit self, index: Size) {
  require index < @pieces.size

  claim is_regrouping(old @pieces, @pieces)
  claim is_loose(@pieces, index)

  // Other groups stay as they are, and nothing is locked that wasn't.
  claim every i, before in old @pieces {
    before.group == (old @pieces)[index].group or @pieces[i] == before
  }

  claim every i, a in old @pieces {
    every j, b in old @pieces { a.group == b.group or @pieces[i].group != @pieces[j].group }
  }

  rest = @group_of(index).members.filter(member => member != index)
  clusters = @clusters(rest, :agreement)
  for at, cluster in clusters {
    invariant is_splitting(old @pieces, @pieces, index)
    invariant every done in clusters[..at] {
      every member in done { @pieces[member].group != @pieces[index].group }
    }

    id = @unused_group_id()
    spec earlier = @pieces
    for count, member in cluster {
      // Only the members so far have the new group.
      invariant @pieces.size == earlier.size and every i, piece in earlier {
        @pieces[i].group == if cluster[..count].has(i) { id } else { piece.group }
      }

      invariant is_regrouping(earlier, @pieces)  // Nothing moves meanwhile.

      @pieces[member].group = id
    }
  }
}

// Only the mates of this piece have other groups, and none of them has joined a stranger.
spec fn is_splitting(before: [Piece], after: [Piece], index: Int) -> Bool {
  0 <= index < before.size
    and is_regrouping(before, after)
    and every i, piece in before {
      (i != index and piece.group == before[index].group) or after[i].group == piece.group
    }
    and every i, a in before {
      every j, b in before { a.group == b.group or after[i].group != after[j].group }
    }
}

// The same scraps are in the same places.
pub spec fn is_regrouping(before: [Piece], after: [Piece]) -> Bool {
  after.size == before.size and every i, piece in before {
    after[i].scrap == piece.scrap and after[i].x == piece.x and after[i].y == piece.y
  }
}

// Any two scraps that were locked together still are.
pub spec fn keeps_locks(before: [Piece], after: [Piece]) -> Bool {
  after.size == before.size and every i, a in before {
    every j, b in before { a.group != b.group or after[i].group == after[j].group }
  }
}
