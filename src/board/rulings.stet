// Offsets that the archivist has ruled out.
part of board

// The archivist's word that the first piece doesn't belong at this offset from the second.
pub data Ruling { first: Size, second: Size, offset: Point }

spec fn is_kept(pieces: [Piece], ruling: Ruling) -> Bool {
  first = pieces.get(ruling.first) else return false
  second = pieces.get(ruling.second) else return false
  first.group != second.group
    or first.x - second.x != ruling.offset.x
    or first.y - second.y != ruling.offset.y
}

// Moving a group by this shift would put one of its scraps and one of the other group's at an
// offset that's ruled out, whichever of the two the ruling names first. The groups are given by id.
pub spec fn is_ruled_out(board: Board, group: Int, other: Int, shift: Point) -> Bool {
  any ruling in board.rulings {
    goes_against(board.pieces, ruling, group, other, shift.x, shift.y)
  }
}

spec fn goes_against(
  pieces: [Piece],
  ruling: Ruling,
  group: Int,
  other: Int,
  x: Int,
  y: Int,
) -> Bool {
  a = pieces.get(ruling.first) else return false
  b = pieces.get(ruling.second) else return false
  if a.group == group and b.group == other {
    (a.x + x) - b.x == ruling.offset.x and (a.y + y) - b.y == ruling.offset.y
  } else {
    a.group == other
      and b.group == group
      and a.x - (b.x + x) == ruling.offset.x
      and a.y - (b.y + y) == ruling.offset.y
  }
}

pub data AlreadyLocked {}

pub fn Board.rule_out(edit self, ruling: Ruling) {
  claim @rulings == if succeeds { old @rulings + [ruling] } else { old @rulings }

  Ruling { first, second, offset } = ruling
  if @pieces[first].group == @pieces[second].group and @offset(first, second) == offset {
    fail AlreadyLocked {}
  }

  @rulings.push(ruling)
}

pub fn Board.take_back(edit self, ruling_index: Size) {
  require ruling_index < @rulings.size

  claim @rulings == (old @rulings).without(ruling_index)

  @rulings.remove(ruling_index)
}

// Returns the shifts of one group that are ruled out as fits with another.
pub fn Board.ruled_out_shifts(self, group: Group, other: Group) -> List<Point> {
  claim every shift: Point {
    result.has(shift) == is_ruled_out(self, group.id, other.id, shift)
  }

  @rulings.filter_map(ruling => @shift_against(ruling, group, other))
}

// Returns the shift of a group that would go against a ruling, if that's between it and the other.
fn Board.shift_against(self, ruling: Ruling, group: Group, other: Group) -> Point? {
  ids = (@pieces[ruling.first].group, @pieces[ruling.second].group)
  shift = ruling.offset.minus(@offset(ruling.first, ruling.second))
  if ids == (group.id, other.id) { return shift }
  if ids == (other.id, group.id) { shift.negated() } else { none }
}

// Returns a ruling in words, as in "Pier on Harbor at -3, 0".
pub fn Board.describe(self, ruling: Ruling) -> Text {
  (first, second) = (@pieces[ruling.first].scrap, @pieces[ruling.second].scrap)
  "{first.name} on {second.name} at {ruling.offset.x}, {ruling.offset.y}"
}

// A ruling goes with either of its pieces, and otherwise follows them to their new indexes.
fn Ruling.after_removing(self, index: Size) -> Ruling? {
  if @first == index or @second == index { return none }

  Ruling {
    first: if @first > index { @first - 1 } else { @first },
    second: if @second > index { @second - 1 } else { @second },
    offset: @offset,
  }
}
