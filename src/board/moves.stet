// Moving whole groups.
part of board

pub data OffCanvas {}

// Moves a whole group, or nothing if some of it would leave the canvas.
pub fn Board.move_group(edit self, group: Group, shift: Point) {
  claim @pieces.size == old @pieces.size
  claim if fails { identical(self, old self) }
  claim succeeds
    == (old @pieces).all(piece => piece.group != group.id or stays_on_canvas(piece, shift))
  claim if succeeds {
    every i, before in old @pieces {
      if before.group == group.id {
        @pieces[i].x == before.x + shift.x and @pieces[i].y == before.y + shift.y
      }
    }
  }

  claim is_rigid_motion(old @pieces, @pieces)
  claim every i, before in old @pieces { before.group == group.id or @pieces[i] == before }

  if @pieces.any(piece => piece.group == group.id and not stays_on_canvas(piece, shift)) {
    fail OffCanvas {}
  }

  for edit piece in @pieces {
    if piece.group == group.id {
      piece.x += shift.x
      piece.y += shift.y
    }
  }
}

fn stays_on_canvas(piece: Piece, shift: Point) -> Bool {
  Coordinate.of(piece.x + shift.x) is not none and Coordinate.of(piece.y + shift.y) is not none
}

// Moves these groups to free space below the rest.
pub fn Board.set_aside(edit self, groups: [Group]) {
  claim @rulings == old @rulings
  claim is_rigid_motion(old @pieces, @pieces)
  claim every i, before in old @pieces {
    groups.any(group => group.id == before.group) or @pieces[i] == before
  }

  leaving = Set.of(groups.map(group => group.id))
  staying = @everything().filter(index => not leaving.has(@pieces[index].group))
  areas = groups.map(group => @area_of(group))
  for index, corner in geometry.shelve(areas, @bounds(staying)) {
    @move_group(groups[index], corner.minus(areas[index].corner()))
  }
}

// The same scraps are in the same groups, and every offset within a group is exactly as it was.
pub spec fn is_rigid_motion(before: [Piece], after: [Piece]) -> Bool {
  keeps_offsets(before, after) and every i, piece in before { after[i].group == piece.group }
}

// The same scraps are there, and any two that were locked together are still at the same offset.
pub spec fn keeps_offsets(before: [Piece], after: [Piece]) -> Bool {
  after.size == before.size
    and every i, piece in before { after[i].scrap == piece.scrap }
    and every i, a in before {
      every j, b in before {
        if a.group == b.group {
          after[i].x - after[j].x == a.x - b.x and after[i].y - after[j].y == a.y - b.y
        }
      }
    }
}
