// A fit is a place where one group may belong on another. It can be taken, or ruled out.
import ./board { Board, Group, Ruling, is_rigid_motion }
import ./geometry { Point }
import ./grade { Grade }
import ./overlap { Contact }

// Moving the group by `shift` would make this contact.
pub data Fit { shift: Point, contact: Contact, grade: Grade }

// Returns the board with the two groups in place, but not locked. The smaller one moves, so that
// the map grows where it lies, and any group that's in its way is set aside.
pub fn Fit.apply(self, board: Board, group: Group) -> Board {
  claim if succeeds {
    is_rigid_motion(board.pieces, result.pieces) and result.rulings == board.rulings
  }

  // Whichever group moves, the two end up at the offset that was scored.
  claim if succeeds
      and board.pieces.get(@contact.piece) is some(target)
      and target.group != group.id {
    every i, ours in board.pieces {
      if ours.group == group.id {
        result.pieces[i].x - result.pieces[@contact.piece].x == ours.x + @shift.x - target.x
          and result.pieces[i].y - result.pieces[@contact.piece].y == ours.y + @shift.y - target.y
      }
    }
  }

  other = board.group_of(@contact.piece)
  (moving, shift) = if group.members.size <= other.members.size {
    (group, @shift)
  } else {
    (other, @shift.negated())
  }

  var placed = board
  placed.move_group(moving, shift)
  var in_the_way = List<Group>()
  for index, piece in placed.pieces {
    invariant every each in in_the_way { each.id != group.id and each.id != other.id }

    if piece.group == group.id or piece.group == other.id { continue }
    if placed.overlaps(index, moving.members)
        and not in_the_way.any(each => each.id == piece.group) {
      in_the_way.push(placed.group_of(index))
    }
  }

  placed.set_aside(in_the_way)
  placed
}

// Returns the ruling against this fit. It names the pair of pieces that share the most cells, and
// of equal pairs, the one with our earliest piece, and then with their earliest.
pub fn Fit.ruling(self, board: Board, group: Group) -> Ruling {
  other = board.group_of(@contact.piece)
  first = group.best_member(ours => @shared_cells(board, ours, @partner_of(board, ours, other)))
  second = @partner_of(board, first, other)
  Ruling { first, second, offset: board.offset(first, second).plus(@shift) }
}

// Returns the piece of the other group that this one of ours would share the most cells with.
fn Fit.partner_of(self, board: Board, ours: Size, other: Group) -> Size {
  other.best_member(theirs => @shared_cells(board, ours, theirs))
}

fn Fit.shared_cells(self, board: Board, ours: Size, theirs: Size) -> Int {
  board.pieces[ours].area().moved(@shift).shared_cells(board.pieces[theirs].area())
}
