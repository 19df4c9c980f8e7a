// Where each scrap lies on the canvas, which scraps are locked together, and what's ruled out.
part board/groups, board/moves, board/rulings, board/chains, board/corrections, board/survey

import ./cell { Reading }
import ./geometry { Point, Rect }
import ./scrap { Scrap, Tile, differs_only_at }

// The canvas has an edge only so that arithmetic on a position from a file can't overflow.
pub type Coordinate = Int where -1_000_000_000 <= it <= 1_000_000_000

// A scrap on the canvas, with its top left cell at x and y. Pieces that are locked together have
// the same `group`, which is their Group's id.
pub data Piece { scrap: Frozen<Scrap>, x: Coordinate, y: Coordinate, group: Int }

pub fn Piece.area(self) -> Rect {
  Rect.new(Point { x: @x, y: @y }, @scrap.width, @scrap.rows.size)
}

// The point has to be in the piece's area.
pub fn Piece.tile_at(self, point: Point) -> Tile? { @scrap.rows[point.y - @y][point.x - @x] }

// A piece is known by its index here. The oldest ruling comes first.
pub type Board { pub readonly pieces: List<Piece> = [], pub readonly rulings: List<Ruling> = [] }
  // No two scraps are locked at an offset that's ruled out.
  claim every ruling in @rulings { is_kept(@pieces, ruling) }

pub fn Board.new() -> Board { Board {} }

pub data Scattered { group: Int }

// Makes a board from pieces that were saved, if each of their groups holds together. An overlap is
// enough for that, since an older release let a correction take away a lock's last agreeing cell.
pub fn Board.of(take pieces: List<Piece>) -> Board {
  board = Board { pieces }
  for group in board.groups() {
    if board.clusters(group.members, :overlap).size > 1 { fail Scattered { group: group.id } }
  }

  board
}

// Lays scraps out below everything else, each by itself.
pub fn Board.add(edit self, scraps: [Scrap]) {
  // What's there stays as it is, and each new scrap is locked to nothing.
  claim if fails { identical(self, old self) }
  claim (old @pieces).is_prefix_of(@pieces)
  claim if succeeds {
    @pieces.size == old @pieces.size + scraps.size and every at, scrap in scraps {
      @pieces[old @pieces.size + at].scrap.value == scrap
        and is_loose(@pieces, old @pieces.size + at)
    }
  }

  origin = Point { x: 0, y: 0 }
  rects = scraps.map(scrap => Rect.new(origin, scrap.width, scrap.rows.size))
  first_id = @unused_group_id()
  var added = List<Piece>()
  for index, corner in geometry.shelve(rects, @bounds(@everything())) {
    added.push(Piece {
      scrap: Frozen.of(scraps[index]),
      x: Coordinate.of(corner.x) else fail OffCanvas {},
      y: Coordinate.of(corner.y) else fail OffCanvas {},
      group: first_id + index,
    })
  }

  @pieces.append(added)
}

pub fn Board.remove(edit self, index: Size) {
  require index < @pieces.size

  // Only that scrap goes, and the others stay where they are.
  claim is_regrouping((old @pieces).without(index), @pieces)

  // So do the rulings that don't name it.
  claim every before in old @rulings {
    before.first == index or before.second == index or any ruling in @rulings {
      @pieces[ruling.first].scrap == (old @pieces)[before.first].scrap
        and @pieces[ruling.second].scrap == (old @pieces)[before.second].scrap
        and ruling.offset == before.offset
    }
  }

  @unlock(index)
  @pieces.remove(index)
  @rulings = @rulings.filter_map(ruling => ruling.after_removing(index))
}

pub fn Board.everything(self) -> List<Size> { List.filled_by(@pieces.size, index => index) }

// Returns how far one piece's top left cell is from another's.
pub fn Board.offset(self, first: Size, second: Size) -> Point {
  @pieces[first].area().corner().minus(@pieces[second].area().corner())
}

// Returns the smallest rectangle around these pieces, or none if there aren't any.
pub fn Board.bounds(self, members: [Size]) -> Rect? {
  // No cell of theirs is cut off.
  claim (result is none) == members.is_empty()
  claim if result is some(area) {
    every index in members {
      every point: Point {
        if covers(@pieces, index, point) { is_inside(area, point) }
      }
    }
  }

  var bounds = @pieces[try members.first()].area()
  for index in members { bounds = bounds.union(@pieces[index].area()) }
  bounds
}

// Returns whether a piece covers a cell that one of the others does.
pub fn Board.overlaps(self, index: Size, others: [Size]) -> Bool {
  area = @pieces[index].area()
  others.any(other => @pieces[other].area().intersection(area) is not none)
}

// Returns the versions that these pieces are from, in order.
pub fn Board.versions(self, members: [Size]) -> List<Text> {
  Set.of(members.map(index => @pieces[index].scrap.version)).keys().sorted()
}
