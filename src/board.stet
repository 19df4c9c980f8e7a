// Where each scrap lies on the canvas, which scraps are locked together, and what's ruled out.
import ./cell { Reading }
import ./geometry { Point, Rect }
import ./scrap { Scrap, Tile, differs_only_at }

// The canvas has an edge only so that arithmetic on a position from a file can't overflow.
pub type Coordinate = Int where -1_000_000_000 <= it <= 1_000_000_000

// A scrap on the canvas, with its top left cell at x and y. Pieces that are locked together have
// the same group, and a loose piece is a group by itself.
pub data Piece { scrap: Frozen<Scrap>, x: Coordinate, y: Coordinate, group: Int }

pub fn Piece.area(self) -> Rect {
  Rect.new(Point { x: @x, y: @y }, @scrap.width, @scrap.rows.size)
}

// The point has to be in the piece's area.
pub fn Piece.tile_at(self, point: Point) -> Tile? { @scrap.rows[point.y - @y][point.x - @x] }

// The archivist's word that the first piece doesn't belong at this offset from the second.
pub data Ruling { first: Size, second: Size, offset: Point }

// A piece is known by its index here. The oldest ruling comes first.
pub type Board { pub readonly pieces: List<Piece> = [], pub readonly rulings: List<Ruling> = [] }
  // No two scraps are locked at an offset that's ruled out.
  claim every ruling in @rulings { is_kept(@pieces, ruling) }

spec fn is_kept(pieces: [Piece], ruling: Ruling) -> Bool {
  first = pieces.get(ruling.first) else return false
  second = pieces.get(ruling.second) else return false
  first.group != second.group
    or first.x - second.x != ruling.offset.x
    or first.y - second.y != ruling.offset.y
}

// Moving a group by this shift would put one of its scraps and one of the other group's at an
// offset that's ruled out, whichever of the two the ruling names first.
pub spec fn is_ruled_out(board: Board, group: Int, other: Int, shift: Point) -> Bool {
  any ruling in board.rulings {
    goes_against(board.pieces, ruling, group, other, shift.x, shift.y)
  }
}

spec fn goes_against(
  pieces: [Piece],
  ruling: Ruling,
  group: Int,
  other: Int,
  x: Int,
  y: Int,
) -> Bool {
  a = pieces.get(ruling.first) else return false
  b = pieces.get(ruling.second) else return false
  if a.group == group and b.group == other {
    (a.x + x) - b.x == ruling.offset.x and (a.y + y) - b.y == ruling.offset.y
  } else {
    a.group == other
      and b.group == group
      and a.x - (b.x + x) == ruling.offset.x
      and a.y - (b.y + y) == ruling.offset.y
  }
}

pub data OffCanvas {}

pub fn Board.new() -> Board { Board {} }

pub data Scattered { group: Int }

// Makes a board from pieces that were saved, if each of their groups holds together. An overlap is
// enough for that, since an older release let a correction take away a lock's last agreeing cell.
pub fn Board.of(take pieces: List<Piece>) -> Board {
  board = Board { pieces }
  for members in board.groups() {
    if board.clusters(members, :overlap).size > 1 {
      fail Scattered { group: board.pieces[members[0]].group }
    }
  }

  board
}

// Returns two locked pieces that no chain of agreeing cells joins, if there are any: a group's
// earliest, and the earliest that's cut off from it.
pub fn Board.unjoined_pair(self) -> (Size, Size)? {
  for members in @groups() {
    firsts = @clusters(members, :agreement).filter_map(cluster => cluster.min()).sorted()
    if firsts is [first, second, ..] { return (first, second) }
  }

  none
}

// Lays scraps out below everything else, each by itself.
pub fn Board.add(edit self, scraps: [Scrap]) {
  // What's there stays as it is, and each new scrap is locked to nothing.
  claim if fails { identical(self, old self) }
  claim (old @pieces).is_prefix_of(@pieces)
  claim if succeeds {
    @pieces.size == old @pieces.size + scraps.size and every at, scrap in scraps {
      @pieces[old @pieces.size + at].scrap.value == scrap
        and is_loose(@pieces, old @pieces.size + at)
    }
  }

  origin = Point { x: 0, y: 0 }
  rects = scraps.map(scrap => Rect.new(origin, scrap.width, scrap.rows.size))
  first_group = @unused_group()
  var added = List<Piece>()
  for index, corner in geometry.shelve(rects, @bounds(@everything())) {
    added.push(Piece {
      scrap: Frozen.of(scraps[index]),
      x: Coordinate.of(corner.x) else fail OffCanvas {},
      y: Coordinate.of(corner.y) else fail OffCanvas {},
      group: first_group + index,
    })
  }

  @pieces.append(added)
}

spec fn is_loose(pieces: [Piece], index: Int) -> Bool {
  own = pieces.get(index) else return false
  every other, piece in pieces { other == index or piece.group != own.group }
}

fn Board.unused_group(self) -> Int {
  claim @pieces.all(piece => piece.group < result)

  (@pieces.map(piece => piece.group).max() else 0) + 1
}

// Moves a whole group, or nothing if some of it would leave the canvas.
pub fn Board.move_group(edit self, group: Int, shift: Point) {
  claim @pieces.size == old @pieces.size
  claim if fails { identical(self, old self) }
  claim succeeds
    == (old @pieces).all(piece => piece.group != group or stays_on_canvas(piece, shift))
  claim if succeeds {
    every i, before in old @pieces {
      if before.group == group {
        @pieces[i].x == before.x + shift.x and @pieces[i].y == before.y + shift.y
      }
    }
  }

  claim is_rigid_motion(old @pieces, @pieces)
  claim every i, before in old @pieces { before.group == group or @pieces[i] == before }

  if @pieces.any(piece => piece.group == group and not stays_on_canvas(piece, shift)) {
    fail OffCanvas {}
  }

  for edit piece in @pieces {
    if piece.group == group {
      piece.x += shift.x
      piece.y += shift.y
    }
  }
}

// The same scraps are in the same groups, and every offset within a group is exactly as it was.
pub spec fn is_rigid_motion(before: [Piece], after: [Piece]) -> Bool {
  keeps_offsets(before, after) and every i, piece in before { after[i].group == piece.group }
}

// The same scraps are there, and any two that were locked together are still at the same offset.
pub spec fn keeps_offsets(before: [Piece], after: [Piece]) -> Bool {
  after.size == before.size
    and every i, piece in before { after[i].scrap == piece.scrap }
    and every i, a in before {
      every j, b in before {
        if a.group == b.group {
          after[i].x - after[j].x == a.x - b.x and after[i].y - after[j].y == a.y - b.y
        }
      }
    }
}

// Any two scraps that were locked together still are.
pub spec fn keeps_locks(before: [Piece], after: [Piece]) -> Bool {
  after.size == before.size and every i, a in before {
    every j, b in before { a.group != b.group or after[i].group == after[j].group }
  }
}

fn stays_on_canvas(piece: Piece, shift: Point) -> Bool {
  Coordinate.of(piece.x + shift.x) is not none and Coordinate.of(piece.y + shift.y) is not none
}

// Moves these groups to free space below the rest.
pub fn Board.set_aside(edit self, groups: [Int]) {
  claim @rulings == old @rulings
  claim is_rigid_motion(old @pieces, @pieces)
  claim every i, before in old @pieces { groups.has(before.group) or @pieces[i] == before }

  staying = @everything().filter(index => not groups.has(@pieces[index].group))
  areas = groups.map(group => @bounds(@members(group)) else panic("a group has a member"))
  for index, corner in geometry.shelve(areas, @bounds(staying)) {
    @move_group(groups[index], corner.minus(areas[index].corner()))
  }
}

pub data RuledOut { ruling: Ruling }

// Makes two groups one, where they lie, unless that's ruled out.
pub fn Board.lock(edit self, group: Int, other: Int) {
  claim is_regrouping(old @pieces, @pieces)
  claim fails == is_ruled_out(old self, other, group, Point { x: 0, y: 0 })
  claim if fails { identical(self, old self) }
  claim if succeeds {
    every i, before in old @pieces {
      @pieces[i].group == if before.group == other { group } else { before.group }
    }
  }

  for ruling in @rulings {
    if @shift_against(ruling, other, group) == Point { x: 0, y: 0 } { fail RuledOut { ruling } }
  }

  for edit piece in @pieces {
    if piece.group == other { piece.group = group }
  }
}

// Returns the shifts of one group that are ruled out as fits with another.
pub fn Board.ruled_out_shifts(self, group: Int, other: Int) -> List<Point> {
  claim every shift: Point { result.has(shift) == is_ruled_out(self, group, other, shift) }

  @rulings.filter_map(ruling => @shift_against(ruling, group, other))
}

// Returns the shift of a group that would go against a ruling, if that's between it and the other.
fn Board.shift_against(self, ruling: Ruling, group: Int, other: Int) -> Point? {
  groups = (@pieces[ruling.first].group, @pieces[ruling.second].group)
  shift = ruling.offset.minus(@offset(ruling.first, ruling.second))
  if groups == (group, other) { return shift }
  if groups == (other, group) { shift.negated() } else { none }
}

// Returns how far one piece's top left cell is from another's.
pub fn Board.offset(self, first: Size, second: Size) -> Point {
  @pieces[first].area().corner().minus(@pieces[second].area().corner())
}

pub data AlreadyLocked {}

pub fn Board.rule_out(edit self, ruling: Ruling) {
  claim @rulings == if succeeds { old @rulings + [ruling] } else { old @rulings }

  Ruling { first, second, offset } = ruling
  if @pieces[first].group == @pieces[second].group and @offset(first, second) == offset {
    fail AlreadyLocked {}
  }

  @rulings.push(ruling)
}

pub fn Board.take_back(edit self, ruling_index: Size) {
  require ruling_index < @rulings.size

  claim @rulings == (old @rulings).without(ruling_index)

  @rulings.remove(ruling_index)
}

// Returns a ruling in words, as in "Pier on Harbor at -3, 0".
pub fn Board.describe(self, ruling: Ruling) -> Text {
  (first, second) = (@pieces[ruling.first].scrap, @pieces[ruling.second].scrap)
  "{first.name} on {second.name} at {ruling.offset.x}, {ruling.offset.y}"
}

// Takes a piece out of its group. If it was all that held the rest together, they come apart too,
// since their offsets would otherwise be a guess.
pub fn Board.unlock(edit self, index: Size) {
  require index < @pieces.size

  claim is_regrouping(old @pieces, @pieces)
  claim is_loose(@pieces, index)

  // Other groups stay as they are, and nothing is locked that wasn't.
  claim every i, before in old @pieces {
    before.group == (old @pieces)[index].group or @pieces[i] == before
  }

  claim every i, a in old @pieces {
    every j, b in old @pieces { a.group == b.group or @pieces[i].group != @pieces[j].group }
  }

  rest = @members(@pieces[index].group).filter(member => member != index)
  clusters = @clusters(rest, :agreement)
  for at, cluster in clusters {
    invariant is_splitting(old @pieces, @pieces, index)
    invariant every done in clusters[..at] {
      every member in done { @pieces[member].group != @pieces[index].group }
    }

    group = @unused_group()
    spec earlier = @pieces
    for count, member in cluster {
      // Only the members so far have the new group.
      invariant @pieces.size == earlier.size and every i, piece in earlier {
        @pieces[i].group == if cluster[..count].has(i) { group } else { piece.group }
      }

      invariant is_regrouping(earlier, @pieces)  // Nothing moves meanwhile.

      @pieces[member].group = group
    }
  }
}

// Only the mates of this piece have other groups, and none of them has joined a stranger.
spec fn is_splitting(before: [Piece], after: [Piece], index: Int) -> Bool {
  0 <= index < before.size
    and is_regrouping(before, after)
    and every i, piece in before {
      (i != index and piece.group == before[index].group) or after[i].group == piece.group
    }
    and every i, a in before {
      every j, b in before { a.group == b.group or after[i].group != after[j].group }
    }
}

// The same scraps are in the same places.
pub spec fn is_regrouping(before: [Piece], after: [Piece]) -> Bool {
  after.size == before.size and every i, piece in before {
    after[i].scrap == piece.scrap and after[i].x == piece.x and after[i].y == piece.y
  }
}

// What joins two locked pieces: any cell that both cover, or a known one that agrees.
type Link = overlap | agreement

// Splits pieces into sets that hold together, each by a chain of linked pairs.
fn Board.clusters(self, members: [Size], link: Link) -> List<List<Size>> {
  claim every index: Size {
    members.has(index) == any cluster in result { cluster.has(index) }
  }

  // By agreement, a chain joins any two pieces of a cluster.
  claim every side: List<Size> {
    if link is :agreement and is_cut_off(@pieces, side) {
      every cluster in result { is_on_one_side(cluster, side) }
    }
  }

  var clusters = List<List<Size>>(), waiting = copy members
  while waiting.pop() is some(first) {
    invariant every side: List<Size> {
      if link is :agreement and is_cut_off(@pieces, side) {
        every done in clusters { is_on_one_side(done, side) }
      }
    }

    var cluster: List<Size> = [first], next = 0
    while next < cluster.size {
      invariant every index: Size {
        members.has(index)
          == (waiting.has(index) or cluster.has(index) or any done in clusters { done.has(index) })
      }

      piece = @pieces[cluster[next]]
      linked = waiting.filter(other => link.joins(piece, @pieces[other]))
      waiting.retain(other => not linked.has(other))
      cluster.append(linked)
      next += 1
    }

    clusters.push(cluster)
  }

  clusters
}

fn Link.joins(self, a: Piece, b: Piece) -> Bool {
  a.group == b.group and match self {
    :overlap => a.area().intersection(b.area()) is not none
    :agreement => agree_somewhere(a, b)
  }
}

spec fn is_on_one_side(cluster: [Size], side: [Size]) -> Bool {
  every member in cluster { side.has(member) == side.has(cluster[0]) }
}

spec fn known_tile(piece: Piece, point: Point) -> Tile? {
  row = piece.scrap.rows.get(point.y - piece.y) else return none
  if 0 <= point.x - piece.x < row.size { row[point.x - piece.x] } else { none }
}

spec fn agree_at(a: Piece, b: Piece, point: Point) -> Bool {
  known_tile(a, point) is not none and known_tile(a, point) == known_tile(b, point)
}

spec fn agree(a: Piece, b: Piece) -> Bool {
  any point: Point { agree_at(a, b, point) }
}

// No agreeing cell joins a scrap on this side to a locked one that isn't. A chain joins two scraps
// exactly when no such side has just one of them.
spec fn is_cut_off(pieces: [Piece], side: [Size]) -> Bool {
  every i, a in pieces {
    every j, b in pieces {
      if a.group == b.group and agree(a, b) { side.has(i) == side.has(j) }
    }
  }
}

fn agree_somewhere(a: Piece, b: Piece) -> Bool {
  claim result == agree(a, b)

  common = a.area().intersection(b.area()) else return false
  for y in common.top..common.bottom {
    invariant every spot: Point { spot.y >= y or not agree_at(a, b, spot) }

    for x in common.left..common.right {
      point = Point { x, y }
      if a.tile_at(point) is some(tile) and b.tile_at(point) == tile { return true }
    }
  }

  false
}

pub data BreaksChain {}

// Changes a piece's cell at this point, which has to be in its area.
pub fn Board.correct(edit self, index: Size, point: Point, tile: Tile?) {
  require index < @pieces.size

  claim changes_only_cell(old @pieces, @pieces, index, point) and @rulings == old @rulings
  claim fails == (old self).would_break_chain(index, point, tile)
  claim if succeeds { @pieces[index].tile_at(point) == tile } else { identical(self, old self) }
  claim keeps_chains(old @pieces, @pieces)

  if @would_break_chain(index, point, tile) { fail BreaksChain {} }
  self = @with_cell(index, point, tile)
}

// Returns whether two locked scraps that a chain of agreeing cells joins would have no such chain
// after this correction.
pub fn Board.would_break_chain(self, index: Size, point: Point, tile: Tile?) -> Bool {
  // That takes a cell on which the piece agrees with another of its group.
  claim if result {
    any mate, piece in @pieces {
      mate != index
        and piece.group == @pieces[index].group
        and agree_at(@pieces[index], piece, point)
    }
  }

  loses_neighbor(self, @with_cell(index, point, tile), index)
}

// Returns whether a change to one piece leaves it with no chain to a locked piece that it agreed
// with. Counting the clusters wouldn't tell, since the change may also join two of them.
fn loses_neighbor(before: Board, after: Board, index: Size) -> Bool {
  require index < before.pieces.size and after.pieces.size == before.pieces.size

  claim if not result and changes_only_scrap(before.pieces, after.pieces, index) {
    keeps_chains(before.pieces, after.pieces)
  }

  claim if result {
    any mate, piece in before.pieces {
      mate != index
        and piece.group == before.pieces[index].group
        and agree(before.pieces[index], piece)
        and not agree(after.pieces[index], after.pieces[mate])
    }
  }

  members = before.members(before.pieces[index].group)
  unlinked = members.filter(mate => {
    agree_somewhere(before.pieces[index], before.pieces[mate])
      and not agree_somewhere(after.pieces[index], after.pieces[mate])
  })

  // Most corrections lose no link, and a large group takes a while to search.
  if unlinked.is_empty() { return false }

  clusters = after.clusters(members, :agreement)
  joined = clusters.first_where(cluster => cluster.has(index)) else panic("it's in its own group")
  if not unlinked.all(mate => joined.has(mate)) { return true }

  prove every mate, piece in before.pieces {
    if piece.group == before.pieces[index].group and agree(before.pieces[index], piece) {
      joined.has(mate) or agree(after.pieces[index], after.pieces[mate])
    }
  }

  prove if changes_only_scrap(before.pieces, after.pieces, index) {
    keeps_chains(before.pieces, after.pieces)
  } by {
    neighbors_suffice(before.pieces, after.pieces, index)
  }

  false
}

// Every chain lasts if the changed piece still has one to each piece that it agreed with.
proof fn neighbors_suffice(before: [Piece], after: [Piece], index: Size) {
  require index < before.size and changes_only_scrap(before, after, index)
  require every side: List<Size> {
    every mate, piece in before {
      if is_cut_off(after, side)
          and piece.group == before[index].group
          and agree(before[index], piece) {
        side.has(mate) == side.has(index)
      }
    }
  }

  claim keeps_chains(before, after)
}

spec fn changes_only_scrap(before: [Piece], after: [Piece], index: Int) -> Bool {
  after.size == before.size and every i, piece in before {
    after[i].group == piece.group and (i == index or after[i] == piece)
  }
}

// Any two locked scraps that a chain of agreeing cells joined still have one.
spec fn keeps_chains(before: [Piece], after: [Piece]) -> Bool {
  every side: List<Size> {
    if is_cut_off(after, side) { is_cut_off(before, side) }
  }
}

fn Board.with_cell(take self, index: Size, point: Point, tile: Tile?) -> Board {
  require index < @pieces.size

  claim changes_only_cell(@pieces, result.pieces, index, point) and result.rulings == @rulings
  claim result.pieces[index].tile_at(point) == tile

  var changed = self
  edit piece = changed.pieces[index]
  (column, row) = (point.x - piece.x, point.y - piece.y)
  piece.scrap.edit_value(scrap => scrap.correct(column, row, tile))
  changed
}

// Every scrap has its place and its group, and is as it was, but for this piece's cell at the
// point.
pub spec fn changes_only_cell(before: [Piece], after: [Piece], index: Int, point: Point) -> Bool {
  after.size == before.size and every i, piece in before {
    after[i].x == piece.x
      and after[i].y == piece.y
      and after[i].group == piece.group
      and if i == index {
        differs_only_at(
          piece.scrap.value,
          after[i].scrap.value,
          point.x - piece.x,
          point.y - piece.y,
        )
      } else {
        after[i].scrap == piece.scrap
      }
  }
}

pub fn Board.remove(edit self, index: Size) {
  require index < @pieces.size

  // Only that scrap goes, and the others stay where they are.
  claim is_regrouping((old @pieces).without(index), @pieces)

  // So do the rulings that don't name it.
  claim every before in old @rulings {
    before.first == index or before.second == index or any ruling in @rulings {
      @pieces[ruling.first].scrap == (old @pieces)[before.first].scrap
        and @pieces[ruling.second].scrap == (old @pieces)[before.second].scrap
        and ruling.offset == before.offset
    }
  }

  @unlock(index)
  @pieces.remove(index)
  @rulings = @rulings.filter_map(ruling => ruling.after_removing(index))
}

// A ruling goes with either of its pieces, and otherwise follows them to their new indexes.
fn Ruling.after_removing(self, index: Size) -> Ruling? {
  if @first == index or @second == index { return none }

  Ruling {
    first: if @first > index { @first - 1 } else { @first },
    second: if @second > index { @second - 1 } else { @second },
    offset: @offset,
  }
}

// Returns the members of each group, with the largest group first. People know a group by its
// place in this list, counted from 1.
pub fn Board.groups(self) -> List<List<Size>> {
  // Every piece is listed once.
  claim every index: Size {
    result.sum(members => members.count_of(index)) == if index < @pieces.size { 1 } else { 0 }
  }

  // Each list is one whole group.
  claim every members in result { is_whole_group(@pieces, members) }

  var groups = Map<Int, List<Size>>()
  for index, piece in @pieces {
    invariant every member: Size {
      groups.values().sum(members => members.count_of(member)) == if member < index { 1 } else { 0 }
    }

    invariant every group, members in groups {
      members.size > 0
        and every member in members { member < index and @pieces[member].group == group }
    }

    invariant every member in 0..index {
      groups.get(@pieces[member].group) is some(members) and members.has(member)
    }

    groups.get_or_insert(piece.group, []).push(index)
  }

  groups.values().sorted_by(members => -members.size)
}

spec fn is_whole_group(pieces: [Piece], members: [Size]) -> Bool {
  leader = members.first() else return false
  first = pieces.get(leader) else return false
  every index, piece in pieces { members.has(index) == (piece.group == first.group) }
}

pub fn Board.everything(self) -> List<Size> { List.filled_by(@pieces.size, index => index) }

pub fn Board.members(self, group: Int) -> List<Size> {
  claim every index: Size {
    result.count_of(index)
      == if index < @pieces.size and @pieces[index].group == group { 1 } else { 0 }
  }

  @everything().filter(index => @pieces[index].group == group)
}

// Returns the smallest rectangle around these pieces, or none if there aren't any.
pub fn Board.bounds(self, members: [Size]) -> Rect? {
  // No cell of theirs is cut off.
  claim (result is none) == members.is_empty()
  claim if result is some(area) {
    every index in members {
      every point: Point {
        if covers(@pieces, index, point) { is_inside(area, point) }
      }
    }
  }

  var bounds = @pieces[try members.first()].area()
  for index in members { bounds = bounds.union(@pieces[index].area()) }
  bounds
}

// Returns whether a piece covers a cell that one of the others does.
pub fn Board.overlaps(self, index: Size, others: [Size]) -> Bool {
  area = @pieces[index].area()
  others.any(other => @pieces[other].area().intersection(area) is not none)
}

// Returns what these pieces show in each cell of the area that any of them covers.
pub fn Board.survey(self, members: [Size], area: Rect) -> Map<Point, List<Reading>> {
  // Nothing is made up: each reading is what its scrap has at that spot.
  claim every point, readings in result {
    every reading in readings {
      members.has(reading.piece) and is_true_reading(@pieces, point, reading)
    }
  }

  // No source is left out of a cell, and none gets a second vote.
  claim every point: Point {
    every source: Size {
      times_read(result, point, source)
        == if is_inside(area, point) and covers(@pieces, source, point) {
          members.count_of(source)
        } else {
          0
        }
    }
  }

  // A gap isn't listed at all.
  claim every _, readings in result { readings.size > 0 }

  var cells = Map<Point, List<Reading>>()
  for at, index in members {
    invariant every spot: Point {
      every source: Size {
        times_read(cells, spot, source)
          == if is_inside(area, spot) and covers(@pieces, source, spot) {
            members[..at].count_of(source)
          } else {
            0
          }
      }
    }

    piece = @pieces[index]
    covered = piece.area().intersection(area) else continue
    spec earlier = cells
    for y in covered.top..covered.bottom {
      invariant has_added(earlier, cells, index, covered, covered.left, y)

      for x in covered.left..covered.right {
        invariant has_added(earlier, cells, index, covered, x, y)

        point = Point { x, y }
        reading = Reading { piece: index, version: piece.scrap.version, tile: piece.tile_at(point) }
        cells.get_or_insert(point, []).push(reading)
      }
    }
  }

  cells
}

spec fn times_read(cells: Map<Point, List<Reading>>, point: Point, source: Int) -> Int {
  if cells.get(point) is some(readings) {
    readings.count(reading => reading.piece == source)
  } else {
    0
  }
}

// The source has been read once more in each cell of the area that comes before x and y.
spec fn has_added(
  before: Map<Point, List<Reading>>,
  after: Map<Point, List<Reading>>,
  added: Int,
  area: Rect,
  x: Int,
  y: Int,
) -> Bool {
  every point: Point {
    every source: Size {
      times_read(after, point, source)
        == times_read(before, point, source)
          + if source == added
              and is_inside(area, point)
              and (point.y < y or (point.y == y and point.x < x)) {
                1
              } else {
                0
              }
    }
  }
}

spec fn is_inside(area: Rect, point: Point) -> Bool {
  area.left <= point.x < area.right and area.top <= point.y < area.bottom
}

spec fn covers(pieces: [Piece], index: Int, point: Point) -> Bool {
  piece = pieces.get(index) else return false
  0 <= point.x - piece.x < piece.scrap.width and 0 <= point.y - piece.y < piece.scrap.rows.size
}

spec fn is_true_reading(pieces: [Piece], point: Point, reading: Reading) -> Bool {
  piece = pieces.get(reading.piece) else return false
  row = piece.scrap.rows.get(point.y - piece.y) else return false
  column = point.x - piece.x
  0 <= column < row.size and row[column] == reading.tile and reading.version == piece.scrap.version
}

pub fn Board.readings_at(self, point: Point) -> List<Reading> {
  @survey(@everything(), Rect.new(point, 1, 1)).get(point) else []
}

// Returns the versions that these pieces are from, in order.
pub fn Board.versions(self, members: [Size]) -> List<Text> {
  Set.of(members.map(index => @pieces[index].scrap.version)).keys().sorted()
}
