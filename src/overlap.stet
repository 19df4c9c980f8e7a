// How well two groups match where one lies on the other.
import ./board { Board, Group }
import ./cell { Reading }
import ./geometry { Point }
import ./rarity { Rarity }
import ./scrap { Tile }

// How two groups compare in one cell. A disagreement is a conflict if it's within one version, and
// otherwise a difference.
pub type Match = no_evidence | agreement | conflict | difference

// The game itself may explain a difference, so it costs less than a conflict, which is an error.
const conflict_cost = 40
const difference_cost = 20

// Both sides saw the cell in this version, and none of their scraps of it show the same tile.
spec fn conflicts_in(ours: [Reading], theirs: [Reading], version: Str) -> Bool {
  has_seen(ours, version) and has_seen(theirs, version) and every a in ours {
    every b in theirs {
      if a.version == version and b.version == version { a.tile is none or a.tile != b.tile }
    }
  }
}

spec fn has_seen(readings: [Reading], version: Str) -> Bool {
  any reading in readings { reading.version == version and reading.tile is not none }
}

spec fn has_tile(readings: [Reading], tile: Tile) -> Bool {
  any reading in readings { reading.tile == some(tile) }
}

pub fn compare(ours: [Reading], theirs: [Reading]) -> Match {
  // Unknown cells never count as agreement or conflict.
  claim (result is :no_evidence)
    == (ours.all(a => a.tile is none) or theirs.all(b => b.tile is none))

  // A conflict is within one version, and is reported whatever the other versions show.
  claim (result is :conflict) == any a in ours { conflicts_in(ours, theirs, a.version) }

  // Otherwise a tile that both sides show is an agreement, in any versions.
  claim if result is not :conflict {
    (result is :agreement) == any a in ours { a.tile is some(tile) and has_tile(theirs, tile) }
  }

  if not is_known(ours) or not is_known(theirs) { return :no_evidence }
  if ours.any(reading => contradict(ours, theirs, reading.version)) { return :conflict }
  if ours.any(reading => shows(theirs, reading.tile)) { :agreement } else { :difference }
}

fn is_known(readings: [Reading]) -> Bool { readings.any(reading => reading.tile is not none) }

fn shows(readings: [Reading], tile: Tile?) -> Bool {
  tile is not none and readings.any(reading => reading.tile == tile)
}

// Returns whether both sides saw the cell in this version, and have no tile in common there. So a
// disagreement inside one group isn't held against a newcomer that takes a side.
fn contradict(ours: [Reading], theirs: [Reading], version: Str) -> Bool {
  ours.any(a => is_witness(a, version))
    and theirs.any(b => is_witness(b, version))
    and not ours.any(
      a => is_witness(a, version) and theirs.any(b => b.version == version and b.tile == a.tile)
    )
}

fn is_witness(reading: Reading, version: Str) -> Bool {
  reading.version == version and reading.tile is not none
}

// The sum of an overlap's cells. Each counts once, however many scraps cover it.
pub data Tally {
  agreements: Int = 0,
  conflicts: Int = 0,
  differences: Int = 0,
  score: Int = 0,
  // The rarest tile that the two sides agree on.
  best_tile: Tile? = none,
}

pub fn Tally.add(edit self, ours: [Reading], theirs: [Reading], rarity: Rarity) {
  // A cell that's unknown on either side changes neither the counts nor the score.
  claim if ours.all(a => a.tile is none) or theirs.all(b => b.tile is none) { self == old self }

  // Any other cell is counted once, as what it is.
  spec found = compare(ours, theirs)
  claim @agreements == old @agreements + if found is :agreement { 1 } else { 0 }
  claim @conflicts == old @conflicts + if found is :conflict { 1 } else { 0 }
  claim @differences == old @differences + if found is :difference { 1 } else { 0 }
  claim if found is :conflict { @score == old @score - 40 }
  claim if found is :difference { @score == old @score - 20 }

  // An agreement adds the weight of the rarest tile that both sides show.
  claim if found is :agreement {
    any a in ours {
      a.tile is some(tile) and has_tile(theirs, tile) and @score == old @score + rarity.weight(tile)
    }
  }

  claim if found is :agreement {
    every a in ours {
      if a.tile is some(tile) and has_tile(theirs, tile) {
        @score >= old @score + rarity.weight(tile)
      }
    }
  }

  match compare(ours, theirs) {
    :no_evidence => {}
    :conflict => {
      @conflicts += 1
      @score -= conflict_cost
    }
    :difference => {
      @differences += 1
      @score -= difference_cost
    }
    :agreement => {
      common =
        ours.filter_map(reading => if shows(theirs, reading.tile) { reading.tile } else { none })
      tile = common.max_by(each => rarity.weight(each)) else panic("they have a tile in common")
      @agreements += 1
      @score += rarity.weight(tile)
      if @best_tile is some(best) and rarity.weight(best) >= rarity.weight(tile) { return }
      @best_tile = tile
    }
  }
}

// Compares two groups as they would lie if ours moved by `shift`.
pub fn tally(
  board: Board,
  ours: Group,
  theirs: Group,
  rarity: Rarity,
  shift: Point = Point { x: 0, y: 0 },
) -> Tally {
  var total = Tally {}
  area = board.area_of(ours).moved(shift).intersection(board.area_of(theirs)) else return total
  their_cells = board.survey(theirs.members, area)
  for point, readings in board.survey(ours.members, area.moved(shift.negated())) {
    total.add(readings, their_cells.get(point.plus(shift)) else continue, rarity)
  }

  total
}

// Another group that a group overlaps, named by one of its pieces.
pub data Contact { piece: Size, tally: Tally }

// Returns the contact that our group would make if it moved by `shift`. It's named after the piece
// that most of our group would lie on.
pub fn contact_at(
  board: Board,
  ours: Group,
  theirs: Group,
  shift: Point,
  rarity: Rarity,
) -> Contact {
  claim theirs.members.has(result.piece)
  claim result.tally == tally(board, ours, theirs, rarity, shift)

  areas = ours.members.map(index => board.pieces[index].area().moved(shift))
  piece = theirs.best_member(index => {
    areas.sum(area => area.shared_cells(board.pieces[index].area()))
  })

  Contact { piece, tally: tally(board, ours, theirs, rarity, shift) }
}

// Returns the best match among the groups that this one overlaps. One that agrees somewhere comes
// first, since only that can be locked.
pub fn best_contact(board: Board, group: Group, rarity: Rarity) -> Contact? {
  var touched = Map<Int, Size>()
  for index, piece in board.pieces {
    if piece.group != group.id and board.overlaps(index, group.members) {
      touched[piece.group] = index
    }
  }

  contacts = touched.map((_, piece) => Contact {
    piece,
    tally: tally(board, group, board.group_of(piece), rarity),
  })

  contacts.max_by(contact => (contact.tally.agreements > 0, contact.tally.score))
}
