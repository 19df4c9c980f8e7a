// Suggests where a group belongs, by scoring it against every other group at every offset.
import cores
import ./board { Board, Group, Ruling, is_rigid_motion, is_ruled_out }
import ./cell { Reading }
import ./geometry { Point, Rect }
import ./grade { Grade, is_earned }
import ./overlap { Contact, Tally }
import ./rarity { Rarity }

pub const max_fits = 9

// Moving the group by `shift` would make this contact.
pub data Fit { shift: Point, contact: Contact, grade: Grade }

// Returns the best fits, by grade, then by score, and then by the other group's earliest scrap.
// A fit scores above 0, and isn't ruled out.
pub fn suggest(board: Board, ours: Group, rarity: Rarity) -> List<Fit> {
  claim every fit in result {
    board.pieces.get(fit.contact.piece) is some(target)
      and not is_ruled_out(board, ours.id, target.group, fit.shift)
  }

  // A grade is never given on too little evidence, by the counts that the list shows.
  claim every fit in result { is_earned(fit.grade, fit.contact.tally) }

  others = board.groups().filter(theirs => theirs.id != ours.id)
  var our_kinds = Kinds {}, their_kinds = Kinds {}
  our_sheet = Sheet.new(board, ours, edit our_kinds)
  var sheets = List<Sheet>()
  for theirs in others { sheets.push(Sheet.new(board, theirs, edit their_kinds)) }

  unit = our_sheet.score_unit()
  worths = cores.map(our_kinds.readings, kind => their_kinds.worths_against(kind, rarity, unit))
  found = cores.map(List.filled_by(sheets.size, other => other), other => {
    ruled_out = board.ruled_out_shifts(ours, others[other])
    shortlist = Shortlist.new(other, our_sheet, sheets[other], worths, ruled_out)
    shortlist.graded(shift => overlap.tally(board, ours, others[other], rarity, shift))
  })

  prove every best in found {
    every candidate in best { is_sound(board, ours, others, rarity, candidate) }
  }

  ranked = found
    .flat_map(best => best)
    .sorted_by(
      candidate => (Int(candidate.grade), -candidate.score, others[candidate.other].earliest())
    )

  prove every candidate in ranked { is_sound(board, ours, others, rarity, candidate) }

  ranked.first_items(max_fits).map(candidate => {
    contact = describe(board, ours, others[candidate.other], candidate.shift, rarity)
    Fit { shift: candidate.shift, contact, grade: candidate.grade }
  })
}

// The candidate isn't ruled out, and has the evidence for its grade.
spec fn is_sound(
  board: Board,
  ours: Group,
  others: [Group],
  rarity: Rarity,
  candidate: Candidate,
) -> Bool {
  Candidate { other, shift, grade, .. } = candidate
  theirs = others.get(other) else return false
  (grade is :ungraded or is_earned(grade, overlap.tally(board, ours, theirs, rarity, shift)))
    and every member in theirs.members {
      board.pieces.get(member) is some(piece)
        and not is_ruled_out(board, ours.id, piece.group, shift)
    }
}

// Returns the board with the two groups in place, but not locked. The smaller one moves, so that
// the map grows where it lies, and any group that's in its way is set aside.
pub fn Fit.apply(self, board: Board, group: Group) -> Board {
  claim if succeeds {
    is_rigid_motion(board.pieces, result.pieces) and result.rulings == board.rulings
  }

  // Whichever group moves, the two end up at the offset that was scored.
  claim if succeeds
      and board.pieces.get(@contact.piece) is some(target)
      and target.group != group.id {
    every i, ours in board.pieces {
      if ours.group == group.id {
        result.pieces[i].x - result.pieces[@contact.piece].x == ours.x + @shift.x - target.x
          and result.pieces[i].y - result.pieces[@contact.piece].y == ours.y + @shift.y - target.y
      }
    }
  }

  other = board.group_of(@contact.piece)
  (moving, shift) = if group.members.size <= other.members.size {
    (group, @shift)
  } else {
    (other, @shift.negated())
  }

  var placed = board
  placed.move_group(moving, shift)
  var in_the_way = List<Group>()
  for index, piece in placed.pieces {
    invariant every each in in_the_way { each.id != group.id and each.id != other.id }

    if piece.group == group.id or piece.group == other.id { continue }
    if placed.overlaps(index, moving.members)
        and not in_the_way.any(each => each.id == piece.group) {
      in_the_way.push(placed.group_of(index))
    }
  }

  placed.set_aside(in_the_way)
  placed
}

// Returns the ruling against this fit. It names the pair of pieces that share the most cells, and
// of equal pairs, the one with our earliest piece, and then with their earliest.
pub fn Fit.ruling(self, board: Board, group: Group) -> Ruling {
  other = board.group_of(@contact.piece)
  first = group.best_member(ours => @shared_cells(board, ours, @partner_of(board, ours, other)))
  second = @partner_of(board, first, other)
  Ruling { first, second, offset: board.offset(first, second).plus(@shift) }
}

// Returns the piece of the other group that this one of ours would share the most cells with.
fn Fit.partner_of(self, board: Board, ours: Size, other: Group) -> Size {
  other.best_member(theirs => @shared_cells(board, ours, theirs))
}

fn Fit.shared_cells(self, board: Board, ours: Size, theirs: Size) -> Int {
  board.pieces[ours].area().moved(@shift).shared_cells(board.pieces[theirs].area())
}

data Candidate { other: Size, shift: Point, score: Int, grade: Grade = :ungraded }

// The best fits with one other group. Only the best clean one can have a grade, and the next is its
// rival. Those two are kept apart, since any number of fits that aren't clean may outscore them.
data Shortlist { best: List<Candidate>, clean: List<Candidate> }

fn Shortlist.new(
  other: Size,
  ours: Sheet,
  theirs: Sheet,
  worths: [List<Int>],
  ruled_out: [Point],
) -> Shortlist {
  claim are_allowed(result.best, other, ruled_out) and are_allowed(result.clean, other, ruled_out)

  var best = List<Candidate>(), clean = List<Candidate>()
  score_every_shift(ours, theirs, worths, (shift, score, margin) => {
    if ruled_out.has(shift) { return }

    candidate = Candidate { other, shift, score }
    keep_if_best(edit best, candidate, max_fits)
    if margin >= 0 { keep_if_best(edit clean, candidate, 2) }
  })

  Shortlist { best, clean }
}

spec fn are_allowed(candidates: [Candidate], other: Size, ruled_out: [Point]) -> Bool {
  every candidate in candidates {
    candidate.other == other and candidate.grade is :ungraded and not ruled_out.has(candidate.shift)
  }
}

fn Shortlist.graded(self, tally_at: fn(Point) -> Tally) -> List<Candidate> {
  leader = @clean.first() else return @best
  grade = Grade.of(tally_at(leader.shift), @clean.get(1)?.score)
  if grade is :ungraded { return @best }
  @best.filter(candidate => candidate != leader) + [Candidate { ..leader, grade }]
}

// Of two equal scores, the one that was found first stays ahead.
fn keep_if_best(edit best: List<Candidate>, candidate: Candidate, limit: Size) {
  if best.size == limit and candidate.score <= best[limit - 1].score { return }

  best.insert(best.partition_point(kept => kept.score >= candidate.score), candidate)
  best.truncate(limit)
}

// The contact is named after the piece that most of the group would lie on.
fn describe(board: Board, ours: Group, theirs: Group, shift: Point, rarity: Rarity) -> Contact {
  claim theirs.members.has(result.piece)
  claim result.tally == overlap.tally(board, ours, theirs, rarity, shift)

  areas = ours.members.map(index => board.pieces[index].area().moved(shift))
  piece = theirs.best_member(index => {
    areas.sum(area => area.shared_cells(board.pieces[index].area()))
  })

  Contact { piece, tally: overlap.tally(board, ours, theirs, rarity, shift) }
}

// Cells with the same tiles in the same versions are of one kind. The score for each pair of kinds
// is worked out once, and the search only looks scores up. A large group can have thousands of
// kinds, so each side numbers its own, and only pairs that can meet are scored.
data Kinds { numbers: Map<List<(Text, Char)>, Size> = Map(), readings: List<List<Reading>> = [] }

// Returns none for a cell that no scrap knows.
fn Kinds.number(edit self, readings: [Reading]) -> Size? {
  var key = readings.filter_map(reading => (reading.version, try reading.tile))
  if key.is_empty() { return none }

  key.sort()
  key.dedup()
  if @numbers.get(key) is some(number) { return number }

  number = @readings.size
  @readings.push(key.map(((version, tile)) => Reading { piece: 0, version, tile }))
  @numbers[key] = number
  number
}

// A pair of cells is worth its score in large units, plus its margin. So the search adds up both
// in one sum, where two sums would take it up to half as long again.
fn Kinds.worths_against(self, ours: [Reading], rarity: Rarity, unit: Int) -> List<Int> {
  @readings.map(theirs => {
    var tally = Tally {}
    tally.add(ours, theirs, rarity)
    tally.score * unit + grade.margin(tally)
  })
}

// A group's known cells, row by row. Columns count from the left of its area.
data Sheet { area: Rect, rows: List<List<Spot>> }
data Spot { column: Size, kind: Size }

fn Sheet.new(board: Board, group: Group, edit kinds: Kinds) -> Sheet {
  area = board.area_of(group)
  var rows = List.filled(area.height(), List<Spot>())
  for point, readings in board.survey(group.members, area) {
    kind = kinds.number(readings) else continue
    rows[point.y - area.top].push(Spot { column: point.x - area.left, kind })
  }

  Sheet { area, rows }
}

// No overlap with this sheet has a margin of half this much, even if all its cells conflict.
fn Sheet.score_unit(self) -> Int {
  worst = grade.margin(Tally { conflicts: @rows.sum(row => row.size) })
  2 * (worst.abs() + 1)
}

// Reports each shift of our sheet that scores above 0, with its score and margin. A pair of cells
// meets at exactly one shift, so each pair is visited once. The totals are kept for one row of
// shifts at a time.
fn score_every_shift(ours: Sheet, theirs: Sheet, worths: [List<Int>], report: fn(Point, Int, Int)) {
  unit = ours.score_unit()
  last_column = ours.area.width() - 1
  aligned = theirs.area.corner().minus(ours.area.corner())
  for down in 1 - ours.rows.size..theirs.rows.size {
    var totals = List.filled(last_column + theirs.area.width(), 0)
    for row in max(0, -down)..min(ours.rows.size, theirs.rows.size - down) {
      their_row = theirs.rows[row + down]
      for spot in ours.rows[row] {
        add_row(edit totals[last_column - spot.column..], their_row, worths[spot.kind])
      }
    }

    for index, total in totals {
      if total > unit / 2 {
        score = (total + unit / 2) / unit
        report(aligned.plus(Point { x: index - last_column, y: down }), score, total - score * unit)
      }
    }
  }
}

fn add_row(edit totals: [Int], row: [Spot], worths: [Int]) {
  for spot in row { totals[spot.column] += worths[spot.kind] }
}
