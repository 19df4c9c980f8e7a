// Suggests where a group belongs, by scoring it against every other group at every offset.
import cores
import ./board { Board, Group, is_ruled_out }
import ./fit { Fit }
import ./geometry { Point }
import ./grade { Grade, is_earned }
import ./overlap { Tally }
import ./rarity { Rarity }
import ./sheet { Kinds, Sheet, score_every_shift }

pub const max_fits = 9

// Returns the best fits, by grade, then by score, and then by the other group's earliest scrap.
// A fit scores above 0, and isn't ruled out.
pub fn suggest(board: Board, ours: Group, rarity: Rarity) -> List<Fit> {
  claim every fit in result {
    board.pieces.get(fit.contact.piece) is some(target)
      and not is_ruled_out(board, ours.id, target.group, fit.shift)
  }

  // A grade is never given on too little evidence, by the counts that the list shows.
  claim every fit in result { is_earned(fit.grade, fit.contact.tally) }

  others = board.groups().filter(theirs => theirs.id != ours.id)
  var our_kinds = Kinds.new(), their_kinds = Kinds.new()
  our_sheet = Sheet.new(board, ours, edit our_kinds)
  var sheets = List<Sheet>()
  for theirs in others { sheets.push(Sheet.new(board, theirs, edit their_kinds)) }

  packing = our_sheet.packing()
  worths = cores.map(our_kinds.readings, kind => their_kinds.worths_against(kind, rarity, packing))
  found = cores.map(List.filled_by(sheets.size, other => other), other => {
    ruled_out = board.ruled_out_shifts(ours, others[other])
    shortlist = Shortlist.new(other, our_sheet, sheets[other], worths, ruled_out)
    shortlist.graded(shift => overlap.tally(board, ours, others[other], rarity, shift))
  })

  prove every best in found {
    every candidate in best { is_sound(board, ours, others, rarity, candidate) }
  }

  ranked = found
    .flat_map(best => best)
    .sorted_by(
      candidate => (Int(candidate.grade), -candidate.score, others[candidate.other].earliest())
    )

  prove every candidate in ranked { is_sound(board, ours, others, rarity, candidate) }

  ranked.first_items(max_fits).map(candidate => {
    contact = overlap.contact_at(board, ours, others[candidate.other], candidate.shift, rarity)
    Fit { shift: candidate.shift, contact, grade: candidate.grade }
  })
}

// The candidate isn't ruled out, and has the evidence for its grade.
spec fn is_sound(
  board: Board,
  ours: Group,
  others: [Group],
  rarity: Rarity,
  candidate: Candidate,
) -> Bool {
  Candidate { other, shift, grade, .. } = candidate
  theirs = others.get(other) else return false
  (grade is :ungraded or is_earned(grade, overlap.tally(board, ours, theirs, rarity, shift)))
    and every member in theirs.members {
      board.pieces.get(member) is some(piece)
        and not is_ruled_out(board, ours.id, piece.group, shift)
    }
}

data Candidate { other: Size, shift: Point, score: Int, grade: Grade = :ungraded }

// The best fits with one other group. Only the best clean one can have a grade, and the next is its
// rival. Those two are kept apart, since any number of fits that aren't clean may outscore them.
data Shortlist { best: List<Candidate>, clean: List<Candidate> }

fn Shortlist.new(
  other: Size,
  ours: Sheet,
  theirs: Sheet,
  worths: [List<Int>],
  ruled_out: [Point],
) -> Shortlist {
  claim are_allowed(result.best, other, ruled_out) and are_allowed(result.clean, other, ruled_out)

  var best = List<Candidate>(), clean = List<Candidate>()
  score_every_shift(ours, theirs, worths, (shift, score, margin) => {
    if ruled_out.has(shift) { return }

    candidate = Candidate { other, shift, score }
    keep_if_best(edit best, candidate, max_fits)
    if margin >= 0 { keep_if_best(edit clean, candidate, 2) }
  })

  Shortlist { best, clean }
}

spec fn are_allowed(candidates: [Candidate], other: Size, ruled_out: [Point]) -> Bool {
  every candidate in candidates {
    candidate.other == other and candidate.grade is :ungraded and not ruled_out.has(candidate.shift)
  }
}

fn Shortlist.graded(self, tally_at: fn(Point) -> Tally) -> List<Candidate> {
  leader = @clean.first() else return @best
  grade = Grade.of(tally_at(leader.shift), @clean.get(1)?.score)
  if grade is :ungraded { return @best }
  @best.filter(candidate => candidate != leader) + [Candidate { ..leader, grade }]
}

// Of two equal scores, the one that was found first stays ahead.
fn keep_if_best(edit best: List<Candidate>, candidate: Candidate, limit: Size) {
  if best.size == limit and candidate.score <= best[limit - 1].score { return }

  best.insert(best.partition_point(kept => kept.score >= candidate.score), candidate)
  best.truncate(limit)
}
