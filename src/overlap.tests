import ./fixtures { Sketch, board_locked_anywhere, board_of, readings_of }
import ./model

fn contact_of(layout: [(Str, Str, Int, Int)]) -> Contact? {
  board = board_of(layout)
  best_contact(board, board.group_of(0), Rarity.new(board))
}

test "a cell of one group is compared with a cell of another" {
  expect compare(readings_of("1?"), readings_of("1?")) == :no_evidence
  expect compare(readings_of("1T"), readings_of("2T")) == :agreement
  expect compare(readings_of("1T"), readings_of("1# 1T")) == :agreement
  expect compare(readings_of("1T"), readings_of("1? 2#")) == :difference
  expect compare(readings_of("1T"), readings_of("1# 2T 2T")) == :conflict
}

test "one version doesn't hide another's conflict" {
  expect compare(readings_of("1T 2#"), readings_of("1. 2#")) == :conflict
  expect compare(readings_of("2# 1T"), readings_of("1.")) == :conflict
  expect compare(readings_of("1T 1? 2?"), readings_of("1. 1? 2T")) == :conflict
}

test "an overlap counts each kind of cell, and leaves out the unknown ones" {
  contact = contact_of([("1", "..A#?.?", 0, 0), ("1", "..A..??", 0, 0)]) else panic("they overlap")

  // Of the ten known cells, seven are grass, which weighs 2, and two are A, which weighs 13.
  expect contact.tally
    == Tally { agreements: 3, conflicts: 1, score: 2 + 2 + 13 - 40, best_tile: 'A' }
}

test "a difference between versions isn't counted as a conflict" {
  contact = contact_of([("1", "ab", 0, 0), ("2", "ac", 0, 0)]) else panic("they overlap")
  expect contact.tally.differences == 1 and contact.tally.conflicts == 0
}

test "the best contact is one that agrees" {
  expect contact_of([("1", "abc", 0, 0), ("1", "abc", 3, 0)]) is none
  expect contact_of([("1", "abc", 0, 0), ("1", "?", 0, 0), ("1", "xc", 1, 0)])?.piece == 2
}

test "the best contact is the one with the rarer tile, and not the one with more grass" {
  layout = [("1", "..A", 0, 0), ("1", "..", 0, 0), ("1", "A", 2, 0), ("1", "........", 0, 9)]
  expect contact_of(layout)?.piece == 2
}

// Unlike a fit, this overlap may score 0 or less, so it often has conflicts.
test "two groups are counted as the plain model counts them" (
  ours: List<Sketch>,
  theirs: List<Sketch>,
) {
  board = board_locked_anywhere(
    ours.first_items(4).map(sketch => Sketch { ..sketch, group: 0 })
      + theirs.first_items(4).map(sketch => Sketch { ..sketch, group: 1 })
  )

  [larger, smaller] = board.groups() else return
  seen = model.sightings(board.pieces)
  for y in -2..=2 {
    for x in -2..=2 {
      Tally { agreements, conflicts, differences, score, .. } =
        tally(board, larger, smaller, Rarity.new(board), Point { x, y })

      expect model.Counts { agreements, conflicts, differences, score }
        == model.overlap_counts(seen, larger.id, smaller.id, x, y)
    }
  }
}
