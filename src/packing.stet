// A search needs each overlap's score and its margin. Two sums would take it up to half as long
// again as one, so both are packed into one number: the score in large units, plus the margin. The
// sum of the cells' packed numbers is then the overlap's.
import ./grade
import ./overlap { Tally }

// Any margin is less than half a unit away from 0.
pub type Packing { unit: Int }

// Makes room for an overlap of this many cells, whose margin is furthest from 0 if they all
// conflict.
pub fn Packing.new(cells: Size) -> Packing {
  worst = grade.margin(Tally { conflicts: cells })
  Packing { unit: 2 * (worst.abs() + 1) }
}

pub fn Packing.pack(self, tally: Tally) -> Int { tally.score * @unit + grade.margin(tally) }

// Returns the score and the margin, or none unless the score is above 0. The margin may have either
// sign, so the score is the nearest whole number of units, and the margin is what's left over.
pub fn Packing.unpack(self, total: Int) -> (Int, Int)? {
  if total <= @unit / 2 { return none }

  score = (total + @unit / 2) / @unit
  (score, total - score * @unit)
}

test "a score above 0 and its margin unpack as they were" (score: i16, counts: [u8; 3]) {
  [agreements, conflicts, differences] = counts
  tally = Tally { agreements, conflicts, differences, score }
  packing = Packing.new(Int(agreements) + conflicts + differences)
  unpacked = packing.unpack(packing.pack(tally))
  if score > 0 {
    expect unpacked == (tally.score, grade.margin(tally))
  } else {
    expect unpacked is none
  }
}
