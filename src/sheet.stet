// Groups in the form that's quickest to score at every offset, and the loop that does so.
import ./board { Board, Group }
import ./cell { Reading }
import ./geometry { Point, Rect }
import ./overlap { Tally }
import ./packing { Packing }
import ./rarity { Rarity }

// A group's known cells, row by row. Columns count from the left of its area.
pub type Sheet { area: Rect, rows: List<List<Spot>> }
data Spot { column: Size, kind: Size }

pub fn Sheet.new(board: Board, group: Group, edit kinds: Kinds) -> Sheet {
  area = board.area_of(group)
  var rows = List.filled(area.height(), List<Spot>())
  for point, readings in board.survey(group.members, area) {
    kind = kinds.number(readings) else continue
    rows[point.y - area.top].push(Spot { column: point.x - area.left, kind })
  }

  Sheet { area, rows }
}

// Returns a packing with room for any overlap with this sheet.
pub fn Sheet.packing(self) -> Packing { Packing.new(@rows.sum(row => row.size)) }

// Cells with the same tiles in the same versions are of one kind. The score for each pair of kinds
// is worked out once, and the search only looks scores up. A large group can have thousands of
// kinds, so each side numbers its own, and only pairs that can meet are scored.
pub type Kinds {
  numbers: Map<List<(Text, Char)>, Size> = Map(),
  pub readonly readings: List<List<Reading>> = [],
}

pub fn Kinds.new() -> Kinds { Kinds {} }

// Returns none for a cell that no scrap knows.
fn Kinds.number(edit self, readings: [Reading]) -> Size? {
  var key = readings.filter_map(reading => (reading.version, try reading.tile))
  if key.is_empty() { return none }

  key.sort()
  key.dedup()
  if @numbers.get(key) is some(number) { return number }

  // A kind stands for many cells, so its readings are from no one piece. Any will do, since a tally
  // looks only at versions and tiles.
  number = @readings.size
  @readings.push(key.map(((version, tile)) => Reading { piece: 0, version, tile }))
  @numbers[key] = number
  number
}

// Returns the packed score and margin of one of our cells on each of these kinds.
pub fn Kinds.worths_against(self, ours: [Reading], rarity: Rarity, packing: Packing) -> List<Int> {
  @readings.map(theirs => {
    var tally = Tally {}
    tally.add(ours, theirs, rarity)
    packing.pack(tally)
  })
}

// Reports each shift of our sheet that scores above 0, with its score and margin. A pair of cells
// meets at exactly one shift, so each pair is visited once. The totals are kept for one row of
// shifts at a time.
pub fn score_every_shift(
  ours: Sheet,
  theirs: Sheet,
  worths: [List<Int>],
  report: fn(Point, Int, Int),
) {
  packing = ours.packing()
  last_column = ours.area.width() - 1
  aligned = theirs.area.corner().minus(ours.area.corner())
  for down in 1 - ours.rows.size..theirs.rows.size {
    var totals = List.filled(last_column + theirs.area.width(), 0)
    for row in max(0, -down)..min(ours.rows.size, theirs.rows.size - down) {
      their_row = theirs.rows[row + down]
      for spot in ours.rows[row] {
        add_row(edit totals[last_column - spot.column..], their_row, worths[spot.kind])
      }
    }

    for index, total in totals {
      (score, margin) = packing.unpack(total) else continue
      report(aligned.plus(Point { x: index - last_column, y: down }), score, margin)
    }
  }
}

fn add_row(edit totals: [Int], row: [Spot], worths: [Int]) {
  for spot in row { totals[spot.column] += worths[spot.kind] }
}
