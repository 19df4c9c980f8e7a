// What the pieces show in each cell.
part of board

// Returns what these pieces show in each cell of the area that any of them covers.
pub fn Board.survey(self, members: [Size], area: Rect) -> Map<Point, List<Reading>> {
  // Nothing is made up: each reading is what its scrap has at that spot.
  claim every point, readings in result {
    every reading in readings {
      members.has(reading.piece) and is_true_reading(@pieces, point, reading)
    }
  }

  // No source is left out of a cell, and none gets a second vote.
  claim every point: Point {
    every source: Size {
      times_read(result, point, source)
        == if is_inside(area, point) and covers(@pieces, source, point) {
          members.count_of(source)
        } else {
          0
        }
    }
  }

  // A gap isn't listed at all.
  claim every _, readings in result { readings.size > 0 }

  var cells = Map<Point, List<Reading>>()
  for at, index in members {
    invariant every spot: Point {
      every source: Size {
        times_read(cells, spot, source)
          == if is_inside(area, spot) and covers(@pieces, source, spot) {
            members[..at].count_of(source)
          } else {
            0
          }
      }
    }

    piece = @pieces[index]
    covered = piece.area().intersection(area) else continue
    spec earlier = cells
    for y in covered.top..covered.bottom {
      invariant has_added(earlier, cells, index, covered, covered.left, y)

      for x in covered.left..covered.right {
        invariant has_added(earlier, cells, index, covered, x, y)

        point = Point { x, y }
        reading = Reading { piece: index, version: piece.scrap.version, tile: piece.tile_at(point) }
        cells.get_or_insert(point, []).push(reading)
      }
    }
  }

  cells
}

spec fn times_read(cells: Map<Point, List<Reading>>, point: Point, source: Int) -> Int {
  if cells.get(point) is some(readings) {
    readings.count(reading => reading.piece == source)
  } else {
    0
  }
}

// The source has been read once more in each cell of the area that comes before x and y.
spec fn has_added(
  before: Map<Point, List<Reading>>,
  after: Map<Point, List<Reading>>,
  added: Int,
  area: Rect,
  x: Int,
  y: Int,
) -> Bool {
  every point: Point {
    every source: Size {
      times_read(after, point, source)
        == times_read(before, point, source)
          + if source == added
              and is_inside(area, point)
              and (point.y < y or (point.y == y and point.x < x)) {
                1
              } else {
                0
              }
    }
  }
}

spec fn is_inside(area: Rect, point: Point) -> Bool {
  area.left <= point.x < area.right and area.top <= point.y < area.bottom
}

spec fn covers(pieces: [Piece], index: Int, point: Point) -> Bool {
  piece = pieces.get(index) else return false
  0 <= point.x - piece.x < piece.scrap.width and 0 <= point.y - piece.y < piece.scrap.rows.size
}

spec fn is_true_reading(pieces: [Piece], point: Point, reading: Reading) -> Bool {
  piece = pieces.get(reading.piece) else return false
  row = piece.scrap.rows.get(point.y - piece.y) else return false
  column = point.x - piece.x
  0 <= column < row.size and row[column] == reading.tile and reading.version == piece.scrap.version
}

pub fn Board.readings_at(self, point: Point) -> List<Reading> {
  @survey(@everything(), Rect.new(point, 1, 1)).get(point) else []
}
