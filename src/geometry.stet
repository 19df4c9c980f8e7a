// Points and rectangles, measured in cells. x grows to the right, and y grows downward.

pub data Point { x: Int, y: Int }

pub fn Point.plus(self, other: Point) -> Point { Point { x: @x + other.x, y: @y + other.y } }
pub fn Point.minus(self, other: Point) -> Point { Point { x: @x - other.x, y: @y - other.y } }
pub fn Point.negated(self) -> Point { Point { x: -@x, y: -@y } }

// `right` and `bottom` are just outside the rectangle.
pub data Rect { left: Int, top: Int, right: Int, bottom: Int }

pub fn Rect.new(corner: Point, width: Int, height: Int) -> Rect {
  Rect { left: corner.x, top: corner.y, right: corner.x + width, bottom: corner.y + height }
}

pub fn Rect.width(self) -> Int { @right - @left }
pub fn Rect.height(self) -> Int { @bottom - @top }
pub fn Rect.corner(self) -> Point { Point { x: @left, y: @top } }

pub fn Rect.center(self) -> Point { Point { x: @left + @width() / 2, y: @top + @height() / 2 } }

// Returns a point's column and row in the rectangle, counted from 1.
pub fn Rect.place_of(self, point: Point) -> Point {
  Point { x: point.x - @left + 1, y: point.y - @top + 1 }
}

pub fn Rect.moved(self, shift: Point) -> Rect {
  Rect.new(@corner().plus(shift), @width(), @height())
}

pub fn Rect.shared_cells(self, other: Rect) -> Int {
  common = @intersection(other) else return 0
  common.width() * common.height()
}

pub fn Rect.intersection(self, other: Rect) -> Rect? {
  common = Rect {
    left: max(@left, other.left),
    top: max(@top, other.top),
    right: min(@right, other.right),
    bottom: min(@bottom, other.bottom),
  }

  if common.left < common.right and common.top < common.bottom { common } else { none }
}

// Returns the smallest rectangle that holds both.
pub fn Rect.union(self, other: Rect) -> Rect {
  Rect {
    left: min(@left, other.left),
    top: min(@top, other.top),
    right: max(@right, other.right),
    bottom: max(@bottom, other.bottom),
  }
}

// This leaves room for a name above each rectangle.
const shelf_gap = 2

// Lays rectangles out in rows below `taken`, so that none of them touch, and returns their new
// corners. The rows make a block that's a little wider than it's tall, as a screen is.
pub fn shelve(rects: [Rect], taken: Rect?) -> List<Point> {
  start = if taken is some(area) {
    Point { x: area.left, y: area.bottom + shelf_gap }
  } else {
    Point { x: 0, y: 0 }
  }

  total_area = rects.sum(rect => (rect.width() + shelf_gap) * (rect.height() + shelf_gap))
  row_width = (2 * total_area).isqrt()
  var corners = List<Point>(), next = start, row_height = 0
  for rect in rects {
    if next.x > start.x and next.x - start.x + rect.width() > row_width {
      next = Point { x: start.x, y: next.y + row_height + shelf_gap }
      row_height = 0
    }

    corners.push(next)
    next.x += rect.width() + shelf_gap
    row_height = max(row_height, rect.height())
  }

  corners
}

test "shelved rectangles overlap nothing" (sizes: List<(u8, u8)>) {
  taken = Rect.new(Point { x: -3, y: 5 }, 10, 10)
  rects = sizes.map(((width, height)) => Rect.new(taken.corner(), width, height))
  var placed: List<Rect> = [taken]
  for index, corner in shelve(rects, taken) {
    moved = Rect.new(corner, rects[index].width(), rects[index].height())
    expect placed.all(other => other.intersection(moved) is none)
    placed.push(moved)
  }

  expect placed.size == sizes.size + 1
}
