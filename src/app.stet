// The state of the interface, and what the archivist can do to it. There are no ports here.
import ./board { Board, Piece }
import ./geometry { Point }
import ./legend { Legend }
import ./overlap { Contact }
import ./rarity { Rarity }

// How far the point of interest may stray from the middle of the screen before the canvas scrolls.
const slack = Point { x: 5, y: 4 }

pub data App {
  board: Board,
  legend: Legend,
  rarity: Rarity,
  // A piece of the board, unless the board is empty.
  selected: Size = 0,
  // The cell in the middle of the screen.
  camera: Point = Point { x: 0, y: 0 },
  is_zoomed_out: Bool = false,
  // What the last key did.
  message: Text = "",
}

pub fn App.new(take board: Board, take legend: Legend) -> App {
  rarity = Rarity.new(board)
  var app = App { board, legend, rarity }
  app.follow()
  app
}

pub fn App.piece(self) -> Piece { @board.pieces[@selected] }

pub fn App.contact(self) -> Contact? { overlap.best_contact(@board, @piece().group, @rarity) }

// Scrolls the canvas just enough to keep the point of interest near the middle.
pub fn App.follow(edit self) {
  if @board.pieces.is_empty() { return }

  focus = @piece().area().center()
  @camera = Point {
    x: @camera.x.clamp(focus.x - slack.x, focus.x + slack.x),
    y: @camera.y.clamp(focus.y - slack.y, focus.y + slack.y),
  }
}

pub fn App.select_next(edit self, step: Int) {
  @selected = (@selected + step).floor_mod(@board.pieces.size)
}

pub fn App.slide(edit self, shift: Point) { @board.move_group(@piece().group, shift) }
