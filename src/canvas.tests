import ./fixtures { Sketch, board_locked_anywhere, board_of }
import ./model

// A column of the screen.
data Glyph { char: Char, style: Style }

// Draws the canvas with the cell at 0, 0 in the top left corner.
fn glyphs(take app: App) -> List<List<Glyph>> {
  app.camera = Point { x: 4, y: 4 }
  var frame = Frame.new((if app.is_zoomed_out { 8 } else { 16 }, 8))
  draw(edit frame, app)
  frame.runs()
    .map(runs => runs.flat_map(run => run.text.chars.map(char => Glyph { char, style: run.style })))
}

test "a hidden cell isn't painted as agreement or as conflict" {
  var app = App.new(board_of([("1", "a?c?e", 0, 0), ("1", "ab??X", 0, 0)]), Legend.new())
  app.is_zoomed_out = true
  expect glyphs(app)[0].map(glyph => glyph.style.background) == [
    agreement_background,
    selected_background,
    selected_background,
    selected_background,
    conflict_style.background,
  ]
}

test "a tile has its color from the legend, and a hidden cell has no tile's" {
  color = each(legend.Color.all)
  var known = Legend.new()
  known.add(legend.Entry { tile: 'T', color, name: "tree" })
  var app = App.new(board_of([("1", "T?xx", 0, 0)]), known)
  app.is_zoomed_out = true
  drawn = glyphs(app)[0].map(glyph => glyph.style.color)
  palette: List<Color> = legend.Color.all.map(each => :numbered(each.terminal_number))
  expect drawn[0] == :numbered(color.terminal_number)
    and palette.count(each => each == drawn[0]) == 1
  expect not palette.has(drawn[1])

  // This tile isn't in the legend.
  expect palette.has(drawn[2]) and drawn[3] == drawn[2]
}

test "the backgrounds can be told apart" {
  backgrounds = [
    other_background,
    group_background,
    selected_background,
    agreement_background,
    conflict_style.background,
    difference_style.background,
  ]

  expect backgrounds.all(color => backgrounds.count(other => other == color) == 1)
}

test "each cell has the plain model's tile, mark and color" (
  first: Sketch,
  rest: List<Sketch>,
  choice: u8,
) {
  var app = App.new(board_locked_anywhere([first] + rest.first_items(7)), Legend.new())
  app.selected = choice % app.board.pieces.size
  selected = app.piece()
  for version in [none, some(Text("1")), some(Text("2"))] {
    app.version = version
    app.is_zoomed_out = false
    wide = glyphs(app)
    app.is_zoomed_out = true
    narrow = glyphs(app)

    pieces = app.board.pieces.filter(piece => version is none or version == piece.scrap.version)
    seen = model.sightings(pieces)
    for y in 0..6 {
      for x in 0..6 {
        covering = pieces.filter(piece => model.covers(piece, x, y))
        if covering.is_empty() {
          // Where there's no scrap at all, there may be a name.
          if app.board.pieces.any(piece => model.covers(piece, x, y)) {
            drawn = [wide[y].get(2 * x), wide[y].get(2 * x + 1), narrow[y].get(x)]
            expect drawn.all(glyph => not scrap.is_tile(glyph?.char else ' '))
            expect drawn.all(glyph => glyph?.style.background == other_background)
          }

          continue
        }

        here = seen.filter(each => each.x == x and each.y == y)
        tile = model.shown(here)
        (mark, background) = match model.discord(here) {
          :conflict => ('!', conflict_style.background)
          :difference => ('≠', difference_style.background)
          :calm => (' ', calm_background(selected, covering, here))
        }

        expect wide[y][2 * x].char == tile
          and narrow[y][x].char == if mark == ' ' { tile } else { mark }
        expect (wide[y].get(2 * x + 1)?.char else ' ') == mark
        expect wide[y][2 * x].style.background == background
        expect narrow[y][x].style.background == background
      }
    }
  }
}

fn calm_background(selected: Piece, covering: [Piece], here: [model.Sighting]) -> Color {
  if here.any(seen => seen.group == selected.group)
      and here.any(seen => seen.group != selected.group) {
    agreement_background
  } else if covering.has(selected) {
    selected_background
  } else if covering.any(piece => piece.group == selected.group) {
    group_background
  } else {
    other_background
  }
}
