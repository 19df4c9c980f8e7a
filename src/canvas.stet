// Draws the scraps where they lie.
import extra/tui { Color, Frame, Style }
import ./app { App }
import ./board { Board, Piece }
import ./cell { Reading }
import ./geometry { Point, Rect }
import ./legend { Legend }
import ./scrap { Tile }

// Each cell has a background of its own, so that the colors work on light terminals too.
const other_background: Color = :numbered(234)
const group_background: Color = :numbered(237)
const selected_background: Color = :numbered(17)
const agreement_background: Color = :numbered(22)
const unknown_color: Color = :numbered(243)

const cursor_style = Style { reverse: true, bold: true }
pub const agreement_style = Style { color: :numbered(231), background: agreement_background }
pub const conflict_style = Style { color: :numbered(231), background: :numbered(160), bold: true }
pub const difference_style = Style { color: :numbered(231), background: :numbered(91), bold: true }

pub fn draw(edit frame: Frame, app: App) {
  board = app.shown_board()

  // Two columns make a cell about square, and leave room for a mark beside its tile.
  cell_width = if app.is_zoomed_out { 1 } else { 2 }
  across = frame.columns / cell_width
  corner = app.camera.minus(Point { x: across / 2, y: frame.rows / 2 })
  visible = Rect.new(corner, across, frame.rows)

  draw_names(edit frame, board, app.selected, visible, cell_width)
  cursor = app.cursor()
  if cursor is some(point) {
    blank = " ".repeat(cell_width)
    frame.put((point.x - corner.x) * cell_width, point.y - corner.y, blank, cursor_style)
  }

  for point, readings in board.survey(board.everything(), visible) {
    shown = readings.filter(reading => app.version is none or app.version == reading.version)
    (text, style) = appearance(app, board, shown)
    column = (point.x - corner.x) * cell_width
    frame.put(column, point.y - corner.y, text, if cursor == point { cursor_style } else { style })
  }
}

// Tiles are drawn over these, so a name shows only where there's room for it.
fn draw_names(edit frame: Frame, board: Board, selected: Size, visible: Rect, cell_width: Size) {
  for index, piece in board.pieces {
    if piece.area().intersection(visible) is none { continue }
    if index != selected and not board.group_of(index).is_loose() { continue }

    name = tui.truncate(piece.scrap.name, piece.scrap.width * cell_width)
    style = if index == selected { Style { reverse: true } } else { Style { dim: true } }
    frame.put((piece.x - visible.left) * cell_width, piece.y - visible.top - 1, name, style)
  }
}

// A disagreement has a mark as well as a color, for terminals that show no colors.
fn appearance(app: App, board: Board, readings: [Reading]) -> (Text, Style) {
  // The color of agreement takes a known tile from the selected group and the same one from
  // another, so a hidden cell never gets it.
  claim (result.1.background == agreement_background)
    == (is_seen_by_both(board.pieces, app.selected, readings)
      and not cell.has_disagreement(readings))

  claim (result.1.background == conflict_style.background) == cell.has_conflict(readings)
  claim (result.1.background == difference_style.background)
    == (cell.has_disagreement(readings) and not cell.has_conflict(readings))

  // Only scraps of other versions cover this cell. A background keeps their outline in view, where
  // a character could be taken for a tile.
  if readings.is_empty() {
    return (if app.is_zoomed_out { " " } else { "  " }, Style { background: other_background })
  }

  outcome = cell.combined(readings)
  (mark, style) = if cell.has_conflict(readings) {
    (scrap.conflict_mark, conflict_style)
  } else if cell.has_disagreement(readings) {
    (scrap.difference_mark, difference_style)
  } else {
    (' ', calm_style(app, board, readings, outcome))
  }

  text = if not app.is_zoomed_out {
    "{outcome.char()}{mark}"
  } else {
    "{if mark == ' ' { outcome.char() } else { mark }}"
  }

  (text, style)
}

// The cell is known both to a scrap of the selected group and to a scrap of another.
spec fn is_seen_by_both(pieces: [Piece], selected: Size, readings: [Reading]) -> Bool {
  readings.any(ours => ours.tile is not none and are_locked(pieces, ours.piece, selected))
    and readings.any(
      theirs => theirs.tile is not none and not are_locked(pieces, theirs.piece, selected)
    )
}

spec fn are_locked(pieces: [Piece], a: Size, b: Size) -> Bool {
  a < pieces.size and b < pieces.size and pieces[a].group == pieces[b].group
}

fn calm_style(app: App, board: Board, readings: [Reading], outcome: cell.Outcome) -> Style {
  claim (result.background == agreement_background)
    == is_seen_by_both(board.pieces, app.selected, readings)

  group = board.pieces[app.selected].group
  is_selected = readings.any(reading => reading.piece == app.selected)
  known = readings.filter(reading => reading.tile is not none)
  known_in_group = known.count(reading => board.pieces[reading.piece].group == group)
  background = if 0 < known_in_group < known.size {
    agreement_background
  } else if is_selected {
    selected_background
  } else if readings.any(reading => board.pieces[reading.piece].group == group) {
    group_background
  } else {
    other_background
  }

  color = if outcome is :tile(tile) { tile_color(app.legend, tile) } else { unknown_color }
  Style { color, background, bold: is_selected }
}

// A tile that isn't in the legend still gets a color, to help the eye.
fn tile_color(known: Legend, tile: Tile) -> Color {
  color = known.entries.get(tile)?.color else legend.Color.all[Int(tile) % legend.Color.all.size]
  :numbered(color.terminal_number)
}
