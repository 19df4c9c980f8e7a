// Correcting a cell with `c`.
import extra/term_ui as ui
import ../app { App }
import ../board { Board }
import ../export
import ../fixtures { board_of, locked }
import ../geometry { Point }
import ../legend { Legend }
import ./driver { crowded, left, listed, page_down, page_up, render_without_request, type_keys }

const slip: [(Str, Str, Int, Int)] = [("1", "~T#o", 0, 0), ("1", "~T*o", 0, 0)]
const loose_slip: [(Str, Str, Int, Int)] = [("1", "~T#o", 0, 0), ("1", "~T*o", 0, 5)]

// Selects B, and inspects its third cell.
fn inspecting_b(board: Board) -> App {
  var app = App.new(board, Legend.new())
  _ = type_keys(edit app, "\ti")
  app
}

fn exports_map(app: App, row: Str) -> Bool { export.map_text(app.archive()).contains("1|{row}\n") }

fn third_cell(app: App) -> Text { export.sources_text(app.board).lines()[2] }

test "c corrects the selected scrap's cell, which settles a tie" {
  var app = inspecting_b(locked(slip))
  expect type_keys(edit app, "").contains("c correct  PgUp/PgDn scroll sources  Esc back")
  expect type_keys(edit app, "c").contains("Type the tile for B at 3,1.")
  expect app.cursor() == Point { x: 2, y: 0 }
  screen = type_keys(edit app, "#")
  expect screen.contains("Corrected B at 3,1 from * to #.") and screen.contains("~ T # o")
  expect app.mode == :inspecting(Point { x: 2, y: 0 })
  expect app.board == locked([("1", "~T#o", 0, 0), ("1", "~T#o", 0, 0)])
  expect type_keys(edit app, "\x1bd").contains("No locked scraps disagree.")
  expect exports_map(app, "~T#o")
  expect third_cell(app).contains(
    `"verdict":"agreed","tile":"#","sources":[{"scrap":"A","column":3,"row":1,"tile":"#"},`
      + `{"scrap":"B","column":3,"row":1,"tile":"#"}]`
  )
}

test "a correction is one step for undo and redo" {
  var app = inspecting_b(locked(slip))
  _ = type_keys(edit app, "c#")
  corrected = copy app
  expect type_keys(edit app, "z").contains("~ T !!o") and app.board == locked(slip)
  expect type_keys(edit app, "Z").contains("~ T # o")
  expect app.board == corrected.board and app.rarity == corrected.rarity
}

test "? hides a cell, and q is then a tile like any other" {
  var app = inspecting_b(locked(slip))
  expect type_keys(edit app, "c?").contains("from * to ?.") and not app.shows_help
  expect app.piece().scrap.lines() == ["~T?o"] and exports_map(app, "~T#o")
  expect third_cell(app).contains(
    `[{"scrap":"A","column":3,"row":1,"tile":"#"},{"scrap":"B","column":3,"row":1,"tile":null}]`
  )

  expect type_keys(edit app, "cq").contains("from ? to q.")
  expect app.piece().scrap.lines() == ["~Tqo"] and exports_map(app, "~T!o")
}

test "a tile that answers c does nothing else, even if it's otherwise a key" {
  var app = inspecting_b(locked(slip)), session = ui.Session.new((80, 24))
  tile = each(List.filled_by(93, index => "{Char(u8('"' + index))}") + ["♣", "𝔸"])
  session.send_keys("c{tile}")
  _ = render_without_request(edit session, edit app)
  expect app.board == locked([("1", "~T#o", 0, 0), ("1", "~T{tile}o", 0, 0)])
  expect app.mode == :inspecting(Point { x: 2, y: 0 }) and app.selected == 1
  expect not app.shows_help and not app.is_zoomed_out and app.version is none
}

test "any other answer to c changes nothing, and is no step for undo" {
  refused = ["!", "≠", " ", "\r", "\t", "\x7f", left, "木", "\u{a0}", "\u{301}", "\u{2800}"]
  (key, message) = each(
    refused.map(key => (key, "That isn't a tile.")) + [("*", "Nothing changed."), ("\x1b", "")]
  )

  var app = inspecting_b(locked(slip)), expected = inspecting_b(locked(slip))
  _ = type_keys(edit app, "c{key}")
  expected.say(message)
  expect app == expected
}

test "c names a cell as the sources do, wherever its scrap lies" {
  var app = App.new(locked([("1", "xa", -8, 4), ("2", "abcd efgh", -7, 4)]), Legend.new())
  screen = type_keys(edit app, "\tic")
  expect screen.contains("Type the tile for B at 3,2.") and listed(screen).has(">g B 3,2")
  expect listed(type_keys(edit app, "#")).has("># B 3,2")
}

test "c asks nothing where the selected scrap isn't" {
  var app = inspecting_b(board_of(loose_slip))
  expect type_keys(edit app, "Kc").contains("B doesn't cover this cell.")
  expect type_keys(edit app, "\r").contains("Selected A.") and app.board == board_of(loose_slip)
}

test "keys with Ctrl or Alt are no answer to c" {
  var app = inspecting_b(locked(slip))
  (ctrl_l, ctrl_z, ctrl_left, alt_left) = ("\x0c", "\x1a", "\x1b[1;5D", "\x1b[1;3D")
  key = each(ctrl_l, ctrl_z, ctrl_left, alt_left)
  expect type_keys(edit app, "c{key}").contains("Type the tile for B at 3,1.")
  expect type_keys(edit app, "#").contains("Corrected B at 3,1 from * to #.")
}

test "pasted text is no answer to c" {
  var app = inspecting_b(locked(slip))
  expect type_keys(edit app, "c\x1b[200~#\x1b[201~").contains("Type the tile for B at 3,1.")
  expect app.board == locked(slip)
  expect type_keys(edit app, "#").contains("Corrected B at 3,1 from * to #.")
}

test "the sources scroll while c waits for an answer" {
  var app = crowded()
  expect type_keys(edit app, "ic{page_down}").contains("b Z ")
  expect type_keys(edit app, "{page_down}{page_up}").contains("X A ")
  expect type_keys(edit app, "b").contains("Corrected A at 2,1 from X to b.")
}

test "a correction changes the weights and the fits, and keeps the rulings" {
  var app = inspecting_b(board_of(loose_slip))
  expect type_keys(edit app, "\x1bf").contains("Nothing fits it yet.")
  screen = type_keys(edit app, "ic#\x1bf")
  expect listed(screen) == ["44 A"] and screen.contains("4 agree  0!  0≠  score 44")
  expect type_keys(edit app, "nihhc?").contains("Corrected B at 1,1 from ~ to ?.")
  expect listed(type_keys(edit app, "\x1br")) == ["1. B on A at 0, 0"]
  expect type_keys(edit app, "\x1bf").contains("Nothing fits it yet.")
}
