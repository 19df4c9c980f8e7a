// The canvas, the sidebar and the help.
import extra/term_ui as ui
import ../export
import ../geometry { Point }
import ./driver {
  app_of, disagreeing, page_down, render, render_without_request, right, shift_tab, three_strips,
  type_keys,
}

test "the canvas follows the selected scrap" {
  var app = app_of([("1", "ab", 0, 0), ("1", "cd", 500, -500)])
  expect not type_keys(edit app, "").contains("c d")
  expect type_keys(edit app, "\t").contains("c d")
  expect type_keys(edit app, "o").contains("cd")
}

test "a scrap that's jumped to is in the middle, and a small slide doesn't scroll" {
  var app = app_of([("1", "a", 0, 0), ("1", "b", 50, 50)])
  _ = type_keys(edit app, "\tllv")
  expect app.camera == Point { x: 50, y: 50 }
  _ = type_keys(edit app, "L")
  expect app.camera == Point { x: 53, y: 50 }
}

test "conflicts and differences are marked, and unknown cells aren't" {
  var app = app_of([("1", "abc?e", 0, 0), ("1", "aX?d?", 0, 0), ("2", "??Y??", 0, 0)])
  expect type_keys(edit app, "").contains("a !!≠≠d e")
  expect type_keys(edit app, "o").contains("a!≠de")
}

test "the sidebar says how well an overlap matches" {
  var app = app_of([("1", "..A#", 0, 0), ("1", ".A..", 2, 0)])
  expect type_keys(edit app, "").contains("0 agree  2!  0≠  score -80")
  screen = type_keys(edit app, "l")
  expect screen.contains("On B") and screen.contains("2 agree  1!") and screen.contains("Rarest: A")
  expect type_keys(edit app, "j").contains("It overlaps no other group.")
}

test "the canvas can show one version at a time" {
  var app = disagreeing()
  expect type_keys(edit app, "").contains("a b!≠≠")
  screen = type_keys(edit app, "v")
  expect screen.contains("Version 1 only") and screen.contains("a b!T ")
  expect type_keys(edit app, "v").contains("a b W ")
  expect type_keys(edit app, "v").contains("All versions")
}

test "versions are in order as text, and not as numbers" {
  var app = app_of([("2", "ab", 0, 0), ("10", "ab", 0, 0)])
  for title in ["Version 10 only", "Version 2 only", "All versions"] {
    expect type_keys(edit app, "v").contains(title)
  }

  expect type_keys(edit app, "\r").contains("Locked to B.")
  expect export.map_text(app.archive()).contains("Combined map (10, 2)")
}

test "another version's cells aren't passed off as hidden ones" {
  var app = app_of([("1", "a?", 0, 0), ("2", "bcd", 1, 0)])
  expect type_keys(edit app, "v").contains("a ?     ")
}

test "another version's cells aren't passed off as a tile that's written as a dot" {
  var app = app_of([("1", "a·", 0, 0), ("2", "bcd", 1, 0)])
  expect type_keys(edit app, "v").contains("a ·     ")
}

test "the help fits a small terminal, and the key that closes it does nothing else" {
  var app = three_strips()
  screen = type_keys(edit app, "?")
  expect screen.contains("game versions differ") and not screen.contains("…")
  expect ["│ f, n ", "│ a ", "│ r ", "│ i, c "].all(key => screen.contains(key))
  expect type_keys(edit app, "X").contains("3 scraps") and app.board == three_strips().board
}

test "any key closes the help, and does nothing else" {
  var app = three_strips(), session = ui.Session.new((80, 24))
  before = copy app
  letters = List.filled_by(95, index => "{Char(u8(32 + index))}")
  key = each(letters + ["\r", "\t", "\x1b", right, shift_tab, page_down])
  session.send_keys("?{key}", uses_alt: false)
  _ = render_without_request(edit session, edit app)
  expect app == before
}

test "every mode can be drawn on a tiny terminal" {
  size = each((1, 1), (20, 5), (35, 3))
  var app = disagreeing(), session = ui.Session.new(size)
  session.send_keys(each("", "a", "uf", "ufn\x1br", "i", "ic", "d", "?", "o"))
  frame = render(edit session, edit app)
  expect (frame.columns, frame.rows) == size
}
