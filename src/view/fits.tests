// The list of fits.
import ../fixtures { east, positions, west }
import ./driver { app_of, app_of_rows, listed, shift_tab, three_strips, type_keys }

test "a fit is only a preview until it's accepted" {
  var app = three_strips()
  screen = type_keys(edit app, "f")
  expect screen.contains("Fits for A") and screen.contains("Offset -2, 0")
  expect screen.contains(". . a b . .")
  _ = type_keys(edit app, "j\x1b")
  expect app.mode is :arranging and app.board == three_strips().board
}

test "the list of fits marks a single conflict or difference" {
  (version, mark) = each(("1", " 1! │"), ("2", " 1≠ │"))
  var app = app_of([("1", "abcdeX", 0, 0), (version, "abcdeY", 0, 9)])
  expect type_keys(edit app, "f").lines().any(line => line.contains(" B ") and line.ends_with(mark))
}

test "the list of fits says which are sure or likely" {
  var app = app_of_rows([west + east, west + east[..37] + "123", west[..10], west])
  expect listed(type_keys(edit app, "f")) == ["2850 D sure", "630 C likely", "6171 B 3!"]
}

test "Enter locks a fit, and Space only places it" {
  var app = three_strips()
  _ = type_keys(edit app, "f ")
  expect positions(app.board)[0] == (-2, 30) and app.board.groups().size == 3
  expect type_keys(edit app, "f\rf\r").contains("3 scraps in 1 group")
  expect type_keys(edit app, "f").contains("Nothing fits it yet.")
}

test "r, a and X do nothing in the list of fits, and Shift-Tab wraps around" {
  var app = app_of_rows(["ab", "ab", "ab"])
  screen = type_keys(edit app, "f")
  before = copy app
  expect type_keys(edit app, each("r", "a", "X")) == screen and app == before
  expect type_keys(edit app, "{shift_tab}\r").contains("Locked to C.")
}
