// Selecting, sliding, locking, removing and tidying.
import ../fixtures { memberships, positions }
import ./driver { app_of, right, shift_down, shift_tab, type_keys }

test "arrows and letters slide the selected scrap" {
  var app = app_of([("1", "ab", 0, 0), ("1", "cd", 0, 3)])
  expect type_keys(edit app, "{right}l{shift_down}k").contains("a b")
  expect positions(app.board) == [(2, 4), (0, 3)]
  _ = type_keys(edit app, "\tH{shift_tab}j")
  expect positions(app.board) == [(2, 5), (-5, 3)]
}

test "a scrap stops at the edge of the canvas" {
  var app = app_of([("1", "ab", 1_000_000_000, 0)])
  expect type_keys(edit app, "l").contains("past the edge")
}

test "locked scraps move together until they're unlocked" {
  var app = app_of([("1", "abX", 0, 0), ("1", "bcd", 1, 0), ("1", "z", 0, 5)])
  screen = type_keys(edit app, "\r")
  expect screen.contains("Locked to B. They disagree on 1 cell.")
  expect screen.contains("3 scraps in 2 groups") and screen.contains("#1 B")
  _ = type_keys(edit app, "Ljgl")
  expect positions(app.board) == [(5, 1), (6, 1), (1, 5)]
  expect type_keys(edit app, "u").contains("It isn't locked to anything.")
  expect type_keys(edit app, "gu").contains("Unlocked A.")
  _ = type_keys(edit app, "j")
  expect positions(app.board) == [(5, 2), (6, 1), (1, 5)]
}

test "a lock needs a known cell that agrees" {
  var app = app_of([("1", "a?", 0, 0), ("1", "?b", 1, 0)])
  expect type_keys(edit app, "\r").contains("No known cell agrees")
  expect type_keys(edit app, "h\r").contains("Slide it onto another scrap first.")
  expect app.board.groups().size == 2
}

test "a lock leaves out a stray scrap that lies under the group" {
  var app = app_of([("1", ".ab", 0, 0), ("1", ".", 0, 0), ("1", "abc", 1, 0)])
  _ = type_keys(edit app, "\r")
  expect memberships(app.board) == [[0, 2], [1]]
}

test "every scrap can be removed" {
  var app = app_of([("1", "a", 0, 0), ("1", "b", 0, 5)])
  expect type_keys(edit app, "\tX").contains("Removed B.")
  expect type_keys(edit app, "XXl\t").contains("There are no scraps.")
}

test "a removed scrap no longer counts toward the weights" {
  var app = app_of([("1", "A", 0, 0), ("1", "A", 0, 0), ("1", "......... .........", 0, 9)])
  expect type_keys(edit app, "").contains("score 22")
  expect type_keys(edit app, "{shift_tab}X").contains("score 1 ")
  expect type_keys(edit app, "z\t").contains("score 22")
}

test "tidying pulls loose groups apart" {
  var app = app_of([("1", "x", 0, 0), ("1", "ab", 0, 0), ("1", "bc", 1, 0)])
  _ = type_keys(edit app, "\t\rt")
  expect positions(app.board) == [(0, 3), (0, 0), (1, 0)]
}
