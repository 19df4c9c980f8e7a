// Ruling a fit out, and taking that back.
import ../app { App }
import ../board { Board }
import ../fixtures { board_of, positions, ruling_of, scrap_of, west }
import ../legend { Legend }
import ./driver { app_of_rows, listed, type_keys }

test "Enter refuses the best match if that's ruled out, and names the two scraps" {
  var board = board_of([("1", ".ab", 0, 0), ("1", ".", 0, 0), ("1", "abc", 1, 0)])
  board.rule_out(ruling_of(2, 0, 1, 0))
  var app = App.new(board, Legend.new())
  expect type_keys(edit app, "\r").contains("C on A at 1, 0 is ruled out, so it can't be locked.")
  expect app.board == board
}

test "n rules out a fit, which leaves its rival sure" {
  var app = app_of_rows([west, west + west])
  screen = type_keys(edit app, "f")
  expect listed(screen) == ["2160 B", "2160 B"] and screen.contains("Offset 0, 0")
  expect screen.contains("n rule out  Esc back")

  regraded = type_keys(edit app, "n")
  expect listed(regraded) == ["2160 B sure"] and regraded.contains("Offset 40, 0")
  expect regraded.contains("Ruled out A on B at 0, 0.")
  expect type_keys(edit app, "n").contains("Nothing fits it yet.") and app.mode is :arranging
  expect positions(app.board) == [(0, 0), (0, 3)]
}

test "n rules out the chosen fit, and the list is filled again" {
  var app = app_of_rows(List.filled(11, west))
  expect listed(type_keys(edit app, "fjn")).map(line => line.char_list()[5])
    == "BDEFGHIJK".char_list()
}

test "a ruling is a step for undo and redo" {
  var app = app_of_rows([west, west])
  expect listed(type_keys(edit app, "fnzf")) == ["2160 B sure"]
  expect type_keys(edit app, "Zf").contains("Nothing fits it yet.")
}

test "r lists the rulings, oldest first, and Enter takes the chosen one back" {
  var app = app_of_rows([west, west + west, west])
  _ = type_keys(edit app, "fjjnnn")
  all_three: List<Text> = ["1. A on B at 40, 0", "2. A on B at 0, 0", "3. A on C at 0, 0"]
  expect listed(type_keys(edit app, "r")) == all_three
  expect listed(type_keys(edit app, "j\r")) == ["1. A on B at 40, 0", "2. A on C at 0, 0"]
  expect type_keys(edit app, "\r").contains("Took back the ruling against A on C at 0, 0.")
  expect type_keys(edit app, "\r").contains("3 scraps") and app.mode is :arranging
  expect type_keys(edit app, "r").contains("There are no rulings.") and app.mode is :arranging
  expect listed(type_keys(edit app, "zzzr")) == all_three
  expect type_keys(edit app, "\x1b").contains("3 scraps") and app.board.rulings.size == 3
}

test "a ruling shows both names and the offset, even if the names are long" {
  var board = Board.new()
  board.add(
    ["The old pier at low tide", "Harbor from the lighthouse"].map(
      name => scrap_of(name, "1", "ab")
    )
  )
  var app = App.new(board, Legend.new())
  expect listed(type_keys(edit app, "fnr")).join(" ")
    == "1. The old pier at low tide on Harbor from the lighthouse at 0, 0"
}

test "removing a scrap drops its rulings, and undoing that brings them back" {
  var app = app_of_rows([west, west, west])
  expect type_keys(edit app, "fn\r\tXr").contains("There are no rulings.")
  expect listed(type_keys(edit app, "zr")) == ["1. A on B at 0, 0"]
  expect type_keys(edit app, "\x1bXXXr").contains("There are no rulings.")
}
