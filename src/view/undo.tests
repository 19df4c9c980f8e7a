// Undo and redo.
import ../app { App }
import ../fixtures { memberships, positions }
import ../geometry { Point }
import ./driver { app_of, app_of_rows, disagreeing, three_strips, type_keys }

const all_keys = "hjklHJKL\t\t\r\r\r fffnrguXtidvozZ\x1b\x1b".char_list()

fn offsets(app: App) -> List<Point> {
  pieces = app.board.pieces
  memberships(app.board).flat_map(members => members.map(index => {
    pieces[index].area().corner().minus(pieces[members[0]].area().corner())
  }))
}

test "a run of slides is undone in one step, and can be redone" {
  var app = three_strips()
  _ = type_keys(edit app, "lll\tjjz")
  expect positions(app.board) == [(3, 0), (0, 30), (0, 60)]
  expect type_keys(edit app, "zz").contains("nothing to undo") and app.board == three_strips().board
  _ = type_keys(edit app, "ZZ")
  expect positions(app.board) == [(3, 0), (0, 32), (0, 60)]
  expect type_keys(edit app, "zhZ").contains("nothing to redo")
}

test "a removed scrap comes back in its group" {
  var app = disagreeing()
  _ = type_keys(edit app, "XXXXzzzz")
  expect app.board == disagreeing().board and app.rarity == disagreeing().rarity
}

test "whatever is typed, groups keep their shapes, and it can all be undone" (choices: List<u8>) {
  var app = app_of([
    ("1", "..ab .T..", 0, 0),
    ("1", "ab.. ..?#", 2, 0),
    ("2", ".T.# ~~~~", 0, 1),
    ("1", "??", 0, 9),
  ])

  start = copy app.board
  typed = choices.first_items(60)
  for choice in typed {
    before = copy app
    key = all_keys[choice % all_keys.size]
    _ = type_keys(edit app, "{key}")
    if memberships(app.board) == memberships(before.board) {
      expect offsets(app) == offsets(before)
    }
  }

  _ = type_keys(edit app, "z".repeat(typed.size))
  expect app.board == start
}

test "X selects the scrap before, or else the next, and undo brings the selection back" {
  var app = app_of_rows(["a", "b", "c"])
  start = copy app.board
  expect type_keys(edit app, "\tX").contains("Removed B.") and app.piece().scrap.name == "A"
  expect type_keys(edit app, "X").contains("Removed A.") and app.piece().scrap.name == "C"
  _ = type_keys(edit app, "zz")
  expect app.board == start and app.piece().scrap.name == "B"
}
