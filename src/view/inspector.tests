// A cell's sources, and the record of disagreements.
import extra/term_ui as ui
import ../app { App }
import ../fixtures { board_of, locked, two_groups }
import ../geometry { Point }
import ../legend { Legend }
import ./driver { app_of, crowded, disagreeing, listed, page_down, render, three_strips, type_keys }

fn hidden_and_mistyped() -> App {
  App.new(locked([("1", "~T?o", 0, 0), ("1", "~T*o", 0, 0), ("1", "~T#o", 0, 0)]), Legend.new())
}

test "the cursor traces a cell, and selects the scraps under it" {
  var app = disagreeing()
  screen = type_keys(edit app, "i")
  expect screen.contains("1: b, majority") and screen.contains("2: b, agreed")
  expect screen.lines().any(line => line.contains("│ # B ") and line.contains("2,1"))
  expect type_keys(edit app, "\r\r").contains("Selected C.")
  expect type_keys(edit app, "j").contains("A gap")
  expect app.board == disagreeing().board
}

test "sources that only lie on each other aren't passed off as locked" {
  var loose = app_of([("1", "a", 0, 0), ("1", "a", 0, 0)]), joined = disagreeing()
  expect type_keys(edit loose, "i").contains("These aren't all locked.")
  expect not type_keys(edit joined, "i").contains("These aren't all locked.")
}

test "a long list of sources scrolls" {
  var app = App.new(board_of(List.filled(26, ("1", "a", 0, 0))), Legend.new())
  expect not type_keys(edit app, "i").contains("a Z ")
  expect type_keys(edit app, page_down).contains("a Z ")
}

test "the sources of a disagreement scroll" {
  var app = crowded()
  expect type_keys(edit app, "d" + page_down.repeat(3)).contains("b Z ")
}

test "the next cell's sources start at the top" {
  var app = crowded()
  expect type_keys(edit app, "i{page_down}l").contains("Y A ")
}

test "wherever the cursor goes, the sources start at the top and page to the end" (
  choices: List<u8>,
) {
  var app = crowded(), session = ui.Session.new((80, 24))
  for choice in choices.first_items(8) {
    before = app.cursor()
    key = "idhljk\r\x1b".char_list()[choice % 8]
    session.send_keys("{key}", uses_alt: false)
    screen = render(edit session, edit app).text()
    cursor = app.cursor() else continue
    if app.board.readings_at(cursor).is_empty() { continue }

    if cursor != before { expect screen.contains("││1: ") }
    session.send_keys(page_down.repeat(3))
    expect render(edit session, edit app).text().contains(" Z     ")
  }
}

test "the record of disagreements can be walked" {
  var app = disagreeing()
  screen = type_keys(edit app, "d")
  expect screen.contains("! #1 2,1    1 [b#] 2 [b]") and screen.contains("≠ #1 3,1    1 [T] 2 [W]")
  expect type_keys(edit app, "j").contains("2: W, agreed")
  expect app.cursor() == Point { x: 2, y: 0 }

  var calm = three_strips()
  expect type_keys(edit calm, "d").contains("No locked scraps disagree.")
}

test "the chosen disagreement is highlighted" {
  var app = disagreeing(), session = ui.Session.new((80, 24))
  session.send_keys("dj")
  highlighted = ui.highlighted_text(render(edit session, edit app))
  expect highlighted.contains("#1 3,1") and not highlighted.contains("#1 2,1")
}

test "d keeps the mistyped scrap selected, so that c corrects it" {
  var app = hidden_and_mistyped()
  expect type_keys(edit app, "\td\rc#").contains("Corrected B at 3,1 from * to #.")
  expect app.board.pieces[0].scrap.lines() == ["~T?o"]
}

test "d selects another scrap only if the selected one shows no tile there" {
  var app = hidden_and_mistyped()
  (typed, name) = each(("d", "B"), ("\t\td", "C"))
  _ = type_keys(edit app, typed)
  expect app.piece().scrap.name == name
}

test "the sources mark the selected scrap, and no other" {
  var app = hidden_and_mistyped()
  (typed, expected) = each(
    ("\td", "? A 3,1; >* B 3,1; # C 3,1"),
    ("\td\r", "? A 3,1; >* B 3,1; # C 3,1"),
    ("\td\r\rc", "? A 3,1; * B 3,1; ># C 3,1"),
    ("i", ">? A 3,1; * B 3,1; # C 3,1"),
  )

  expect listed(type_keys(edit app, typed), below: "1: tied").join("; ") == expected
}

test "the larger group's disagreements come first, and the list wraps around" {
  board = two_groups(
    [("1", "ab", 0, 0), ("1", "ac", 0, 0)],
    [("1", "de", 0, 5), ("1", "df", 0, 5), ("1", "de", 0, 5)],
  )

  var app = App.new(board, Legend.new())
  first = type_keys(edit app, "d")
  expect first.contains("Disagreement 1 of 2") and first.contains(">e C ")
  last = type_keys(edit app, "k")
  expect last.contains("Disagreement 2 of 2") and last.contains(">b A ")
}
