// Runs of `a`, and the sample island.
import extra/term_ui as ui
import ../app { App }
import ../archive
import ../fixtures { east, positions, west }
import ../transcript
import ./driver {
  app_of_rows, listed, page_down, render, render_without_request, right, shift_tab, type_keys,
}

// Lets a run go on until it shows this text, and returns the screen.
fn wait_for(edit session: ui.Session, edit app: App, text: Str) -> Text {
  loop {
    screen = render(edit session, edit app).text()
    if screen.contains(text) { return screen }
    session.advance(session.next_timeout() else panic("it stopped at {screen}"))
  }
}

// Presses a, and returns what the run ends by saying.
fn assemble(edit app: App) -> Text {
  var session = ui.Session.new((80, 24))
  session.send_keys("a")
  _ = wait_for(edit session, edit app, "a assemble")
  app.message
}

const sample: [u8] = embed "../../sample/emberwick.txt"

fn sample_app() -> App {
  var contents = archive.Archive {}
  contents.add(transcript.parse(sample.utf8() else panic("it's text")))
  App.new(contents.board, contents.legend)
}

test "a locks a sure fit, and no other" {
  (other, expected, groups) = each(
    (Text(west), "Locked 1 fit.", 1),
    ("?" + west[1..], "No fit is sure.", 2),
    (west + west, "No fit is sure.", 2),
  )

  var app = app_of_rows([west, other])
  expect assemble(edit app) == expected and app.board.groups().size == groups
}

test "a locks a fit whose rival is ruled out" {
  var app = app_of_rows([west, west + west])
  _ = type_keys(edit app, "fn\x1b")
  expect assemble(edit app) == "Locked 1 fit." and positions(app.board) == [(40, 3), (0, 3)]
}

test "a searches again after each lock, and the run is undone in one step" {
  var app = app_of_rows([west, east, west + east])
  start = copy app.board
  expect listed(type_keys(edit app, "f")).map(line => line.words().list()[1]) == ["C"]
  _ = type_keys(edit app, "\x1b")
  expect assemble(edit app) == "Locked 2 fits."
  expect positions(app.board) == [(0, 6), (40, 6), (0, 6)] and app.board.groups().size == 1

  assembled = copy app.board
  expect type_keys(edit app, "zz").contains("nothing to undo") and app.board == start
  expect assemble(edit app) == "Locked 2 fits."
  expect type_keys(edit app, "zZ").contains("Redone") and app.board == assembled
}

test "a run counts its locks, and Esc or q stops it and keeps them" {
  var app = app_of_rows(List.filled(5, west)), session = ui.Session.new((80, 24))
  session.send_keys("a")
  expect wait_for(edit session, edit app, "1 lock so far").contains("Esc stop")
  expect wait_for(edit session, edit app, "2 locks so far").contains("5 scraps in 3 groups")
  session.send_keys(each("\x1b", "q"))
  expect render(edit session, edit app).text().contains("Locked 2 fits.")
  expect session.next_timeout() is none and app.board.groups().size == 3
  expect type_keys(edit app, "z").contains("5 scraps in 5 groups")
}

test "other keys do nothing during a run, even if they're typed during its last search" {
  var app = app_of_rows([west, west]), session = ui.Session.new((80, 24))
  session.send_keys("a")
  screen = wait_for(edit session, edit app, "1 lock so far")
  if each(false, true) and app.mode is :assembling(run) { app.assemble(copy run) }
  before = copy app
  letters = List.filled_by(95, index => "{Char(u8(32 + index))}").filter(key => key != "q")
  session.send_keys(each(letters + ["\r", "\t", "\x1a", right, shift_tab, page_down]))
  frame = render_without_request(edit session, edit app)
  expect app == before and frame.text() == screen
}

test "a assembles the sample as 13 locks by hand do" {
  var app = sample_app(), by_hand = sample_app()
  _ = type_keys(edit by_hand, "f\r".repeat(13))
  expect assemble(edit app) == "Locked 13 fits." and app.board == by_hand.board
  expect app.board.groups()[1].members.map(index => app.board.pieces[index].scrap.name)
    == ["Unmarked dungeon"]
}

test "taking the best fit each time assembles the sample, whichever scrap it starts from" {
  var app = sample_app()
  _ = type_keys(edit app, "\t".repeat(each(0, 2, 11, 13)) + "f\r".repeat(13))

  // The dungeon isn't on the island.
  expect type_keys(edit app, "f").contains("Nothing fits it yet.")
  expect app.board.groups().map(group => group.members.size) == [14, 1]
  island = app.board.area_of(app.board.groups()[0])
  expect (island.width(), island.height()) == (40, 20)
  expect type_keys(edit app, "d").contains("Disagreement 1 of 4")
}
