// A Session runs the view with no terminal.
import extra/tui { Frame }
import ./archive
import ./board { Board }
import ./export
import ./fixtures { board_of, east, locked, positions, rows_of, ruling_of, scrap_of, west }
import ./legend { Legend }
import ./transcript
import ./geometry { Point }

const left = "\x1b[D"
const right = "\x1b[C"
const shift_down = "\x1b[1;2B"
const shift_tab = "\x1b[Z"
const page_up = "\x1b[5~"
const page_down = "\x1b[6~"

fn app_of(layout: [(Str, Str, Int, Int)]) -> App { App.new(board_of(layout), Legend.new()) }

fn render(edit session: ui.Session, edit app: App) -> Frame {
  session.render((edit provider) => with ui.View = edit provider {
    match show(edit app) {
      some(:search) => app.suggest()
      some(:assemble(run)) => app.assemble(run)
      else => {}
    }
  })
}

// Lets a run go on until it shows this text, and returns the screen.
fn wait_for(edit session: ui.Session, edit app: App, text: Str) -> Text {
  loop {
    screen = render(edit session, edit app).text()
    if screen.contains(text) { return screen }
    session.advance(session.next_timeout() else panic("it stopped at {screen}"))
  }
}

// Types the keys, and returns the text on the screen.
fn type_keys(edit app: App, typed: Str) -> Text {
  var session = ui.Session.new((80, 24))
  session.send_keys(typed, uses_alt: false)
  render(edit session, edit app).text()
}

test "arrows and letters slide the selected scrap" {
  var app = app_of([("1", "ab", 0, 0), ("1", "cd", 0, 3)])
  expect type_keys(edit app, "{right}l{shift_down}k").contains("a b")
  expect positions(app.board) == [(2, 4), (0, 3)]
  _ = type_keys(edit app, "\tH{shift_tab}j")
  expect positions(app.board) == [(2, 5), (-5, 3)]
}

test "the canvas follows the selected scrap" {
  var app = app_of([("1", "ab", 0, 0), ("1", "cd", 500, -500)])
  expect not type_keys(edit app, "").contains("c d")
  expect type_keys(edit app, "\t").contains("c d")
  expect type_keys(edit app, "o").contains("cd")
}

test "a scrap that's jumped to is in the middle, and a small slide doesn't scroll" {
  var app = app_of([("1", "a", 0, 0), ("1", "b", 50, 50)])
  _ = type_keys(edit app, "\tllv")
  expect app.camera == Point { x: 50, y: 50 }
  _ = type_keys(edit app, "L")
  expect app.camera == Point { x: 53, y: 50 }
}

test "conflicts and changes are marked, and unknown cells aren't" {
  var app = app_of([("1", "abc?e", 0, 0), ("1", "aX?d?", 0, 0), ("2", "??Y??", 0, 0)])
  expect type_keys(edit app, "").contains("a !!≠≠d e")
  expect type_keys(edit app, "o").contains("a!≠de")
}

test "a scrap stops at the edge of the canvas" {
  var app = app_of([("1", "ab", 1_000_000_000, 0)])
  expect type_keys(edit app, "l").contains("past the edge")
}

test "the sidebar says how well an overlap matches" {
  var app = app_of([("1", "..A#", 0, 0), ("1", ".A..", 2, 0)])
  expect type_keys(edit app, "").contains("0 agree  2!  0≠  score -80")
  screen = type_keys(edit app, "l")
  expect screen.contains("On B") and screen.contains("2 agree  1!") and screen.contains("Rarest: A")
  expect type_keys(edit app, "j").contains("It overlaps no other group.")
}

test "locked scraps move together until they're unlocked" {
  var app = app_of([("1", "abX", 0, 0), ("1", "bcd", 1, 0), ("1", "z", 0, 5)])
  screen = type_keys(edit app, "\r")
  expect screen.contains("Locked to B. They disagree on 1 cell.")
  expect screen.contains("3 scraps in 2 groups") and screen.contains("#1 B")
  _ = type_keys(edit app, "Ljgl")
  expect positions(app.board) == [(5, 1), (6, 1), (1, 5)]
  expect type_keys(edit app, "u").contains("It isn't locked to anything.")
  expect type_keys(edit app, "gu").contains("Unlocked A.")
  _ = type_keys(edit app, "j")
  expect positions(app.board) == [(5, 2), (6, 1), (1, 5)]
}

test "a lock needs a known cell that agrees" {
  var app = app_of([("1", "a?", 0, 0), ("1", "?b", 1, 0)])
  expect type_keys(edit app, "\r").contains("No known cell agrees")
  expect type_keys(edit app, "h\r").contains("Slide it onto another scrap first.")
  expect app.board.groups().size == 2
}

test "Enter refuses the best match if that's ruled out, and names the two scraps" {
  var board = board_of([("1", ".ab", 0, 0), ("1", ".", 0, 0), ("1", "abc", 1, 0)])
  board.rule_out(ruling_of(2, 0, 1, 0))
  var app = App.new(board, Legend.new())
  expect type_keys(edit app, "\r").contains("C on A at 1, 0 is ruled out, so it can't be locked.")
  expect app.board == board
}

test "a lock leaves out a stray scrap that lies under the group" {
  var app = app_of([("1", ".ab", 0, 0), ("1", ".", 0, 0), ("1", "abc", 1, 0)])
  _ = type_keys(edit app, "\r")
  expect app.board.groups() == [[0, 2], [1]]
}

test "every scrap can be removed" {
  var app = app_of([("1", "a", 0, 0), ("1", "b", 0, 5)])
  expect type_keys(edit app, "\tX").contains("Removed B.")
  expect type_keys(edit app, "XXl\t").contains("There are no scraps.")
}

test "a removed scrap no longer counts toward the weights" {
  var app = app_of([("1", "A", 0, 0), ("1", "A", 0, 0), ("1", "......... .........", 0, 9)])
  expect type_keys(edit app, "").contains("score 22")
  expect type_keys(edit app, "{shift_tab}X").contains("score 1 ")
  expect type_keys(edit app, "z\t").contains("score 22")
}

fn three_strips() -> App {
  app_of([("1", "..ab", 0, 0), ("1", "ab..", 0, 30), ("1", "b..~", 0, 60)])
}

test "a fit is only a preview until it's accepted" {
  var app = three_strips()
  screen = type_keys(edit app, "f")
  expect screen.contains("Fits for A") and screen.contains("Offset -2, 0")
  expect screen.contains(". . a b . .")
  _ = type_keys(edit app, "j\x1b")
  expect app.mode is :arranging and app.board == three_strips().board
}

test "the list of fits marks a single conflict or change" {
  (version, mark) = each(("1", " 1! │"), ("2", " 1≠ │"))
  var app = app_of([("1", "abcdeX", 0, 0), (version, "abcdeY", 0, 9)])
  expect type_keys(edit app, "f").lines().any(line => line.contains(" B ") and line.ends_with(mark))
}

fn app_of_rows(rows: [Text]) -> App { App.new(rows_of(rows), Legend.new()) }

// Returns the lines of the sidebar's top panel, or those below some text, with single spaces.
fn listed(screen: Str, below: Str = "╭") -> List<Text> {
  (_, rest) = screen.cut_text(below)
  lines = (rest else panic("the screen has that text")).lines()[1..]
  end = lines.find_where(line => not line.contains("││")) else panic("the panel has an end")
  lines[..end]
    .map(line => line.split_text("│").list()[3].words().list().join(" "))
    .filter(line => not line.is_empty())
}

test "the list of fits says which are sure or likely" {
  var app = app_of_rows([west + east, west + east[..37] + "123", west[..10], west])
  expect listed(type_keys(edit app, "f")) == ["2850 D sure", "630 C likely", "6171 B 3!"]
}

test "n rules out a fit, which leaves its rival sure" {
  var app = app_of_rows([west, west + west])
  screen = type_keys(edit app, "f")
  expect listed(screen) == ["2160 B", "2160 B"] and screen.contains("Offset 0, 0")
  expect screen.contains("n rule out  Esc back")

  regraded = type_keys(edit app, "n")
  expect listed(regraded) == ["2160 B sure"] and regraded.contains("Offset 40, 0")
  expect regraded.contains("Ruled out A on B at 0, 0.")
  expect type_keys(edit app, "n").contains("Nothing fits it yet.") and app.mode is :arranging
  expect positions(app.board) == [(0, 0), (0, 3)]
}

test "n rules out the chosen fit, and the list is filled again" {
  var app = app_of_rows(List.filled(11, west))
  expect listed(type_keys(edit app, "fjn")).map(line => line.char_list()[5])
    == "BDEFGHIJK".char_list()
}

test "a ruling is a step for undo and redo" {
  var app = app_of_rows([west, west])
  expect listed(type_keys(edit app, "fnzf")) == ["2160 B sure"]
  expect type_keys(edit app, "Zf").contains("Nothing fits it yet.")
}

test "r lists the rulings, oldest first, and Enter takes the chosen one back" {
  var app = app_of_rows([west, west + west, west])
  _ = type_keys(edit app, "fjjnnn")
  all_three: List<Text> = ["1. A on B at 40, 0", "2. A on B at 0, 0", "3. A on C at 0, 0"]
  expect listed(type_keys(edit app, "r")) == all_three
  expect listed(type_keys(edit app, "j\r")) == ["1. A on B at 40, 0", "2. A on C at 0, 0"]
  expect type_keys(edit app, "\r").contains("Took back the ruling against A on C at 0, 0.")
  expect type_keys(edit app, "\r").contains("3 scraps") and app.mode is :arranging
  expect type_keys(edit app, "r").contains("There are no rulings.") and app.mode is :arranging
  expect listed(type_keys(edit app, "zzzr")) == all_three
  expect type_keys(edit app, "\x1b").contains("3 scraps") and app.board.rulings.size == 3
}

test "a ruling shows both names and the offset, even if the names are long" {
  var board = Board.new()
  board.add(
    ["The old pier at low tide", "Harbor from the lighthouse"].map(
      name => scrap_of(name, "1", "ab")
    )
  )
  var app = App.new(board, Legend.new())
  expect listed(type_keys(edit app, "fnr")).join(" ")
    == "1. The old pier at low tide on Harbor from the lighthouse at 0, 0"
}

test "removing a scrap drops its rulings, and undoing that brings them back" {
  var app = app_of_rows([west, west, west])
  expect type_keys(edit app, "fn\r\tXr").contains("There are no rulings.")
  expect listed(type_keys(edit app, "zr")) == ["1. A on B at 0, 0"]
  expect type_keys(edit app, "\x1bXXXr").contains("There are no rulings.")
}

test "Enter locks a fit, and Space only places it" {
  var app = three_strips()
  _ = type_keys(edit app, "f ")
  expect positions(app.board)[0] == (-2, 30) and app.board.groups().size == 3
  expect type_keys(edit app, "f\rf\r").contains("3 scraps in 1 group")
  expect type_keys(edit app, "f").contains("Nothing fits it yet.")
}

// Presses a, and returns what the run ends by saying.
fn assemble(edit app: App) -> Text {
  var session = ui.Session.new((80, 24))
  session.send_keys("a")
  _ = wait_for(edit session, edit app, "a assemble")
  app.message
}

test "a locks a sure fit, and no other" {
  (other, expected, groups) = each(
    (Text(west), "Locked 1 fit.", 1),
    ("?" + west[1..], "No fit is sure.", 2),
    (west + west, "No fit is sure.", 2),
  )

  var app = app_of_rows([west, other])
  expect assemble(edit app) == expected and app.board.groups().size == groups
}

test "a locks a fit whose rival is ruled out" {
  var app = app_of_rows([west, west + west])
  _ = type_keys(edit app, "fn\x1b")
  expect assemble(edit app) == "Locked 1 fit." and positions(app.board) == [(40, 3), (0, 3)]
}

test "a searches again after each lock, and the run is undone in one step" {
  var app = app_of_rows([west, east, west + east])
  start = copy app.board
  expect listed(type_keys(edit app, "f")).map(line => line.words().list()[1]) == ["C"]
  _ = type_keys(edit app, "\x1b")
  expect assemble(edit app) == "Locked 2 fits."
  expect positions(app.board) == [(0, 6), (40, 6), (0, 6)] and app.board.groups().size == 1

  assembled = copy app.board
  expect type_keys(edit app, "zz").contains("nothing to undo") and app.board == start
  expect assemble(edit app) == "Locked 2 fits."
  expect type_keys(edit app, "zZ").contains("Redone") and app.board == assembled
}

test "a run counts its locks, and Esc or q stops it and keeps them" {
  var app = app_of_rows(List.filled(5, west)), session = ui.Session.new((80, 24))
  session.send_keys("a")
  expect wait_for(edit session, edit app, "1 lock so far").contains("Esc stop")
  expect wait_for(edit session, edit app, "2 locks so far").contains("5 scraps in 3 groups")
  session.send_keys(each("\x1b", "q"))
  expect render(edit session, edit app).text().contains("Locked 2 fits.")
  expect session.next_timeout() is none and app.board.groups().size == 3
  expect type_keys(edit app, "z").contains("5 scraps in 5 groups")
}

test "other keys do nothing during a run, even if they're typed during its last search" {
  var app = app_of_rows([west, west]), session = ui.Session.new((80, 24))
  session.send_keys("a")
  screen = wait_for(edit session, edit app, "1 lock so far")
  if each(false, true) and app.mode is :assembling(run) { app.assemble(copy run) }
  before = copy app
  letters = List.filled_by(95, index => "{Char(u8(32 + index))}").filter(key => key != "q")
  session.send_keys(each(letters + ["\r", "\t", "\x1a", right, shift_tab, page_down]))
  frame = session.render((edit provider) => with ui.View = edit provider {
    expect show(edit app) is none
  })

  expect app == before and frame.text() == screen
}

test "tidying pulls loose groups apart" {
  var app = app_of([("1", "x", 0, 0), ("1", "ab", 0, 0), ("1", "bc", 1, 0)])
  _ = type_keys(edit app, "\t\rt")
  expect positions(app.board) == [(0, 3), (0, 0), (1, 0)]
}

fn disputed() -> App {
  layout = [("1", "abT", 0, 0), ("1", "a#T", 0, 0), ("1", "ab?", 0, 0), ("2", "abW", 0, 0)]
  App.new(locked(layout), Legend.new())
}

test "the canvas can show one version at a time" {
  var app = disputed()
  expect type_keys(edit app, "").contains("a b!≠≠")
  screen = type_keys(edit app, "v")
  expect screen.contains("Version 1 only") and screen.contains("a b!T ")
  expect type_keys(edit app, "v").contains("a b W ")
  expect type_keys(edit app, "v").contains("All versions")
}

test "another version's cells aren't passed off as hidden ones" {
  var app = app_of([("1", "a?", 0, 0), ("2", "bcd", 1, 0)])
  expect type_keys(edit app, "v").contains("a ?     ")
}

test "another version's cells aren't passed off as a tile that's written as a dot" {
  var app = app_of([("1", "a·", 0, 0), ("2", "bcd", 1, 0)])
  expect type_keys(edit app, "v").contains("a ·     ")
}

test "the cursor traces a cell, and selects the scraps under it" {
  var app = disputed()
  screen = type_keys(edit app, "i")
  expect screen.contains("1: b, majority") and screen.contains("2: b, agreed")
  expect screen.lines().any(line => line.contains("│ # B ") and line.contains("2,1"))
  expect type_keys(edit app, "\r\r").contains("Selected C.")
  expect type_keys(edit app, "j").contains("A gap")
  expect app.board == disputed().board
}

test "sources that only lie on each other aren't passed off as locked" {
  var loose = app_of([("1", "a", 0, 0), ("1", "a", 0, 0)]), joined = disputed()
  expect type_keys(edit loose, "i").contains("These aren't all locked.")
  expect not type_keys(edit joined, "i").contains("These aren't all locked.")
}

test "a long list of sources scrolls" {
  var app = App.new(board_of(List.filled(26, ("1", "a", 0, 0))), Legend.new())
  expect not type_keys(edit app, "i").contains("a Z ")
  expect type_keys(edit app, page_down).contains("a Z ")
}

// 26 scraps cover each of two cells, and the first scrap is outvoted in both.
fn crowded() -> App {
  App.new(locked([("1", "aXY", 0, 0)] + List.filled(25, ("1", "abc", 0, 0))), Legend.new())
}

test "the sources of a disagreement scroll" {
  var app = crowded()
  expect type_keys(edit app, "d" + page_down.repeat(3)).contains("b Z ")
}

test "the next cell's sources start at the top" {
  var app = crowded()
  expect type_keys(edit app, "i{page_down}l").contains("Y A ")
}

test "wherever the cursor goes, the sources start at the top and page to the end" (
  choices: List<u8>,
) {
  var app = crowded(), session = ui.Session.new((80, 24))
  for choice in choices.first_items(8) {
    before = app.cursor()
    key = "idhljk\r\x1b".char_list()[choice % 8]
    session.send_keys("{key}", uses_alt: false)
    screen = render(edit session, edit app).text()
    cursor = app.cursor() else continue
    if app.board.readings_at(cursor).is_empty() { continue }

    if cursor != before { expect screen.contains("││1: ") }
    session.send_keys(page_down.repeat(3))
    expect render(edit session, edit app).text().contains(" Z     ")
  }
}

test "the record of disagreements can be walked" {
  var app = disputed()
  screen = type_keys(edit app, "d")
  expect screen.contains("! #1 2,1    1 [b#] 2 [b]") and screen.contains("≠ #1 3,1    1 [T] 2 [W]")
  expect type_keys(edit app, "j").contains("2: W, agreed")
  expect app.cursor() == Point { x: 2, y: 0 }

  var calm = three_strips()
  expect type_keys(edit calm, "d").contains("No locked scraps disagree.")
}

test "the chosen disagreement is highlighted" {
  var app = disputed(), session = ui.Session.new((80, 24))
  session.send_keys("dj")
  highlighted = ui.highlighted_text(render(edit session, edit app))
  expect highlighted.contains("#1 3,1") and not highlighted.contains("#1 2,1")
}

fn hidden_and_mistyped() -> App {
  App.new(locked([("1", "~T?o", 0, 0), ("1", "~T*o", 0, 0), ("1", "~T#o", 0, 0)]), Legend.new())
}

test "d keeps the mistyped scrap selected, so that c corrects it" {
  var app = hidden_and_mistyped()
  expect type_keys(edit app, "\td\rc#").contains("Corrected B at 3,1 from * to #.")
  expect app.board.pieces[0].scrap.lines() == ["~T?o"]
}

test "d selects another scrap only if the selected one shows no tile there" {
  var app = hidden_and_mistyped()
  (typed, name) = each(("d", "B"), ("\t\td", "C"))
  _ = type_keys(edit app, typed)
  expect app.piece().scrap.name == name
}

test "the sources mark the selected scrap, and no other" {
  var app = hidden_and_mistyped()
  (typed, expected) = each(
    ("\td", "? A 3,1; >* B 3,1; # C 3,1"),
    ("\td\r", "? A 3,1; >* B 3,1; # C 3,1"),
    ("\td\r\rc", "? A 3,1; * B 3,1; ># C 3,1"),
    ("i", ">? A 3,1; * B 3,1; # C 3,1"),
  )

  expect listed(type_keys(edit app, typed), below: "1: tied").join("; ") == expected
}

const slip: [(Str, Str, Int, Int)] = [("1", "~T#o", 0, 0), ("1", "~T*o", 0, 0)]
const loose_slip: [(Str, Str, Int, Int)] = [("1", "~T#o", 0, 0), ("1", "~T*o", 0, 5)]

// Selects B, and inspects its third cell.
fn inspecting_b(board: Board) -> App {
  var app = App.new(board, Legend.new())
  _ = type_keys(edit app, "\ti")
  app
}

fn exports_map(app: App, row: Str) -> Bool { export.map_text(app.archive()).contains("1|{row}\n") }

fn third_cell(app: App) -> Text { export.sources_text(app.board).lines()[2] }

test "c corrects the selected scrap's cell, which settles a tie" {
  var app = inspecting_b(locked(slip))
  expect type_keys(edit app, "").contains("c correct  PgUp/PgDn scroll sources  Esc back")
  expect type_keys(edit app, "c").contains("Type the tile for B at 3,1.")
  expect app.cursor() == Point { x: 2, y: 0 }
  screen = type_keys(edit app, "#")
  expect screen.contains("Corrected B at 3,1 from * to #.") and screen.contains("~ T # o")
  expect app.mode == :inspecting(Point { x: 2, y: 0 })
  expect app.board == locked([("1", "~T#o", 0, 0), ("1", "~T#o", 0, 0)])
  expect type_keys(edit app, "\x1bd").contains("No locked scraps disagree.")
  expect exports_map(app, "~T#o")
  expect third_cell(app).contains(
    `"verdict":"agreed","tile":"#","sources":[{"scrap":"A","column":3,"row":1,"tile":"#"},`
      + `{"scrap":"B","column":3,"row":1,"tile":"#"}]`
  )
}

test "a correction is one step for undo and redo" {
  var app = inspecting_b(locked(slip))
  _ = type_keys(edit app, "c#")
  corrected = copy app
  expect type_keys(edit app, "z").contains("~ T !!o") and app.board == locked(slip)
  expect type_keys(edit app, "Z").contains("~ T # o")
  expect app.board == corrected.board and app.rarity == corrected.rarity
}

test "? hides a cell, and q is then a tile like any other" {
  var app = inspecting_b(locked(slip))
  expect type_keys(edit app, "c?").contains("from * to ?.") and not app.shows_help
  expect app.piece().scrap.lines() == ["~T?o"] and exports_map(app, "~T#o")
  expect third_cell(app).contains(
    `[{"scrap":"A","column":3,"row":1,"tile":"#"},{"scrap":"B","column":3,"row":1,"tile":null}]`
  )

  expect type_keys(edit app, "cq").contains("from ? to q.")
  expect app.piece().scrap.lines() == ["~Tqo"] and exports_map(app, "~T!o")
}

test "a tile that answers c does nothing else, even if it's otherwise a key" {
  var app = inspecting_b(locked(slip)), session = ui.Session.new((80, 24))
  tile = each(List.filled_by(93, index => "{Char(u8('"' + index))}") + ["♣", "𝔸"])
  session.send_keys("c{tile}")
  _ = session.render((edit provider) => with ui.View = edit provider {
    expect show(edit app) is none
  })

  expect app.board == locked([("1", "~T#o", 0, 0), ("1", "~T{tile}o", 0, 0)])
  expect app.mode == :inspecting(Point { x: 2, y: 0 }) and app.selected == 1
  expect not app.shows_help and not app.is_zoomed_out and app.version is none
}

test "any other answer to c changes nothing, and is no step for undo" {
  refused = ["!", "≠", " ", "\r", "\t", "\x7f", left, "木", "\u{a0}", "\u{301}", "\u{2800}"]
  (key, message) = each(
    refused.map(key => (key, "That isn't a tile.")) + [("*", "Nothing changed."), ("\x1b", "")]
  )

  var app = inspecting_b(locked(slip)), expected = inspecting_b(locked(slip))
  _ = type_keys(edit app, "c{key}")
  expected.say(message)
  expect app == expected
}

test "c names a cell as the sources do, wherever its scrap lies" {
  var app = App.new(locked([("1", "xa", -8, 4), ("2", "abcd efgh", -7, 4)]), Legend.new())
  screen = type_keys(edit app, "\tic")
  expect screen.contains("Type the tile for B at 3,2.") and listed(screen).has(">g B 3,2")
  expect listed(type_keys(edit app, "#")).has("># B 3,2")
}

test "c asks nothing where the selected scrap isn't" {
  var app = inspecting_b(board_of(loose_slip))
  expect type_keys(edit app, "Kc").contains("B doesn't cover this cell.")
  expect type_keys(edit app, "\r").contains("Selected A.") and app.board == board_of(loose_slip)
}

test "keys with Ctrl or Alt are no answer to c" {
  var app = inspecting_b(locked(slip))
  (ctrl_l, ctrl_z, ctrl_left, alt_left) = ("\x0c", "\x1a", "\x1b[1;5D", "\x1b[1;3D")
  key = each(ctrl_l, ctrl_z, ctrl_left, alt_left)
  expect type_keys(edit app, "c{key}").contains("Type the tile for B at 3,1.")
  expect type_keys(edit app, "#").contains("Corrected B at 3,1 from * to #.")
}

test "the sources scroll while c waits for an answer" {
  var app = crowded()
  expect type_keys(edit app, "ic{page_down}").contains("b Z ")
  expect type_keys(edit app, "{page_down}{page_up}").contains("X A ")
  expect type_keys(edit app, "b").contains("Corrected A at 2,1 from X to b.")
}

test "a correction changes the weights and the fits, and keeps the rulings" {
  var app = inspecting_b(board_of(loose_slip))
  expect type_keys(edit app, "\x1bf").contains("Nothing fits it yet.")
  screen = type_keys(edit app, "ic#\x1bf")
  expect listed(screen) == ["44 A"] and screen.contains("4 agree  0!  0≠  score 44")
  expect type_keys(edit app, "nihhc?").contains("Corrected B at 1,1 from ~ to ?.")
  expect listed(type_keys(edit app, "\x1br")) == ["1. B on A at 0, 0"]
  expect type_keys(edit app, "\x1bf").contains("Nothing fits it yet.")
}

// Each scrap agrees with the next in one cell.
fn chain() -> App {
  App.new(locked([("1", "~T#", 0, 0), ("1", "#oS", 2, 0), ("1", "S==", 4, 0)]), Legend.new())
}

test "a cell that holds its group together can't be corrected" {
  var app = chain(), expected = chain()
  refusal = "That cell holds the group together. Unlock A first."
  expect type_keys(edit app, "ilc" + each("*", "?")).contains(refusal)
  _ = type_keys(edit expected, "il")
  expected.say(refusal)
  expect app == expected

  expect type_keys(edit app, "hhc*").contains("Corrected A at 1,1 from ~ to *.")
  _ = type_keys(edit app, "\x1b\t\tX")
  expect app.message == "Removed C." and app.board.groups() == [[0, 1]]
}

test "X reports a split, as u does" {
  var app = chain()
  (key, verb) = each(("u", "Unlocked"), ("X", "Removed"))
  expect type_keys(edit app, "\t{key}").contains("{verb} B. The rest came apart into 2 groups.")
}

test "the warning names two locked scraps that no chain joins, and hidden cells make no chain" {
  var board = locked([("1", "ab", 0, 0), ("1", "cd?", 2, 0), ("1", "bc", 1, 0), ("1", "?e", 4, 0)])
  board.add([scrap_of("Loose", "1", "z")])
  var app = App.new(board, Legend.new())
  expect type_keys(edit app, "").contains("No agreeing cells join A and D.")
}

test "a run of slides is undone in one step, and can be redone" {
  var app = three_strips()
  _ = type_keys(edit app, "lll\tjjz")
  expect positions(app.board) == [(3, 0), (0, 30), (0, 60)]
  expect type_keys(edit app, "zz").contains("nothing to undo") and app.board == three_strips().board
  _ = type_keys(edit app, "ZZ")
  expect positions(app.board) == [(3, 0), (0, 32), (0, 60)]
  expect type_keys(edit app, "zhZ").contains("nothing to redo")
}

test "a removed scrap comes back in its group" {
  var app = disputed()
  _ = type_keys(edit app, "XXXXzzzz")
  expect app.board == disputed().board and app.rarity == disputed().rarity
}

const all_keys = "hjklHJKL\t\t\r\r\r fffnrguXtidvozZ\x1b\x1b".char_list()

fn offsets(app: App) -> List<Point> {
  pieces = app.board.pieces
  app.board.groups().flat_map(members => members.map(index => {
    pieces[index].area().corner().minus(pieces[members[0]].area().corner())
  }))
}

test "whatever is typed, groups keep their shapes, and it can all be undone" (choices: List<u8>) {
  var app = app_of([
    ("1", "..ab .T..", 0, 0),
    ("1", "ab.. ..?#", 2, 0),
    ("2", ".T.# ~~~~", 0, 1),
    ("1", "??", 0, 9),
  ])

  start = copy app.board
  typed = choices.first_items(60)
  for choice in typed {
    before = copy app
    key = all_keys[choice % all_keys.size]
    _ = type_keys(edit app, "{key}")
    if app.board.groups() == before.board.groups() { expect offsets(app) == offsets(before) }
  }

  _ = type_keys(edit app, "z".repeat(typed.size))
  expect app.board == start
}

test "the help fits a small terminal, and the key that closes it does nothing else" {
  var app = three_strips()
  screen = type_keys(edit app, "?")
  expect screen.contains("game versions differ") and not screen.contains("…")
  expect ["│ f, n ", "│ a ", "│ r ", "│ i, c "].all(key => screen.contains(key))
  expect type_keys(edit app, "X").contains("3 scraps") and app.board == three_strips().board
}

test "any key closes the help, and does nothing else" {
  var app = three_strips(), session = ui.Session.new((80, 24))
  before = copy app
  letters = List.filled_by(95, index => "{Char(u8(32 + index))}")
  key = each(letters + ["\r", "\t", "\x1b", right, shift_tab, page_down])
  session.send_keys("?{key}", uses_alt: false)
  _ = session.render((edit provider) => with ui.View = edit provider {
    expect show(edit app) is none
  })

  expect app == before
}

test "every mode can be drawn on a tiny terminal" {
  size = each((1, 1), (20, 5), (35, 3))
  var app = disputed(), session = ui.Session.new(size)
  session.send_keys(each("", "a", "uf", "ufn\x1br", "i", "ic", "d", "?", "o"))
  frame = render(edit session, edit app)
  expect (frame.columns, frame.rows) == size
}

const sample: [u8] = embed "../sample/emberwick.txt"

fn sample_app() -> App {
  var contents = archive.Archive {}
  contents.add(transcript.parse(sample.utf8() else panic("it's text")))
  App.new(contents.board, contents.legend)
}

test "a assembles the sample as 13 locks by hand do" {
  var app = sample_app(), by_hand = sample_app()
  _ = type_keys(edit by_hand, "f\r".repeat(13))
  expect assemble(edit app) == "Locked 13 fits." and app.board == by_hand.board
  expect app.board.groups()[1].map(index => app.board.pieces[index].scrap.name)
    == ["Unmarked dungeon"]
}

test "taking the best fit each time assembles the sample, whichever scrap it starts from" {
  var app = sample_app()
  _ = type_keys(edit app, "\t".repeat(each(0, 2, 11, 13)) + "f\r".repeat(13))

  // The dungeon isn't on the island.
  expect type_keys(edit app, "f").contains("Nothing fits it yet.")
  expect app.board.groups().map(members => members.size) == [14, 1]
  island = app.board.bounds(app.board.groups()[0]) else panic("it has scraps")
  expect (island.width(), island.height()) == (40, 20)
  expect type_keys(edit app, "d").contains("Disagreement 1 of 4")
}
