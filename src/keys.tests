// These tests press the keys with no screen, so they can afford long sessions on many boards.
import ./archive
import ./board { Board }
import ./fixtures {
  Sketch, Strip, board_from_strips, board_locked_by_agreement, board_locked_by_overlap, board_of,
  memberships, mostly_in_one_group, positions, west,
}
import ./legend { Legend }
import ./model
import ./provenance { Disagreement }

// Single keys, and the runs of keys that it takes to change a board from another mode.
table Step        | keys: Str {
  left            | "h"
  right           | "l"
  up              | "k"
  down            | "j"
  stride          | "L"
  next            | "\t"
  next_group      | "g"
  enter           | "\r"
  space           | " "
  escape          | "\x1b"
  suggest         | "f"
  lock_best_fit   | "\x1bf\r"
  lock_next_fit   | "\x1bfj\r"
  place_last_fit  | "\x1bfk "
  rule_out_fit    | "\x1bfn"
  place_ruled_out | "\x1bf fn\x1b"
  list_rulings    | "r"
  take_back       | "\x1brk\r"
  assemble        | "a"
  unlock          | "u"
  remove          | "X"
  tidy            | "t"
  inspect         | "i"
  ask_for_tile    | "c"
  correct_cell    | "\x1bicT"
  correct_to_key  | "\x1bikcX"
  hide_cell       | "\x1bihc?"
  review          | "d"
  version         | "v"
  export          | "e"
  undo            | "z"
  redo            | "Z"
}

// Presses each key in turn, and finishes any search or run that it starts.
fn press_keys(edit app: App, typed: Str) {
  for char in typed.chars {
    key: Key = match char {
      '\t' => :tab
      '\r' => :enter
      '\x1b' => :escape
      else => :char(char)
    }

    if press(edit app, key, :plain) is :search { app.suggest() }
    while copy app.mode is :assembling(run) { app.assemble(run) }
  }
}

fn expect_to_reopen(app: App) {
  pieces = app.board.pieces
  expect model.grouping(pieces) == model.grouping_by_evidence(pieces)

  reopened = archive.decode(app.archive().encode()).board
  expect reopened.pieces.map(piece => piece.scrap) == pieces.map(piece => piece.scrap)
  expect positions(reopened) == positions(app.board)
  expect model.grouping(reopened.pieces) == model.grouping(pieces)
  expect reopened.rulings == app.board.rulings
  expect App.new(reopened, Legend.new()).message == ""
}

// In a corner of the canvas, a slide, a fit or a tidy may be refused halfway.
fn in_corner(take board: Board) -> Board {
  shift = Point { x: 999_999_997, y: 999_999_997 }
  for group in board.groups() { board.move_group(group, shift) }

  board
}

fn app_from(sketches: [Sketch], is_in_corner: Bool) -> App {
  board = board_locked_by_agreement(sketches.first_items(7))
  App.new(if is_in_corner { in_corner(board) } else { board }, Legend.new())
}

test "whatever is typed, agreeing cells hold each group, and the archive opens as it was" (
  sketches: List<Sketch>,
  is_in_corner: Bool,
  steps: List<Step>,
) {
  var app = app_from(sketches, is_in_corner)
  for step in steps.first_items(40) {
    press_keys(edit app, step.keys)
    expect_to_reopen(app)
  }
}

// Most of these scraps are in one group, which agreeing cells may not hold together.
fn crowded_app(sketches: [Sketch], selected: u8) -> App {
  crowd = mostly_in_one_group(sketches.first_items(6))
  var app = App.new(board_locked_by_overlap(crowd), Legend.new())
  app.selected = selected % crowd.size
  app
}

test "a correction is refused exactly when it would break a chain of agreeing cells" (
  first: [Sketch; 3],
  rest: List<Sketch>,
  selected: u8,
) {
  start = crowded_app(first + rest, selected)
  piece = start.piece()
  for at in 0..6 {
    for tile in ".TA?".chars {
      (column, row) = (at % piece.scrap.width, at / piece.scrap.width)
      var wanted = copy start.board.pieces, app = copy start
      wanted[start.selected].scrap.edit_value(scrap => {
        scrap.correct(column, row, if tile == '?' { none } else { tile })
      })

      cursor = Point { x: piece.x + column, y: piece.y + row }
      app.mode = :inspecting(cursor)
      press_keys(edit app, "c{tile}")
      expect app.mode == :inspecting(cursor)
      if model.breaks_a_chain(start.board.pieces, wanted) {
        expect app.board == start.board and app.history == start.history
        expect app.message == "That cell holds the group together. Unlock {piece.scrap.name} first."
      } else {
        expect app.board.pieces == wanted
      }
    }
  }
}

test "u and X say how many groups the rest came apart into" (
  first: [Sketch; 3],
  rest: List<Sketch>,
  selected: u8,
) {
  var app = crowded_app(first + rest, selected)
  leaving = copy app.piece()
  mates = app.board.pieces.filter(piece => piece.group == leaving.group and piece != leaving)
  press_keys(edit app, each("u", "X"))
  left = app.board.pieces.filter(piece => mates.any(mate => mate.scrap == piece.scrap))
  parts = Set.of(left.map(piece => piece.group)).size
  if parts > 1 {
    expect app.message.ends_with("{leaving.scrap.name}. The rest came apart into {parts} groups.")
  } else {
    expect not app.message.contains("apart")
  }
}

test "each disagreement selects a scrap that has a say in it, and keeps one that has" (
  first: [Sketch; 3],
  rest: List<Sketch>,
  selected: u8,
  moves: List<u8>,
) {
  var app = crowded_app(first + rest, selected)
  pieces = copy app.board.pieces
  for key in ["d"] + moves.first_items(10).map(move => ["j", "k", "\t", "J", "l"][move % 5]) {
    before = app.selected
    press_keys(edit app, key)
    :reviewing(review) = app.mode else return
    Disagreement { point, readings, .. } = review.disagreement()
    group = pieces[readings[0].piece].group
    witnesses = model.sightings(pieces)
      .filter(seen => (seen.group, seen.x, seen.y) == (group, point.x, point.y))
      .map(seen => seen.piece)

    expect app.selected == if witnesses.has(before) { before } else { witnesses[0] }
  }
}

test "whatever is typed, nothing that's ruled out is suggested or locked" (
  sketches: List<Sketch>,
  steps: List<Step>,
) {
  var app = app_from(sketches, is_in_corner: false)
  for step in steps.first_items(40) {
    press_keys(edit app, step.keys)
    pieces = app.board.pieces
    for ruling in app.board.rulings {
      (a, b) = (pieces[ruling.first], pieces[ruling.second])
      expect a.group != b.group or (a.x - b.x, a.y - b.y) != (ruling.offset.x, ruling.offset.y)

      :suggesting(suggestions) = app.mode else continue
      for fit in suggestions.fits {
        (ours, theirs) = (app.piece().group, pieces[fit.contact.piece].group)
        expect not model.breaks(pieces, ruling, ours, theirs, fit.shift.x, fit.shift.y)
      }
    }
  }
}

test "undo and redo retrace every board" (
  sketches: List<Sketch>,
  is_in_corner: Bool,
  steps: List<Step>,
) {
  var app = app_from(sketches, is_in_corner)
  var boards: List<Board> = [app.board], at = 0
  for char in steps.first_items(40).map(step => step.keys).join("").chars {
    // The zoom ends a run of slides, so that each is undone by itself. After `c`, it's a tile.
    press_keys(edit app, "{char}o")
    if char == 'z' {
      at = max(at - 1, 0)
    } else if char == 'Z' {
      at = min(at + 1, boards.size - 1)
    } else if app.board != boards[at] {
      boards.truncate(at + 1)
      boards.push(app.board)
      at += 1
    }

    expect app.board == boards[at]
  }

  for earlier in reverse boards[..at] {
    press_keys(edit app, "z")
    expect app.board == earlier
  }
}

test "a fit is placed as it was previewed, and moves only what's in its way" (
  sketches: List<Sketch>,
  choice: u8,
) {
  var app = app_from(sketches, is_in_corner: false)
  press_keys(edit app, "f" + "j".repeat(choice % 9))
  :suggesting(suggestions) = copy app.mode else return
  before = copy app.board.pieces
  press_keys(edit app, " ")
  expect app.board == suggestions.preview

  after = app.board.pieces
  pair = [before[0].group, before[suggestions.fits[suggestions.chosen].contact.piece].group]
  moved = app.board.everything().filter(index => after[index] != before[index])
  fitted = moved.filter(index => pair.has(before[index].group))
  expect Set.of(fitted.map(index => before[index].group)).size <= 1
  if fitted.is_empty() { return }

  for index, bystander in before {
    if pair.has(bystander.group) { continue }

    mates = before.filter(piece => piece.group == bystander.group)
    was_in_way =
      mates.any(mate => fitted.any(each => mate.area().shared_cells(after[each].area()) > 0))
    expect moved.has(index) == was_in_way and not app.board.overlaps(index, fitted)
  }
}

test "with no scraps left, r still answers, and v keeps the version" {
  var app = App.new(board_of([("1", "a", 0, 0)]), Legend.new())
  press_keys(edit app, "vXvr")
  expect app.message == "There are no rulings." and app.version == "1"
  expect press(edit app, :char('f'), :plain) is none
  expect press(edit app, :char('e'), :plain) is :export
}

// The program stays open if the work can't be saved.
test "q only asks to quit, and leaves the message, the mode and a run of slides as they are" {
  var app = App.new(board_of([("1", "a", 0, 0), ("1", "a", 0, 5)]), Legend.new())
  press_keys(edit app, each("l", "t", "f", "i\r", "fnr"))
  before = copy app
  expect press(edit app, :char('q'), :plain) is :quit
  expect app == before
}

test "a tidy that runs off the canvas halfway changes nothing" {
  layout: List<(Str, Str, Int, Int)> = List.filled(6, ("1", "a", 0, 999_999_996))
  var app = App.new(board_of(layout), Legend.new())
  press_keys(edit app, "t")
  expect app.board == board_of(layout) and app.message.contains("past the edge")
}

test "a does what f and Enter would, for as long as the plain model's first fit is sure" (
  first: Strip,
  rest: List<Strip>,
  preparation: List<Step>,
) {
  var app = App.new(board_from_strips([first] + rest.first_items(4)), Legend.new())
  press_keys(edit app, preparation.first_items(3).map(step => step.keys).join("") + "\x1b\x1b")
  if app.board.pieces.is_empty() { return }

  start = copy app.board
  var by_hand = copy app, locks = 0
  loop {
    offers = model.offers(by_hand.board.pieces, by_hand.board.rulings, by_hand.piece().group)
    if offers.is_empty() or offers[0].grade != "sure" { break }
    press_keys(edit by_hand, "f\r")
    locks += 1
  }

  press_keys(edit app, "a")
  expect app.board == by_hand.board
  expect_to_reopen(app)
  if locks == 0 {
    expect app.message == "No fit is sure." and app.history == by_hand.history
  } else {
    expect app.message == if locks == 1 { "Locked 1 fit." } else { "Locked {locks} fits." }
    press_keys(edit app, "z")
    expect app.board == start
  }
}

test "a run stops at a fit that would go past the edge, and keeps its locks" {
  row = "1" + west + "2"
  board = board_of([("1", row, 0, 0), ("1", row, 1_000_000_000, 0), ("1", west, 0, 9)])
  var app = App.new(board, Legend.new())
  press_keys(edit app, "a")
  expect memberships(app.board) == [[0, 1], [2]]
  expect app.message == "Locked 1 fit. That would go past the edge of the canvas."
}
