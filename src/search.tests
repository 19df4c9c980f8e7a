import tasks
import ./fixtures {
  Sketch, Small, Strip, board_from_strips, board_locked_anywhere, board_of, east, fits_for_first,
  rows_of, ruling_of, scrap_of, west,
}
import ./model

test "a shrine outweighs a larger overlap of grass" {
  board = board_of([
    ("1", "...... ...... .....A", 0, 0),
    ("1", "....... ....... .......", 0, 10),
    ("1", "A..... ...... ......", 20, 20),
  ])

  fits = fits_for_first(board)
  expect fits[0].shift == Point { x: 15, y: 18 } and fits[0].contact.piece == 2
  expect fits[0].contact.tally.agreements == 1 and fits[0].contact.tally.best_tile == 'A'
  expect fits[1].contact.tally.agreements > 10
}

test "unknown cells suggest nothing" {
  expect fits_for_first(board_of([("1", "?? ??", 0, 0), ("1", "?? ?a", 5, 5)])).is_empty()
  expect fits_for_first(board_of([("1", "?a", 0, 0), ("1", "?b", 5, 5)])).is_empty()
}

test "a scrap by itself has no fits" {
  expect fits_for_first(board_of([("1", "ab", 0, 0)])).is_empty()
}

test "a scrap fits one of another version, despite a difference" {
  fits = fits_for_first(board_of([("1", "abcX ....", 0, 0), ("2", "abcY ....", 0, 9)]))
  expect fits[0].shift == Point { x: 0, y: 9 } and fits[0].contact.tally.differences == 1
}

test "the fits are the best that sliding by hand could find" (first: Sketch, rest: List<Sketch>) {
  board = board_locked_anywhere([first] + rest.first_items(5))
  rarity = Rarity.new(board)
  ours = board.group_of(0)
  var scores = List<Int>()
  for theirs in board.groups().filter(group => group != ours) {
    for y in -6..=6 {
      for x in -6..=6 {
        var slid = copy board
        slid.move_group(ours, Point { x, y })
        scores.push(overlap.tally(slid, ours, theirs, rarity).score)
      }
    }
  }

  // A fit that has a grade goes ahead, whatever its score.
  var best = scores.filter(score => score > 0).sorted().reversed()
  fits = suggest(board, ours, rarity)
  graded = fits.filter(fit => fit.grade is not :ungraded).map(fit => fit.contact.tally.score)
  for score in graded {
    best.remove(best.find(score) else panic("no slide has that score"))
  }

  expect fits.map(fit => fit.contact.tally.score) == (graded + best).first_items(9)
  for fit in fits {
    var slid = copy board
    slid.move_group(ours, fit.shift)
    theirs = board.group_of(fit.contact.piece)
    expect overlap.tally(slid, ours, theirs, rarity) == fit.contact.tally
  }
}

fn expect_the_models_fits(board: Board, group: Group) {
  firsts = model.grouping(board.pieces)
  listed = suggest(board, group, Rarity.new(board)).map(fit => {
    Tally { agreements, conflicts, differences, score, .. } = fit.contact.tally
    model.Offer {
      other: firsts[fit.contact.piece],
      x: fit.shift.x,
      y: fit.shift.y,
      counts: model.Counts { agreements, conflicts, differences, score },
      grade: fit.grade.label,
    }
  })

  expect listed == model.offers(board.pieces, board.rulings, group.id).first_items(9)
}

test "the fits and their counts are the plain model's" (first: Sketch, rest: List<Sketch>) {
  board = board_locked_anywhere([first] + rest.first_items(6))
  expect_the_models_fits(board, board.group_of(0))
}

test "the fits and their grades are the plain model's" (first: Strip, rest: List<Strip>) {
  board = board_from_strips([first] + rest.first_items(4))
  expect_the_models_fits(board, board.group_of(0))
}

// Returns the other scrap, the grade and the score of each fit.
fn listing(board: Board) -> List<Text> {
  fits_for_first(board).map(fit => {
    "{board.pieces[fit.contact.piece].scrap.name} {fit.grade} {fit.contact.tally.score}"
  })
}

test "a fit is sure from 40 agreeing cells, and likely from 10" {
  expect listing(rows_of([west, west])) == ["B sure 2160"]
  expect listing(rows_of([west, "?" + west[1..]])) == ["B likely 2067"]
  expect fits_for_first(rows_of([west, west[..10]]))[0].grade is :likely
  expect fits_for_first(rows_of([west, west[..9]]))[0].grade is :ungraded
}

test "a grade takes 30 agreeing cells for each conflict or difference" {
  version = each("1", "2")
  (ours, theirs, expected) = each(
    (west + "1", west + "2", Grade.sure),
    (west + "12", west + "34", Grade.ungraded),
    (west[..30] + "1", west[..30] + "2", Grade.likely),
    (west[..29] + "1", west[..29] + "2", Grade.ungraded),
  )

  expect fits_for_first(board_of([("1", ours, 0, 0), (version, theirs, 0, 3)]))[0].grade == expected
}

test "a grade takes more than twice the score of a clean rival, however small" {
  expect listing(rows_of([west, west + west])) == ["B ungraded 2160", "B ungraded 2160"]

  // The third scrap makes all the tiles equally common.
  (size, expected) = each((5, Grade.ungraded), (4, Grade.likely))
  board = rows_of([west[..10], west[..10] + west[..size], west[size..10]])
  expect fits_for_first(board).first_where(fit => fit.contact.piece == 1)?.grade == expected
}

test "a fit that's nearly all differences keeps its exact score" {
  // The rare tile agrees, and the 19 cells beside it differ.
  filler = List.filled(40, "~".repeat(100)).join(" ")
  board = board_of([
    ("1", "A" + "b".repeat(19), 0, 0),
    ("2", "A" + "c".repeat(19), 0, 3),
    ("1", filler, 0, 9),
  ])
  expect listing(board) == ["B ungraded 60"]
  expect_the_models_fits(board, board.group_of(0))
}

test "grades come before scores" {
  board = rows_of([west + east, west + east[..37] + "123", west[..10], west])
  expect listing(board) == ["D sure 2850", "C likely 630", "B ungraded 6171"]
}

test "a clean fit and its rival count, even if ten fits outscore them" {
  flawed = List.filled(10, west + east[..37] + "123").join(" ")
  clean = west + "?".repeat(40)
  expect fits_for_first(rows_of([west + east, "{flawed} {clean}"]))[0].grade is :sure

  fits = fits_for_first(rows_of([west + east, "{flawed} {clean} {clean}"]))
  expect fits.size == 9 and fits.all(fit => fit.grade is :ungraded and fit.shift.y < 13)
}

test "equal fits go by the other group's earliest scrap, and not by its size" {
  var board = board_of(List.filled(4, ("1", west, 0, 0)))
  board.lock(board.group_of(2), board.group_of(3))
  expect fits_for_first(board).map(fit => fit.contact.piece) == [1, 2]
}

test "an offset that's ruled out is no fit from either side, and no rival" {
  var board = rows_of([west, west + west])
  board.rule_out(each(ruling_of(0, 1, 40, 0), ruling_of(1, 0, -40, 0)))
  (selected, down) = each((0, 3), (1, -3))
  fits = suggest(board, board.group_of(selected), Rarity.new(board))
  expect fits.map(fit => (fit.shift, fit.grade)) == [(Point { x: 0, y: down }, Grade.sure)]
}

test "whatever is ruled out, the fits are the plain model's" (
  first: Sketch,
  rest: List<Sketch>,
  rulings: List<(u8, u8, Small, Small)>,
) {
  var board = board_locked_anywhere([first] + rest.first_items(4))
  count = board.pieces.size
  for (a, b, x, y) in rulings {
    _ = board.rule_out(ruling_of(a % count, b % count, x - 1, y - 1)) catch _ {}
  }

  expect_the_models_fits(board, board.group_of(0))
}

// Makes one group of 30 rows, each seen by `depth` scraps, and then a loose scrap.
fn deep_board(versions: Int, depth: Int) -> Board {
  row = "abcdefghijklmnopqrstuvwxyzABCDEFGHIJKLMNOPQRSTUVWXYZ0123456789"
  var board = Board.new()
  for index in 0..30 * depth {
    board.add([scrap_of("{index}", "{index % versions}", row)])
    piece = board.pieces[index]
    board.move_group(board.group_of(index), Point { x: -piece.x, y: index / depth - piece.y })
    board.lock(board.group_of(0), board.group_of(index))
  }

  board.add([scrap_of("Loose", "0", "abc")])
  board
}

test "however many versions there are, fitting a scrap and a group takes 4 KB for a cell at most" {
  board = deep_board(versions: each(1, 7, 60), depth: each(1, 2, 3))
  group = board.group_of(each(0, board.pieces.size - 1))
  limits = tasks.Limits { memory: 30 * 62 * 4096 }
  fits = tasks.isolated(limits: limits, () => suggest(board, group, Rarity.new(board)))
  expect fits[0].contact.tally.agreements == 3
}
