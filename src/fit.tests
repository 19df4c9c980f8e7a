import tasks
import ./fixtures { Sketch, board_from, board_of, positions, scrap_of }
import ./model

fn fits_for_first(board: Board) -> List<Fit> {
  suggest(board, board.pieces[0].group, Rarity.new(board))
}

test "a shrine outweighs a larger overlap of grass" {
  board = board_of([
    ("1", "...... ...... .....A", 0, 0),
    ("1", "....... ....... .......", 0, 10),
    ("1", "A..... ...... ......", 20, 20),
  ])

  fits = fits_for_first(board)
  expect fits[0].shift == Point { x: 15, y: 18 } and fits[0].contact.piece == 2
  expect fits[0].contact.tally.agreements == 1 and fits[0].contact.tally.best_tile == 'A'
  expect fits[1].contact.tally.agreements > 10
}

test "unknown cells suggest nothing" {
  expect fits_for_first(board_of([("1", "?? ??", 0, 0), ("1", "?? ?a", 5, 5)])).is_empty()
  expect fits_for_first(board_of([("1", "?a", 0, 0), ("1", "?b", 5, 5)])).is_empty()
}

test "a scrap by itself has no fits" {
  expect fits_for_first(board_of([("1", "ab", 0, 0)])).is_empty()
}

test "a scrap fits one of another version, despite a change" {
  fits = fits_for_first(board_of([("1", "abcX ....", 0, 0), ("2", "abcY ....", 0, 9)]))
  expect fits[0].shift == Point { x: 0, y: 9 } and fits[0].contact.tally.changes == 1
}

test "the smaller group moves, and a bystander makes room" {
  var board = board_of([("1", "ab", 0, 0), ("1", "bc", 1, 0), ("1", "cd", 9, 9), ("1", "z", 3, 0)])
  group = board.pieces[0].group
  board.lock(group, board.pieces[1].group)
  placed = fits_for_first(board)[0].apply(board, group)
  expect positions(placed) == [(0, 0), (1, 0), (2, 0), (0, 3)]
  expect placed.groups() == board.groups()
}

test "the fits are the best that sliding by hand could find" (first: Sketch, rest: List<Sketch>) {
  board = board_from([first] + rest.first_items(5))
  rarity = Rarity.new(board)
  group = board.pieces[0].group
  ours = board.members(group)
  var scores = List<Int>()
  for theirs in board.groups().filter(members => members != ours) {
    for y in -6..=6 {
      for x in -6..=6 {
        var slid = copy board
        slid.move_group(group, Point { x, y })
        scores.push(overlap.tally(slid, ours, theirs, rarity).score)
      }
    }
  }

  best = scores.filter(score => score > 0).sorted().reversed()
  fits = suggest(board, group, rarity)
  expect fits.map(fit => fit.contact.tally.score) == best.first_items(9)
  for fit in fits {
    var slid = copy board
    slid.move_group(group, fit.shift)
    theirs = board.members(board.pieces[fit.contact.piece].group)
    expect overlap.tally(slid, ours, theirs, rarity) == fit.contact.tally
  }
}

test "the fits and their counts are the plain model's" (first: Sketch, rest: List<Sketch>) {
  board = board_from([first] + rest.first_items(6))
  seen = model.sightings(board.pieces)
  group = board.pieces[0].group
  var scores = List<Int>()
  for other in Set.of(board.pieces.map(piece => piece.group).filter(other => other != group)) {
    for y in -6..=6 {
      for x in -6..=6 {
        scores.push(model.overlap_counts(seen, group, other, x, y).score)
      }
    }
  }

  fits = fits_for_first(board)
  best = scores.filter(score => score > 0).sorted().reversed()
  expect fits.map(fit => fit.contact.tally.score) == best.first_items(9)

  var offered = Set<(Int, Point)>()
  for fit in fits {
    other = board.pieces[fit.contact.piece].group
    Tally { agreements, conflicts, changes, score, .. } = fit.contact.tally
    expect model.Counts { agreements, conflicts, changes, score }
      == model.overlap_counts(seen, group, other, fit.shift.x, fit.shift.y)

    expect other != group and not offered.has((other, fit.shift))
    offered.add((other, fit.shift))
  }
}

// Makes one group of 30 rows, each seen by `depth` scraps, and then a loose scrap.
fn deep_board(versions: Int, depth: Int) -> Board {
  row = "abcdefghijklmnopqrstuvwxyzABCDEFGHIJKLMNOPQRSTUVWXYZ0123456789"
  var board = Board.new()
  for index in 0..30 * depth {
    board.add([scrap_of("{index}", "{index % versions}", row)])
    piece = board.pieces[index]
    board.move_group(piece.group, Point { x: -piece.x, y: index / depth - piece.y })
    board.lock(board.pieces[0].group, piece.group)
  }

  board.add([scrap_of("Loose", "0", "abc")])
  board
}

test "however many versions there are, fitting a scrap and a group takes 4 KB for a cell at most" {
  board = deep_board(versions: each(1, 7, 60), depth: each(1, 2, 3))
  group = board.pieces[each(0, board.pieces.size - 1)].group
  limits = tasks.Limits { memory: 30 * 62 * 4096 }
  fits = tasks.isolated(limits: limits, () => suggest(board, group, Rarity.new(board)))
  expect fits[0].contact.tally.agreements == 3
}
