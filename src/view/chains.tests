// What's said when agreeing cells don't hold a group together, or wouldn't.
import ../app { App }
import ../archive
import ../fixtures { locked, memberships, scrap_of, two_groups }
import ../legend { Legend }
import ./driver { type_keys }

// Each scrap agrees with the next in one cell.
fn chain() -> App {
  App.new(locked([("1", "~T#", 0, 0), ("1", "#oS", 2, 0), ("1", "S==", 4, 0)]), Legend.new())
}

test "a cell that holds its group together can't be corrected" {
  var app = chain(), expected = chain()
  refusal = "That cell holds the group together. Unlock A first."
  expect type_keys(edit app, "ilc" + each("*", "?")).contains(refusal)
  _ = type_keys(edit expected, "il")
  expected.say(refusal)
  expect app == expected

  expect type_keys(edit app, "hhc*").contains("Corrected A at 1,1 from ~ to *.")
  _ = type_keys(edit app, "\x1b\t\tX")
  expect app.message == "Removed C." and memberships(app.board) == [[0, 1]]
}

test "X reports a split, as u does" {
  var app = chain()
  (key, verb) = each(("u", "Unlocked"), ("X", "Removed"))
  expect type_keys(edit app, "\t{key}").contains("{verb} B. The rest came apart into 2 groups.")
}

test "the warning names two locked scraps that no chain joins, and hidden cells make no chain" {
  var board = locked([("1", "ab", 0, 0), ("1", "cd?", 2, 0), ("1", "bc", 1, 0), ("1", "?e", 4, 0)])
  board.add([scrap_of("Loose", "1", "z")])
  var app = App.new(board, Legend.new())
  expect type_keys(edit app, "").contains("No agreeing cells join A and D.")
}

test "the warning is about the larger group, and goes at the first key" {
  board = two_groups(
    [("1", "ab", 0, 0), ("1", "cd", 1, 0)],
    [("1", "ab", 0, 5), ("1", "bc", 1, 5), ("1", "xy", 2, 5)],
  )

  var app = App.new(archive.decode(archive.Archive { board }.encode()).board, Legend.new())
  expect type_keys(edit app, "").contains("No agreeing cells join C and E.")
  expect not type_keys(edit app, "o").contains("No agreeing cells")
}
