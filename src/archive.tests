import ./fixtures { Small, board_of, locked, memberships, ruling_of, scrap_of }

const pier = "tile: ~ blue water\nscrap: Pier\nversion: 1\nsource: \"Ann\"\n~=\n?♣\n"

fn archive_of(text: Str) -> Archive {
  var archive = Archive {}
  archive.add(transcript.parse(text))
  archive
}

fn refusal_of(text: Str) -> Text {
  _ = decode(text) catch refusal { return refusal.reason }
  "none"
}

test "a scrap that's given twice is added once" {
  var archive = archive_of(pier + pier)
  archive.add(transcript.parse(pier))
  expect archive == archive_of(pier)
}

test "a name isn't taken over by a different scrap or tile" {
  changed = pier.replace("~=", "~~")
  taken = Refusal { reason: "a different scrap is already called Pier" }
  var archive = archive_of(pier)
  expect archive.add(transcript.parse(changed)) fails taken
  expect archive_of(pier + changed) fails Refusal { .. }
  expect archive.add(transcript.parse("tile: ~ red lava")) fails Refusal {
    reason: "the tile ~ is water, so it can't be lava",
  }
}

// The spellings in a row look alike, and those in different rows don't.
const spellings: [[Str; 4]; 4] = [
  ["b\u{ea}ta 2", "be\u{302}ta 2", "be\u{200b}\u{302}ta\u{a0}2", "b\u{ea}\u{ad}ta  2\u{feff}"],
  ["beta 2", "\u{2060} beta 2", "beta \u{200d} 2", "beta\u{3000}2 \u{200b}"],
  ["beta2", "beta\u{200b}2", "beta2\u{fe0f}", "\u{200c}beta2\u{e0031}"],
  ["b\u{1ec7}ta 2", "be\u{323}\u{302}ta 2", "be\u{302}\u{323}ta 2", "b\u{ea}\u{323}ta\u{2009} 2"],
]

data Label { look: Small, spelling: Small }
data Given { name: Label, version: Label, has_slip: Bool }

fn Label.spelled(self) -> Text { spellings[@look][@spelling] }

fn Given.row(self) -> Text {
  if @has_slip { "~T*" } else { "~T#" }
}

fn Given.scrap(self) -> Scrap { scrap_of(@name.spelled(), @version.spelled(), @row()) }

fn Given.lines(self) -> Text {
  "scrap: {@name.spelled()}\nversion: {@version.spelled()}\n{@row()}\n"
}

fn Label.among(self, earlier: [Label]) -> Label {
  if earlier.has(self) { self } else { earlier.first_where(label => label.look == @look) else self }
}

// Returns the scraps that there should be after a file is added, or none if it should be refused.
fn after_adding(take kept: List<Given>, file: [Given]) -> List<Given>? {
  for given in file {
    name = given.name.among(kept.map(each => each.name))
    meant = Given { ..given, name, version: given.version.among(kept.map(each => each.version)) }
    if kept.has(meant) { continue }
    if kept.any(each => each.name == name) { return none }
    kept.push(meant)
  }

  kept
}

fn extra_spellings(labels: [Text]) -> List<Int> {
  spellings.map(row => max(row.count(spelling => labels.any(label => label == spelling)) - 1, 0))
}

fn look_alikes(board: Board) -> (List<Int>, List<Int>) {
  (
    extra_spellings(board.pieces.map(piece => piece.scrap.name)),
    extra_spellings(board.pieces.map(piece => piece.scrap.version)),
  )
}

test "adding scraps never makes a second name or version that looks like another" (
  saved: List<Given>,
  files: List<List<Given>>,
) {
  // An archive from an older release may have any spellings.
  var kept = Map.of(saved.first_items(4), given => (given.name, given)).values()
  var board = Board.new()
  board.add(kept.map(given => given.scrap()))
  var archive = decode(Archive { board }.encode())
  for drawn in files.first_items(8) {
    file = drawn.first_items(3)
    parsed = transcript.parse(file.map(given => given.lines()).join(""))
    if after_adding(kept, file) is some(expected) {
      expect archive.add(parsed) succeeds
      kept = expected
    } else {
      expect archive.add(parsed) fails Refusal { .. }
    }

    expect look_alikes(archive.board) == look_alikes(board)
    expect archive.board.pieces.map(piece => piece.scrap.value) == kept.map(given => given.scrap())
  }
}

test "an archive that has two spellings keeps them apart, and an exact match wins" {
  var board = Board.new()
  board.add([
    scrap_of("Caf\u{e9}", "1\u{200b}", "~T*o=SF"),
    scrap_of("Cafe\u{301}", "1", "~T*o=SF"),
    scrap_of("B", "1", "~T#o=SF"),
  ])

  var archive = decode(Archive { board }.encode())
  archive.add(transcript.parse("scrap: Cafe\u{301}\nversion: 1\n~T*o=SF"))
  expect archive.board == board

  // A third spelling is the earliest one.
  archive.add(transcript.parse("scrap: Cafe\u{301}\u{2060}\nversion: 1\u{2060}\n~T*o=SF"))
  expect archive.board == board
}

test "an archive reads back with its tiles, scraps, positions and groups" {
  var archive = Archive { board: locked([("1", "ab", -7, 3), ("2", "b?", -6, 3)]) }
  archive.add(transcript.parse(pier))
  restored = decode(archive.encode())
  expect restored.legend == archive.legend and memberships(restored.board) == [[0, 1], [2]]
  expect restored.board.pieces.map(piece => Piece { ..piece, group: 0 })
    == archive.board.pieces.map(piece => Piece { ..piece, group: 0 })
}

test "a damaged archive is refused" {
  var archive = Archive { board: locked([("1", "ab", 0, 0), ("1", "bc", 1, 0)]) }
  archive.add(transcript.parse(pier))
  text = archive.encode()
  expect refusal_of(text) == "none"
  expect refusal_of(text[..40]) != "none"
  expect refusal_of(text.replace(`"x": 1`, `"x": 9000000000`)).contains("scraps[1].x")
  expect refusal_of(text.replace(`"x": 1`, `"x": 900`))
    == "the scraps of group 1 don't hold together"
  expect refusal_of(text.replace(`"B"`, `"A"`)) == "two scraps are called A"
  expect refusal_of(text.replace(`"~="`, `"~"`)) == "Pier: the row is 2 wide, but the first is 1"
  expect refusal_of(text.replace("blue", "teal")) == "teal isn't a color"
  expect refusal_of(text.replace(`"~"`, `"?"`)) == "the tile water isn't valid"
}

test "a group opens even if no cell of it agrees, but not if its scraps only touch" {
  text = Archive { board: locked([("1", "ab", 0, 0), ("1", each("Xc", "?c"), 1, 0)]) }.encode()
  expect memberships(decode(text).board) == [[0, 1]]
  expect refusal_of(text.replace(`"x": 1`, `"x": 2`)) == "the scraps of group 1 don't hold together"
}

fn ruled_archive() -> Archive {
  var archive = Archive { board: locked([("1", "ab", 0, 0), ("1", "bc", 1, 0)]) }
  archive.add(transcript.parse(pier))
  archive.board.rule_out(ruling_of(2, 0, -4, 7))
  archive.board.rule_out(ruling_of(0, 1, -9, 0))
  archive
}

test "rulings read back in order, and outlast new scraps" {
  var restored = decode(ruled_archive().encode())
  restored.add(transcript.parse(pier.replace("Pier", "Dock")))
  expect restored.board.rulings == [ruling_of(2, 0, -4, 7), ruling_of(0, 1, -9, 0)]
}

test "an archive from before there were rulings opens with none" {
  scrap = `{"name":"A","version":"1","source":"","x":0,"y":0,"group":1,"rows":["ab"]}`
  expect decode(`{"tiles":[],"scraps":[` + scrap + "]}").board == board_of([("1", "ab", 0, 0)])
}

test "an archive with a damaged ruling is refused" {
  text = ruled_archive().encode()
  expect refusal_of(text.replace(`"second": "B"`, `"second": "Z"`))
    == "a ruling names Z, which isn't a scrap"
  expect refusal_of(text.replace(`"second": "B"`, `"second": "A"`)) == "a ruling names A twice"
  expect refusal_of(text.replace("-9", "-1")) == "A on B at -1, 0 is both locked and ruled out"
  expect refusal_of(text.replace("-9", "-9000000000")).contains("rulings[1].x")
}

test "any scrap or tile that a file can give reads back" (label: Text, tiles: List<Char>) {
  allowed = tiles.filter(tile => scrap.is_tile(tile) and not transcript.is_invisible(tile))
  row = allowed.map(tile => "{tile}").join("") + `"\?𝔸`
  words =
    label.chars.filter(char => scrap.is_printable("{char}")).map(char => "{char}").join("") + "."
  archive = archive_of(
    "tile: {row.char_list()[0]} red {words}\nscrap: {words}\nversion: {words}\nsource: {words}\n?{row}\n"
  )

  expect archive.board.pieces[0].scrap.lines() == ["?{row}"]
  expect decode(archive.encode()) == archive
}

test "an archive that has an invisible tile still opens" {
  expect refusal_of(archive_of(pier).encode().replace("♣", "\u{2800}")) == "none"
}

test "an archive that has a mistyped source for a row still opens, with that row" {
  archive = Archive { board: board_of([("1", "Source:Ann ~~~~~~~~~~", 0, 0)]) }
  expect decode(archive.encode()).board.pieces[0].scrap.lines() == ["Source:Ann", "~~~~~~~~~~"]
}

test "a scrap isn't added past the edge of the canvas" {
  var archive = Archive { board: board_of([("1", "a", 0, 1_000_000_000)]) }
  expect archive.add(transcript.parse(pier)) fails Refusal {
    reason: "there's no room on the canvas",
  }
}
