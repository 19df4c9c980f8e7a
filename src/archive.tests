import ./fixtures { board_of, locked, ruling_of }

const pier = "tile: ~ blue water\nscrap: Pier\nversion: 1\nsource: \"Ann\"\n~=\n?♣\n"

fn archive_of(text: Str) -> Archive {
  var archive = Archive {}
  archive.add(transcript.parse(text))
  archive
}

fn refusal_of(text: Str) -> Text {
  _ = decode(text) catch refusal { return refusal.reason }
  "none"
}

test "a scrap that's given twice is added once" {
  var archive = archive_of(pier + pier)
  archive.add(transcript.parse(pier))
  expect archive == archive_of(pier)
}

test "a name isn't taken over by a different scrap or tile" {
  changed = pier.replace("~=", "~~")
  taken = Refusal { reason: "a different scrap is already called Pier" }
  var archive = archive_of(pier)
  expect archive.add(transcript.parse(changed)) fails taken
  expect archive_of(pier + changed) fails Refusal { .. }
  expect archive.add(transcript.parse("tile: ~ red lava")) fails Refusal {
    reason: "the tile ~ is water, so it can't be lava",
  }
}

test "an archive reads back with its tiles, scraps, positions and groups" {
  var archive = Archive { board: locked([("1", "ab", -7, 3), ("2", "b?", -6, 3)]) }
  archive.add(transcript.parse(pier))
  restored = decode(archive.encode())
  expect restored.legend == archive.legend and restored.board.groups() == [[0, 1], [2]]
  expect restored.board.pieces.map(piece => Piece { ..piece, group: 0 })
    == archive.board.pieces.map(piece => Piece { ..piece, group: 0 })
}

test "a damaged archive is refused" {
  var archive = Archive { board: locked([("1", "ab", 0, 0), ("1", "bc", 1, 0)]) }
  archive.add(transcript.parse(pier))
  text = archive.encode()
  expect refusal_of(text) == "none"
  expect refusal_of(text[..40]) != "none"
  expect refusal_of(text.replace(`"x": 1`, `"x": 9000000000`)).contains("scraps[1].x")
  expect refusal_of(text.replace(`"x": 1`, `"x": 900`))
    == "the scraps of group 1 don't hold together"
  expect refusal_of(text.replace(`"B"`, `"A"`)) == "two scraps are called A"
  expect refusal_of(text.replace(`"~="`, `"~"`)) == "Pier: the row is 2 wide, but the first is 1"
  expect refusal_of(text.replace("blue", "teal")) == "teal isn't a color"
  expect refusal_of(text.replace(`"~"`, `"?"`)) == "the tile water isn't valid"
}

test "a group opens even if no cell of it agrees, but not if its scraps only touch" {
  text = Archive { board: locked([("1", "ab", 0, 0), ("1", each("Xc", "?c"), 1, 0)]) }.encode()
  expect decode(text).board.groups() == [[0, 1]]
  expect refusal_of(text.replace(`"x": 1`, `"x": 2`)) == "the scraps of group 1 don't hold together"
}

fn ruled_archive() -> Archive {
  var archive = Archive { board: locked([("1", "ab", 0, 0), ("1", "bc", 1, 0)]) }
  archive.add(transcript.parse(pier))
  archive.board.rule_out(ruling_of(2, 0, -4, 7))
  archive.board.rule_out(ruling_of(0, 1, -9, 0))
  archive
}

test "rulings read back in order, and outlast new scraps" {
  var restored = decode(ruled_archive().encode())
  restored.add(transcript.parse(pier.replace("Pier", "Dock")))
  expect restored.board.rulings == [ruling_of(2, 0, -4, 7), ruling_of(0, 1, -9, 0)]
}

test "an archive from before there were rulings opens with none" {
  scrap = `{"name":"A","version":"1","source":"","x":0,"y":0,"group":1,"rows":["ab"]}`
  expect decode(`{"tiles":[],"scraps":[` + scrap + "]}").board == board_of([("1", "ab", 0, 0)])
}

test "an archive with a damaged ruling is refused" {
  text = ruled_archive().encode()
  expect refusal_of(text.replace(`"second": "B"`, `"second": "Z"`))
    == "a ruling names Z, which isn't a scrap"
  expect refusal_of(text.replace(`"second": "B"`, `"second": "A"`)) == "a ruling names A twice"
  expect refusal_of(text.replace("-9", "-1")) == "A on B at -1, 0 is both locked and ruled out"
  expect refusal_of(text.replace("-9", "-9000000000")).contains("rulings[1].x")
}

test "any scrap or tile that a file can give reads back" (label: Text, tiles: List<Char>) {
  allowed = tiles.filter(tile => scrap.is_tile(tile) and not transcript.is_invisible(tile))
  row = allowed.map(tile => "{tile}").join("") + `"\?𝔸`
  words =
    label.chars.filter(char => scrap.is_printable("{char}")).map(char => "{char}").join("") + "."
  archive = archive_of(
    "tile: {row.char_list()[0]} red {words}\nscrap: {words}\nversion: {words}\nsource: {words}\n?{row}\n"
  )

  expect archive.board.pieces[0].scrap.lines() == ["?{row}"]
  expect decode(archive.encode()) == archive
}

test "an archive that has an invisible tile still opens" {
  expect refusal_of(archive_of(pier).encode().replace("♣", "\u{2800}")) == "none"
}

test "a scrap isn't added past the edge of the canvas" {
  var archive = Archive { board: board_of([("1", "a", 0, 1_000_000_000)]) }
  expect archive.add(transcript.parse(pier)) fails Refusal {
    reason: "there's no room on the canvas",
  }
}
