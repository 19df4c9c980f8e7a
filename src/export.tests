import ./fixtures { Sketch, board_from, locked, scrap_of }

test "the map has each region, each version and the record of disagreements" {
  var board = locked([("1", "abT ?..", 4, 4), ("1", "#. ~~", 5, 5), ("2", "W~~~~~~~", 6, 4)])
  board.add([scrap_of("Loose", "2", "xy")])
  expect map_text(Archive { board }) == introduction + """


    REGION 1

    Combined map (1, 2)
                10
      1|ab≠~~~~~~~
      2|?!.
      3| ~~

    Version 1 alone
                10
      1|abT
      2|?!.
      3| ~~

    Version 2 alone
                10
      1|  W~~~~~~~
      2|
      3|

    Scraps
      A (1) at 1,1
      B (1) at 2,2
      C (2) at 3,1

    Disagreements
      3,1: the versions differ
        1, agreed: T in A at 3,1
        2, agreed: W in C at 1,1
      2,2: conflict
        1, tied: . in A at 2,2; # in B at 1,1


    REGION 2

    Combined map (2)
      1|xy

    Scraps
      Loose (2) at 1,1

    """
}

test "a line of sources says what each scrap shows" {
  expect sources_text(locked([("1", "T", 0, 0), ("2", "?", 0, 0)]))
    == `{"region":1,"column":1,"row":1,"shows":"T","versions":[`
      + `{"version":"1","verdict":"agreed","tile":"T",`
      + `"sources":[{"scrap":"A","column":1,"row":1,"tile":"T"}]},`
      + `{"version":"2","verdict":"unknown","tile":null,`
      + `"sources":[{"scrap":"B","column":1,"row":1,"tile":null}]}]}`
      + "\n"
}

// Returns the rows of each region's combined map.
fn combined_maps(text: Str) -> List<List<List<Char>>> {
  text.split_text("Combined map").list()[1..].map(part => {
    part.cut_text("\n\n").0.lines().filter_map(line => line.cut('|').1?.char_list())
  })
}

test "the map and the scraps are traced to each other, cell for cell" (sketches: List<Sketch>) {
  board = board_from(sketches.first_items(8))
  maps = combined_maps(map_text(Archive { board }))
  lines = sources_text(board).lines().map(line => json.decode<TracedCell>(line))
  expect lines.size == maps.sum(rows => rows.sum(row => row.count(char => char != ' ')))

  var seen = Set<(Text, Int, Int)>()
  for line in lines {
    expect maps[line.region - 1][line.row - 1][line.column - 1] == line.shows
    members = board.groups()[line.region - 1].map(index => board.pieces[index])
    left = members.map(piece => piece.x).min() else panic("a group has a member")
    top = members.map(piece => piece.y).min() else panic("a group has a member")
    sources = line.versions.flat_map(version => version.sources)
    expect "?!≠".contains("{line.shows}") or sources.any(source => source.tile == line.shows)
    for source in sources {
      piece = members.first_where(each => each.scrap.name == source.scrap) else panic("it's there")
      expect piece.scrap.rows[source.row - 1][source.column - 1] == source.tile
      expect (piece.x + source.column, piece.y + source.row) == (left + line.column, top + line.row)
      seen.add((source.scrap, source.column, source.row))
    }
  }

  expect seen.size == board.pieces.sum(piece => piece.scrap.width * piece.scrap.rows.size)
}
