import ./board { Piece }
import ./fixtures {
  Sketch, board_locked_anywhere, locked, memberships, mostly_in_one_group, scrap_of,
}
import ./model
import ./transcript

test "the map has each region, each version and the record of disagreements" {
  var board = locked([("1", "abT ?..", 4, 4), ("1", "#. ~~", 5, 5), ("2", "W~~~~~~~", 6, 4)])
  board.add([scrap_of("Loose", "2", "xy")])
  expect map_text(Archive { board }) == introduction + """


    REGION 1

    Combined map (1, 2)
                10
      1|ab≠~~~~~~~
      2|?!.
      3| ~~

    Version 1 alone
                10
      1|abT
      2|?!.
      3| ~~

    Version 2 alone
                10
      1|  W~~~~~~~
      2|
      3|

    Scraps
      A (1) at 1,1
      B (1) at 2,2
      C (2) at 3,1

    Disagreements
      3,1: the versions differ
        1, agreed: T in A at 3,1
        2, agreed: W in C at 1,1
      2,2: conflict
        1, tied: . in A at 2,2; # in B at 1,1


    REGION 2

    Combined map (2)
      1|xy

    Scraps
      Loose (2) at 1,1

    """
}

test "a line of sources says what each scrap shows" {
  expect sources_text(locked([("1", "T", 0, 0), ("2", "?", 0, 0)]))
    == `{"region":1,"column":1,"row":1,"shows":"T","versions":[`
      + `{"version":"1","verdict":"agreed","tile":"T",`
      + `"sources":[{"scrap":"A","column":1,"row":1,"tile":"T"}]},`
      + `{"version":"2","verdict":"unknown","tile":null,`
      + `"sources":[{"scrap":"B","column":1,"row":1,"tile":null}]}]}`
      + "\n"
}

// Returns the rows of each map that has this title.
fn maps_titled(text: Str, title: Str) -> List<List<List<Char>>> {
  text.split_text(title).list()[1..].map(part => {
    part.cut_text("\n\n").0.lines().filter_map(line => line.cut('|').1?.char_list())
  })
}

fn corner_of(pieces: [Piece]) -> Point {
  Point {
    x: pieces.map(piece => piece.x).min() else panic("there's a piece"),
    y: pieces.map(piece => piece.y).min() else panic("there's a piece"),
  }
}

test "the map and the scraps are traced to each other, cell for cell" (sketches: List<Sketch>) {
  board = board_locked_anywhere(sketches.first_items(8))
  maps = maps_titled(map_text(Archive { board }), "Combined map")
  lines = sources_text(board).lines().map(line => json.decode<TracedCell>(line))
  expect lines.size == maps.sum(rows => rows.sum(row => row.count(char => char != ' ')))

  var seen = Set<(Text, Int, Int)>()
  for line in lines {
    expect maps[line.region - 1][line.row - 1][line.column - 1] == line.shows
    members = memberships(board)[line.region - 1].map(index => board.pieces[index])
    corner = corner_of(members)
    sources = line.versions.flat_map(version => version.sources)
    expect "?!≠".contains("{line.shows}") or sources.any(source => source.tile == line.shows)
    for source in sources {
      piece = members.first_where(each => each.scrap.name == source.scrap) else panic("it's there")
      expect piece.scrap.rows[source.row - 1][source.column - 1] == source.tile
      expect (piece.x + source.column, piece.y + source.row)
        == (corner.x + line.column, corner.y + line.row)
      seen.add((source.scrap, source.column, source.row))
    }
  }

  expect seen.size == board.pieces.sum(piece => piece.scrap.width * piece.scrap.rows.size)
}

// Draws what the plain model makes of these pieces, in the six rows and columns from `corner`.
fn model_map(pieces: [Piece], corner: Point) -> List<Text> {
  seen = model.sightings(pieces)
  List.filled_by(
    6,
    row => List
      .filled_by(6, column => {
        (x, y) = (corner.x + column, corner.y + row)
        here = seen.filter(each => each.x == x and each.y == y)
        if pieces.any(piece => model.covers(piece, x, y)) { "{model.shown(here)}" } else { " " }
      })
      .join(""),
  )
}

fn padded(map: [List<Char>]) -> List<Text> {
  List.filled_by(
    max(map.size, 6),
    row => (map.get(row) else []).map(char => "{char}").join("").pad_end(6),
  )
}

test "each region's maps and disagreements are the plain model's" (sketches: List<Sketch>) {
  board = board_locked_anywhere(mostly_in_one_group(sketches.first_items(10)))
  regions = map_text(Archive { board }).split_text("REGION").list()[1..].map(part => Text(part))
  expect regions.size == Set.of(model.grouping(board.pieces)).size
  for index, members in memberships(board) {
    region = regions[index]
    pieces = members.map(member => board.pieces[member])
    corner = corner_of(pieces)
    expect maps_titled(region, "Combined map").map(map => padded(map))
      == [model_map(pieces, corner)]
    for version in ["1", "2"] {
      own = pieces.filter(piece => piece.scrap.version == version)
      maps = maps_titled(region, "Version {version} alone").map(map => padded(map))
      if 0 < own.size < pieces.size {
        expect maps == [model_map(own, corner)]
      } else {
        expect maps.is_empty()
      }
    }

    var record = List<Text>()
    seen = model.sightings(pieces)
    for y in 0..6 {
      for x in 0..6 {
        match model.discord(
          seen.filter(each => each.x == corner.x + x and each.y == corner.y + y)
        ) {
          :conflict => record.push("  {x + 1},{y + 1}: conflict")
          :difference => record.push("  {x + 1},{y + 1}: the versions differ")
          :calm => {}
        }
      }
    }

    listed = (region.cut_text("Disagreements\n").1 else "").lines()
    expect listed.filter(line => not line.is_blank() and not line.starts_with("    ")).join("\n")
      == record.join("\n")
  }
}

test "an outvoted scrap is on record in both files" {
  board = locked([("1", "#", 0, 0), ("1", "T", 0, 0), ("1", "?", 0, 0), ("1", "T", 0, 0)])
  expect map_text(Archive { board }).ends_with(
    "  1,1: conflict\n    1, majority: # in A at 1,1; T in B at 1,1; ? in C at 1,1; T in D at 1,1\n"
  )

  [traced] = json.decode<TracedCell>(sources_text(board)).versions else panic("there's one version")
  expect traced.verdict == "majority" and traced.tile == 'T'
  expect traced.sources.map(source => "{source.scrap}{source.tile else '?'}")
    == ["A#", "BT", "C?", "DT"]
}

test "the map names the tiles, and says where each scrap came from" {
  var archive = Archive {}
  archive.add(transcript.parse("tile: ~ blue water\nscrap: Pier\nversion: 1\nsource: Ann, 2004\n~"))
  text = map_text(archive)
  expect text.contains("\n  ~ water\n") and text.contains("\n  Pier (1) at 1,1: Ann, 2004\n")
}
