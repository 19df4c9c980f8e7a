const header = "scrap: Pier\nversion: 1.0\n"

fn mistake_in(text: Str) -> Text {
  _ = parse(text) catch mistake { return "{mistake.line_number}: {mistake.message}" }
  "none"
}

test "a file has tiles and scraps" {
  transcript = parse("""
    tile: ~ blue deep water
    note: From the forum.

    scrap: Old pier
    version: 1.0
    source: Ann, 2004
    ~~=
    ~?♣

    scrap: Wall
    version: beta 2
    #
    """)

  expect transcript.tiles == [legend.Entry { tile: '~', color: :blue, name: "deep water" }]
  [pier, wall] = transcript.scraps else panic("expected two scraps")
  expect pier.name == "Old pier" and pier.version == "1.0" and pier.source == "Ann, 2004"
  expect pier.lines() == ["~~=", "~?♣"] and pier.rows[1][1] is none
  expect wall.version == "beta 2" and wall.source == "" and wall.lines() == ["#"]
}

test "a file from Windows reads the same" {
  expect parse("\u{feff}scrap: Pier\r\nversion: 1.0\r\n.. \r\n").scraps[0].lines() == [".."]
}

test "a space from a web page doesn't make another name, version or tile" {
  plain = "tile: T green tree\nscrap: Pier\nversion: 1.0\nsource: Ann\n.T\n"
  space = each("\u{a0}", "\u{2009}", "\u{3000}")
  padded = plain
    .replace("\n", "{space}\n")
    .replace("p: ", "p:{space}")
    .replace("n: ", "n: {space}")
    .replace("ce: ", "ce:{space}")
  expect parse("scrap: Pier\nversion:{space}1.0\n.").scraps[0].version == "1.0"
  expect parse(padded) == parse(plain)
}

test "a mistake in a scrap is reported with its line" {
  expect mistake_in("...") == "1: expected `scrap: NAME`"
  expect mistake_in("scrap:\nversion: 1\n.") == "1: the scrap has no name"
  expect mistake_in("\nscrap: Pier\n.") == "2: the scrap has no version"
  expect mistake_in(header) == "1: the scrap has no rows"
  expect mistake_in("{header}version: 2\n.") == "3: the scrap has two versions"
  expect mistake_in("{header}source: a\nsource: b\n.") == "4: the scrap has two sources"
  expect mistake_in("{header}source: \x1b[2J\n.").contains("control character")
  expect mistake_in("{header}...\n..") == "4: the row is 2 wide, but the first is 3"
  expect mistake_in("{header}..\n\n..") == "5: a scrap's rows can't have other lines between them"
}

test "a source straight under a scrap's rows is that scrap's" {
  text = "scrap: A\nversion: 1\n~T#o\nsource: Bob's photo\n\nscrap: B\nversion: 1\n~T#o\n"
  expect parse(text).scraps.map(scrap => scrap.source) == ["Bob's photo", ""]
}

table Filler | line: Str {
  empty      | ""
  spaces     | " \t\u{a0}"
  note       | "note: Ask Ann."
  tile       | "tile: T green tree"
}

test "a label is its scrap's wherever it is, but is refused after the rows and a blank line" (
  fillers: List<Filler>,
  places: [u8; 3],
  is_last: Bool,
) {
  (row, version, source) = ("~T#o", "version: 1", "source: Ann")
  var lines = fillers.first_items(5).map(filler => filler.line)
  for at, line in [row, version, source] { lines.insert(places[at] % (lines.size + 1), line) }

  text = "scrap: A\n{lines.join("\n")}\n" + if is_last { "" } else { "scrap: B\nversion: 2\n~\n" }
  stray = List.filled_by(lines.size, at => at).first_where(at => {
    [version, source].has(lines[at])
      and lines[..at].find(row) is some(row_at)
      and lines[row_at..at].any(line => unicode.trim(line).is_empty())
  })

  if stray is some(at) {
    expect mistake_in(text).starts_with("{at + 2}: a blank line cuts this off from A")
  } else {
    scraps = parse(text).scraps
    expect scraps[0] == Scrap.new("A", "1", "Ann", [row])
    expect is_last or scraps[1] == Scrap.new("B", "2", "", ["~"])
  }
}

test "a keyword with any letter in capitals is refused, wherever it is" {
  word = each("note", "tile", "scrap", "version", "source")
  above = each("", header, "{header}~~~~~~~~~~\n", "{header}~~~~~~~~~~\n\n")
  for capitals in 1..1 << word.size {
    letters = List.filled_by(word.size, at => {
      letter = word[at..at + 1]
      if ((capitals >> at) & 1) == 1 { letter.upper_ascii() } else { Text(letter) }
    })

    expect mistake_in(above + "{letters.join("")}:".pad_end(10, '~'))
      == "{above.count("\n") + 1}: write `{word}:` in lowercase"
  }
}

test "a row may have a keyword's letters, if it doesn't start with the keyword and a colon" {
  row = each("SOURCE", "Sources:", "~Note:", "TILE;", "N♣♣♣:")
  expect parse(header + row).scraps[0].lines() == [row]
}

test "a mark, a space or a character that isn't one column wide is no tile" {
  char = each(" ", "\t", "\x1b", "!", "≠", "森", "\u{301}", "\u{a0}")
  expect mistake_in("{header}.{char}.").starts_with("3: column 2 isn't a tile")
}

test "no character that draws nothing is a tile" {
  for code in 0..=0x10ffff {
    char = Char.of(u32(code)) else continue
    if char.is_space() or unicode.is_default_ignorable(char) or char == '\u{2800}' {
      expect mistake_in("{header}.{char}.") != "none" or char == '\n'
    }
  }

  expect mistake_in("{header}.\u{2800}.").starts_with("3: column 2 isn't a tile")
}

test "a correction may have just the characters that a row may" (drawn: Char) {
  char = each([drawn] + "?!≠ ♣森\u{ad}\u{2800}\u{ffa0}".char_list())
  expect allows_cell(char) == (mistake_in("{header}..{char}.") == "none")
}

test "a mistake in the legend is reported with its line" {
  expect mistake_in("tile: T tree") == "1: expected `tile: CHARACTER COLOR NAME`"
  expect mistake_in("tile: ? gray fog") == "1: ? can't stand for a tile"
  expect mistake_in("tile: TT green tree") == "1: TT can't stand for a tile"
  expect mistake_in("tile: T teal tree").starts_with("1: teal isn't one of the colors: white, ")
}

test "any lines are either read or refused" (lines: List<Text>) {
  _ = mistake_in(header + lines.join("\n"))
}
