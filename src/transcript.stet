// Reads the text files in which fans write down their scraps:
//
//     tile: ~ blue water
//     note: A note is for people, and is skipped.
//
//     scrap: Old pier
//     version: 1.0
//     source: Ann's screenshot of the fishing contest
//     ~~=~
//     ~?=.
import unicode
import ./legend
import ./scrap { Flaw, Scrap }

pub data Transcript { tiles: List<legend.Entry> = [], scraps: List<Scrap> = [] }

pub data Mistake { line_number: Int, message: Text }

// A scrap that's still being read. Each row has its line number.
data Draft {
  line_number: Int,
  name: Text,
  version: Text? = none,
  source: Text? = none,
  rows: List<(Int, Text)> = [],
  has_blank_after_rows: Bool = false,
}

const keywords: [Str] = ["note:", "tile:", "scrap:", "version:", "source:"]

pub fn parse(text: Str) -> Transcript {
  var transcript = Transcript {}, draft: Draft? = none
  for index, untrimmed in text.trim_prefix("\u{feff}").lines() {
    (line, _) = unicode.split_suffix_where(untrimmed, char => char.is_space())
    line_number = index + 1
    if line.starts_with("note:") { continue }

    if line.is_empty() {
      if edit draft is some(current) { current.has_blank_after_rows = not current.rows.is_empty() }
    } else if keyword_with_capitals(line) is some(keyword) {
      fail Mistake { line_number, message: "write `{keyword}` in lowercase" }
    } else if line.strip_prefix("tile:") is some(rest) {
      transcript.tiles.push(parse_tile(rest, line_number))
    } else if line.strip_prefix("scrap:") is some(name) {
      if draft is some(previous) { transcript.scraps.push(previous.finish()) }
      draft = Draft { line_number, name: unicode.trim(name) }
    } else {
      edit current = draft else fail Mistake { line_number, message: "expected `scrap: NAME`" }
      current.add_line(line, line_number)
    }
  }

  if draft is some(last) { transcript.scraps.push(last.finish()) }
  transcript
}

// Such a line could otherwise pass for a row.
fn keyword_with_capitals(line: Str) -> Str? {
  lowercase = line.lower_ascii()
  keywords.first_where(keyword => lowercase.starts_with(keyword) and not line.starts_with(keyword))
}

fn parse_tile(text: Str, line_number: Int) -> legend.Entry {
  words = text.words().list()
  if words.size < 3 or not words.all(word => scrap.is_printable(word)) {
    fail Mistake { line_number, message: "expected `tile: CHARACTER COLOR NAME`" }
  }

  chars = words[0].char_list()
  if chars.size != 1 or not scrap.is_tile(chars[0]) {
    fail Mistake { line_number, message: "{words[0]} can't stand for a tile" }
  }

  color = legend.Color.from_name(words[1]) else {
    names = legend.Color.all.map(known => known.name).join(", ")
    fail Mistake { line_number, message: "{words[1]} isn't one of the colors: {names}" }
  }

  legend.Entry { tile: chars[0], color, name: words[2..].join(" ") }
}

fn Draft.add_line(edit self, line: Str, line_number: Int) {
  // Such a label may have been meant for the next scrap.
  if @has_blank_after_rows and (line.starts_with("version:") or line.starts_with("source:")) {
    message = "a blank line cuts this off from {@name}, so move it under its own `scrap:` line"
    fail Mistake { line_number, message }
  }

  if line.strip_prefix("version:") is some(version) {
    if @version is not none {
      fail Mistake { line_number, message: "the scrap has two versions" }
    }

    @version = unicode.trim(version)
  } else if line.strip_prefix("source:") is some(source) {
    if @source is not none {
      fail Mistake { line_number, message: "the scrap has two sources" }
    }

    @source = unicode.trim(source)
  } else {
    // Otherwise a forgotten `scrap:` line would glue two screenshots together.
    if @rows.last() is some((previous, _)) and previous != line_number - 1 {
      fail Mistake { line_number, message: "a scrap's rows can't have other lines between them" }
    }

    if line.char_list().find_where(char => is_invisible(char)) is some(column) {
      fail Mistake { line_number, message: Flaw.bad_tile(@rows.size, column).message() }
    }

    @rows.push((line_number, line))
  }
}

const braille_blank: Char = '\u{2800}'

// Such a character stands for a cell that someone left blank, and would be drawn as a gap. Only new
// scraps are refused for it, so that an archive which has one still opens.
pub fn is_invisible(char: Char) -> Bool {
  char == braille_blank or unicode.is_default_ignorable(char)
}

// Returns whether a file's rows may have this character.
pub fn allows_cell(char: Char) -> Bool {
  char == scrap.unknown_mark or (scrap.is_tile(char) and not is_invisible(char))
}

fn Draft.finish(self) -> Scrap {
  Scrap.new(@name, @version else "", @source else "", @rows.map(row => row.1)) catch flaw {
    line_number = if flaw.row() is some(row) { @rows[row].0 } else { @line_number }
    fail Mistake { line_number, message: flaw.message() }
  }
}
