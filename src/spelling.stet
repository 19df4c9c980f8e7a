// Names and versions that look alike, as text that's copied from a web page can.
import unicode

const soft_hyphen: Char = '\u{ad}'

// A soft hyphen shows only where a line breaks, though terminals give it a column.
fn has_no_width(char: Char) -> Bool {
  char == soft_hyphen or (unicode.is_default_ignorable(char) and unicode.char_width(char) == 0)
}

// Two labels look alike if this is the same for both.
fn look_of(label: Str) -> Text {
  // These go first, since one can lie inside a run of spaces, or between a letter and its accent.
  var visible = ""
  for char in label.chars {
    if not has_no_width(char) { visible.push_char(char) }
  }

  unicode.words(unicode.nfc(visible)).join(" ")
}

// The names that are in use, or the versions. `earliest` has the first with each look.
pub type Spellings { known: Set<Text>, earliest: Map<Text, Text> }

// The labels are in the order that they were added in. Some of them may look alike.
pub fn Spellings.of(labels: [Text]) -> Spellings {
  var known = Set<Text>(), earliest = Map<Text, Text>()
  for label in labels {
    if known.add(label) { _ = earliest.get_or_insert(look_of(label), label) }
  }

  Spellings { known, earliest }
}

// Returns the label that this one stands for. If it looks like none that's in use, it's added.
pub fn Spellings.settle(edit self, label: Str) -> Text {
  if @known.has(label) { return label }

  settled = @earliest.get_or_insert(look_of(label), label)
  @known.add(settled)
  settled
}

test "other likenesses don't count" {
  (first, second) = each(
    ("Pier", "pier"),
    ("Pier", "\u{420}ier"),    // a Cyrillic letter
    ("1.0", "\u{ff11}.0"),     // a wide digit
    ("field", "\u{fb01}eld"),  // a ligature
    ("Cafe", "Cafe\u{301}"),
    ("Beta 2", "Beta\u{200b}2"),
    ("1.0", "1.0\u{3164}"),  // blank, but two columns wide
    ("1.0", "1.0\u{2800}"),  // blank, but one column wide
  )

  var spellings = Spellings.of([first])
  expect spellings.settle(second) == second
}
