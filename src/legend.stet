// The legend says what tiles are called and how they're drawn. A tile doesn't have to be in it.
import ./scrap { Tile }

pub table Color | terminal_number: u8 {
  white         | 255
  gray          | 246
  red           | 203
  orange        | 208
  brown         | 137
  yellow        | 221
  lime          | 113
  green         | 35
  cyan          | 80
  blue          | 33
  purple        | 141
  pink          | 212
}

pub data Entry { tile: Tile, color: Color, name: Text }

pub type Legend { pub readonly entries: Map<Tile, Entry> = Map() }

pub fn Legend.new() -> Legend { Legend {} }

// Returns a tile's character, and its name if it has one.
pub fn Legend.describe(self, tile: Tile) -> Text {
  if @entries.get(tile) is some(entry) { "{tile} {entry.name}" } else { "{tile}" }
}

pub data TileTaken { entry: Entry }

// Adds a tile, or changes its color. A second name is refused, because two people who use one
// character for different things would seem to agree.
pub fn Legend.add(edit self, take entry: Entry) {
  if @entries.get(entry.tile) is some(known) and known.name != entry.name {
    fail TileTaken { entry: known }
  }

  tile = entry.tile
  @entries[tile] = entry
}

test "a tile can change its color, but not its name" {
  var legend = Legend.new()
  legend.add(Entry { tile: 'T', color: :green, name: "tree" })
  legend.add(Entry { tile: 'T', color: :lime, name: "tree" })
  expect legend.add(Entry { tile: 'T', color: :gray, name: "tower" }) fails TileTaken { .. }
  expect legend.entries.values() == [Entry { tile: 'T', color: :lime, name: "tree" }]
  expect legend.describe('T') == "T tree" and legend.describe('x') == "x"
}
