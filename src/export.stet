// Writes the combined map for people to read, and each cell's sources for people and programs.
// Each group is a region of its own, since nothing says where one group lies from another.
import json { Json }
import ./archive { Archive }
import ./board { Board, Group }
import ./cell { Outcome, Reading }
import ./geometry { Point, Rect }
import ./provenance { Disagreement, Source, Testimony }
import ./scrap { Tile }

// How many lines it takes to tell an earlier export from someone's own file of that name.
pub const heading_lines = 3

// If its heading changed, no earlier export would be replaced.
const introduction = """
  LOST GAME MAP

  Each region is a group of locked scraps. Where the regions lie from each other isn't known.
  Positions are a column and a row, counted from 1. sources.jsonl traces every cell.

    (blank) no scrap covers the cell
    ? the cell is hidden in every scrap that covers it
    ! the scraps of one version are tied
    ≠ the versions differ

  """

pub fn starts_as_map(heading: [Text]) -> Bool {
  heading.join("\n") == introduction.lines()[..heading_lines].join("\n")
}

// Returns the text of map.txt.
pub fn map_text(archive: Archive) -> Text {
  board = archive.board
  var text: Text = introduction
  for tile, _ in archive.legend.entries { text.add("  {archive.legend.describe(tile)}\n") }

  disagreements = provenance.disagreements(board)
  for (number, group) in board.numbered_groups() {
    text.add("\n\nREGION {number}\n")
    text.add(region_text(board, group))
    text.add(disagreements_text(board, disagreements.filter(each => each.group_number == number)))
  }

  text
}

fn region_text(board: Board, group: Group) -> Text {
  area = board.area_of(group)
  cells = board.survey(group.members, area)
  versions = board.versions(group.members)
  var text = "\nCombined map ({versions.join(", ")})\n"
  text.add(grid_text(area, cells, readings => cell.combined(readings)))
  if versions.size > 1 {
    for version in versions {
      own = board.survey(
        group.members.filter(index => board.pieces[index].scrap.version == version),
        area,
      )
      text.add("\nVersion {version} alone\n")
      text.add(grid_text(area, own, readings => cell.in_version(readings, version)))
    }
  }

  text.add("\nScraps\n")
  for index in group.members {
    scrap = board.pieces[index].scrap
    place = area.place_of(board.pieces[index].area().corner())
    source = if scrap.source.is_empty() { "" } else { ": {scrap.source}" }
    text.add("  {scrap.name} ({scrap.version}) at {place.x},{place.y}{source}\n")
  }

  text
}

// Draws a map with its rows numbered, under a ruler whose numbers end at every tenth column.
fn grid_text(
  area: Rect,
  cells: Map<Point, List<Reading>>,
  outcome: fn([Reading]) -> Outcome,
) -> Text {
  var rows = List.filled(area.height(), List<Char>())
  for point, readings in cells {
    edit row = rows[point.y - area.top]
    row.grow_to(point.x - area.left + 1, ' ')
    row[point.x - area.left] = outcome(readings).char()
  }

  gutter = "{area.height()}".size + 2
  var text = ""
  if area.width() >= 10 {
    text.add(" ".repeat(gutter + 1))
    for column in 10..=area.width() by 10 { text.add("{column}".pad_start(10)) }
    text.add("\n")
  }

  for index, row in rows {
    text.add("{"{index + 1}".pad_start(gutter)}|")
    for char in row { text.push_char(char) }
    text.add("\n")
  }

  text
}

fn disagreements_text(board: Board, disagreements: [Disagreement]) -> Text {
  if disagreements.is_empty() { return "" }

  var text = "\nDisagreements\n"
  for Disagreement { point, place, readings, .. } in disagreements {
    kind = if cell.has_conflict(readings) { "conflict" } else { "the versions differ" }
    text.add("  {place.x},{place.y}: {kind}\n")
    for testimony in provenance.testimonies(board, point, readings) {
      sources = testimony.sources.map(source => {
        "{source.tile else scrap.unknown_mark} in {source.scrap} at {source.column},{source.row}"
      })

      verdict = provenance.verdict_words(testimony.verdict)
      text.add("    {testimony.version}, {verdict}: {sources.join("; ")}\n")
    }
  }

  text
}

// A line of sources.jsonl. `shows` is the cell's character on the combined map.
data TracedCell { region: Int, column: Int, row: Int, shows: Char, versions: List<TracedVersion> }
data TracedVersion { version: Text, verdict: Text, tile: Tile?, sources: List<Source> }

TracedCell is Json { writes_null = true }
TracedVersion is Json { writes_null = true }

pub fn starts_as_sources(heading: [Text]) -> Bool {
  line = heading.first() else return false
  first = json.try_decode<TracedCell>(line) else return false

  // Decoding alone would pass over a field that someone added.
  first.region == 1 and json.encode(first) == line
}

// Returns the text of sources.jsonl, which has a line for each cell that a scrap covers.
pub fn sources_text(board: Board) -> Text {
  var text = ""
  for (number, group) in board.numbered_groups() {
    area = board.area_of(group)
    cells = board.survey(group.members, area)
    for point in cells.keys().sorted_by(key => (key.y, key.x)) {
      place = area.place_of(point)
      text.add(json.encode(TracedCell {
        region: number,
        column: place.x,
        row: place.y,
        shows: cell.combined(cells[point]).char(),
        versions: provenance.testimonies(board, point, cells[point]).map(each => traced(each)),
      }))

      text.add("\n")
    }
  }

  text
}

fn traced(testimony: Testimony) -> TracedVersion {
  TracedVersion {
    version: testimony.version,
    verdict: provenance.verdict_words(testimony.verdict),
    tile: testimony.verdict.tile(),
    sources: testimony.sources,
  }
}
