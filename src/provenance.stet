// Traces a cell back to its sources, and finds the cells where they disagree.
import json { Json }
import ./board { Board }
import ./cell { Reading, Verdict }
import ./geometry { Point }
import ./scrap { Tile }

// A cell of a scrap. Its column and row count from 1, as in an editor.
pub data Source { scrap: Text, column: Int, row: Int, tile: Tile? }

pub Source is Json { writes_null = true }

// What one version has to say about a cell.
pub data Testimony { version: Text, verdict: Verdict, sources: List<Source> }

// Sorts the readings at a point by version.
pub fn testimonies(board: Board, point: Point, readings: [Reading]) -> List<Testimony> {
  // Each version that covers the cell has its say, and all of its readings are listed there.
  claim every reading in readings {
    result.any(testimony => testimony.version == reading.version)
  }

  claim every testimony in result { is_full_account(board, point, readings, testimony) }

  cell.versions(readings).map(version => testimony_of(board, point, readings, version))
}

fn testimony_of(board: Board, point: Point, readings: [Reading], version: Str) -> Testimony {
  claim result.version == version and is_full_account(board, point, readings, result)
  claim result.verdict == cell.verdict(readings, version)

  Testimony {
    version,
    verdict: cell.verdict(readings, version),
    sources: readings
      .filter(reading => reading.version == version)
      .map(reading => source_of(board, point, reading)),
  }
}

// There's one source for each reading of the version, whether it won, lost or was hidden.
spec fn is_full_account(
  board: Board,
  point: Point,
  readings: [Reading],
  testimony: Testimony,
) -> Bool {
  own = readings.filter(reading => reading.version == testimony.version)
  testimony.sources.size == own.size
    and every at, reading in own { cites(board, point, reading, testimony.sources[at]) }
}

// The source names the reading's scrap, and the column and row that it has at this point.
spec fn cites(board: Board, point: Point, reading: Reading, source: Source) -> Bool {
  piece = board.pieces.get(reading.piece) else return false
  source.scrap == piece.scrap.name
    and source.column == point.x - piece.x + 1
    and source.row == point.y - piece.y + 1
    and source.tile == reading.tile
}

fn source_of(board: Board, point: Point, reading: Reading) -> Source {
  piece = board.pieces[reading.piece]
  place = piece.area().place_of(point)
  Source { scrap: piece.scrap.name, column: place.x, row: place.y, tile: reading.tile }
}

pub table verdict_words(verdict: Verdict) -> Str {
  :unseen      => "unknown"
  :agreed(_)   => "agreed"
  :majority(_) => "majority"
  :tied        => "tied"
}

// A cell in which the scraps of a group disagree. `place` is its column and row in the group.
pub data Disagreement { group_number: Size, point: Point, place: Point, readings: List<Reading> }

// Returns the disagreements of every group, in reading order. Loose scraps that only lie on each
// other aren't known to show the same spot, so they have none.
pub fn disagreements(board: Board) -> List<Disagreement> {
  var found = List<Disagreement>()
  for (group_number, group) in board.numbered_groups() {
    area = board.area_of(group)
    for point, readings in board.survey(group.members, area) {
      if cell.has_disagreement(readings) {
        found.push(Disagreement { group_number, point, place: area.place_of(point), readings })
      }
    }
  }

  found.sort_by(each => (each.group_number, each.place.y, each.place.x))
  found
}

// Returns what the scraps show, as in "1.0 [T#] 1.1 [T]".
pub fn Disagreement.summary(self) -> Text {
  cell.known_versions(@readings)
    .sorted()
    .map(version => {
      tiles = Set.of(cell.votes(@readings, version)).map(tile => "{tile}")
      "{version} [{tiles.join("")}]"
    })
    .join(" ")
}
