// Traces a cell back to its sources, and finds the cells where they disagree.
import json { Json }
import ./board { Board }
import ./cell { Reading, Verdict }
import ./geometry { Point }
import ./scrap { Tile }

// A cell of a scrap. Its column and row count from 1, as in an editor.
pub data Source { scrap: Text, column: Int, row: Int, tile: Tile? }

pub Source is Json { writes_null = true }

// What one version has to say about a cell.
pub data Testimony { version: Text, verdict: Verdict, sources: List<Source> }

// Sorts the readings at a point by version.
pub fn testimonies(board: Board, point: Point, readings: [Reading]) -> List<Testimony> {
  cell.versions(readings).map(version => Testimony {
    version,
    verdict: cell.verdict(readings, version),
    sources: readings
      .filter(reading => reading.version == version)
      .map(reading => source_of(board, point, reading)),
  })
}

fn source_of(board: Board, point: Point, reading: Reading) -> Source {
  piece = board.pieces[reading.piece]
  place = piece.area().place_of(point)
  Source { scrap: piece.scrap.name, column: place.x, row: place.y, tile: reading.tile }
}

pub table verdict_words(verdict: Verdict) -> Str {
  :unseen      => "unknown"
  :agreed(_)   => "agreed"
  :majority(_) => "majority"
  :tied        => "tied"
}

// A cell in which the scraps of a group disagree. `place` is its column and row in the group.
pub data Dispute { group_number: Size, point: Point, place: Point, readings: List<Reading> }

// Returns the disputes of every group, in reading order. Loose scraps that only lie on each other
// aren't known to show the same spot, so they have none.
pub fn disputes(board: Board) -> List<Dispute> {
  var found = List<Dispute>()
  for index, members in board.groups() {
    area = board.bounds(members) else panic("a group has a member")
    for point, readings in board.survey(members, area) {
      if cell.has_disagreement(readings) {
        found.push(Dispute {
          group_number: index + 1,
          point,
          place: area.place_of(point),
          readings,
        })
      }
    }
  }

  found.sort_by(dispute => (dispute.group_number, dispute.place.y, dispute.place.x))
  found
}

// Returns what the scraps show, as in "1.0 [T#] 1.1 [T]".
pub fn Dispute.summary(self) -> Text {
  cell.known_versions(@readings)
    .sorted()
    .map(version => {
      tiles = Set.of(cell.votes(@readings, version)).map(tile => "{tile}")
      "{version} [{tiles.join("")}]"
    })
    .join(" ")
}
