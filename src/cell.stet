// What the sources say about one cell of the world, and what a map may show there.
import ./scrap { Tile }

// What one scrap shows in the cell. The tile is none if something hid it.
pub data Reading { piece: Size, version: Text, tile: Tile? }

// What the scraps of one version say.
pub type Verdict = unseen | agreed(Tile) | majority(Tile) | tied

// What a map shows. `differing` means that versions show different tiles.
pub type Outcome = unknown | tile(Tile) | tied | differing

pub fn Verdict.tile(self) -> Tile? {
  match self {
    :agreed(tile) | :majority(tile) => tile
    :unseen | :tied => none
  }
}

pub fn Outcome.char(self) -> Char {
  match self {
    :unknown => scrap.unknown_mark
    :tile(tile) => tile
    :tied => scrap.conflict_mark
    :differing => scrap.difference_mark
  }
}

// How many scraps of a version show this tile.
spec fn support(readings: [Reading], version: Str, tile: Tile) -> Int {
  readings.count(reading => reading.version == version and reading.tile == some(tile))
}

// More scraps of the version show this tile than any other.
spec fn wins(readings: [Reading], version: Str, tile: Tile) -> Bool {
  support(readings, version, tile) > 0 and every other: Tile {
    other == tile or support(readings, version, other) < support(readings, version, tile)
  }
}

spec fn has_winner(readings: [Reading], version: Str) -> Bool {
  any tile: Tile { wins(readings, version, tile) }
}

spec fn wins_everywhere(readings: [Reading], tile: Tile) -> Bool {
  every reading in readings {
    reading.tile is none or wins(readings, reading.version, tile)
  }
}

// Returns the tiles that the scraps of a version show, one for each scrap.
pub fn votes(readings: [Reading], version: Str) -> List<Tile> {
  claim every tile: Tile {
    result.count(vote => vote == tile) == support(readings, version, tile)
  }

  readings.filter_map(reading => if reading.version == version { reading.tile } else { none })
}

fn count_votes(tiles: [Tile]) -> Verdict {
  first = tiles.first() else return :unseen
  if tiles.all(tile => tile == first) { return :agreed(first) }

  leader = tiles.max_by(tile => tiles.count(other => other == tile)) else panic("there's a vote")
  lead = tiles.count(other => other == leader)
  is_tied = tiles.any(tile => tile != leader and tiles.count(other => other == tile) == lead)
  if is_tied { :tied } else { :majority(leader) }
}

pub fn verdict(readings: [Reading], version: Str) -> Verdict {
  // Only the known cells of this version have a say.
  claim every tile: Tile {
    (result.tile() == some(tile)) == wins(readings, version, tile)
  }

  claim (result is :unseen) == readings.all(each => each.version != version or each.tile is none)

  // An outvoted scrap is never passed off as agreeing.
  claim if result.tile() is some(tile) {
    (result is :agreed(_)) == every reading in readings {
      reading.version != version or reading.tile is none or reading.tile == some(tile)
    }
  }

  count_votes(votes(readings, version))
}

// Returns what the map of one version shows.
pub fn in_version(readings: [Reading], version: Str) -> Outcome {
  claim every tile: Tile { (result == :tile(tile)) == wins(readings, version, tile) }
  claim (result is :unknown) == readings.all(each => each.version != version or each.tile is none)
  claim result is not :differing

  match verdict(readings, version) {
    :unseen => :unknown
    :agreed(tile) | :majority(tile) => :tile(tile)
    :tied => :tied
  }
}

// Returns what the combined map shows, which is a tile only if every version that saw the cell
// settles on it. So one version can't even break another's tie.
pub fn combined(readings: [Reading]) -> Outcome {
  claim (result is :unknown) == readings.all(reading => reading.tile is none)

  // A gap is never filled by guessing.
  claim if result is :tile(tile) { readings.any(reading => reading.tile == some(tile)) }

  // No version is outvoted, however few its scraps are.
  claim if result is :tile(tile) { wins_everywhere(readings, tile) }

  // A tile that wins in every version that saw the cell is shown.
  claim every tile: Tile {
    if wins_everywhere(readings, tile) { result is :unknown or result == :tile(tile) }
  }

  // A tie in any version is a tie. What's left is that the versions have different winners.
  claim (result is :tied) == any reading in readings {
    reading.tile is not none and not has_winner(readings, reading.version)
  }

  // A tile that all the sources agree on is shown.
  claim if not has_disagreement(readings) {
    every reading in readings {
      if reading.tile is some(tile) { result == :tile(tile) }
    }
  }

  var shown = Outcome.unknown
  seen_in = known_versions(readings)
  for at, version in seen_in {
    invariant if shown is :tile(tile) {
      every done in seen_in[..at] { wins(readings, done, tile) }
    }

    invariant every done in seen_in[..at] { has_winner(readings, done) }
    invariant (shown is :unknown) == (at == 0)

    own = in_version(readings, version)
    if own is :tied { return :tied }
    shown = if shown is :unknown or shown == own { own } else { :differing }
  }

  shown
}

// Returns each version that saw the cell, once.
pub fn known_versions(readings: [Reading]) -> List<Text> {
  claim every reading in readings { reading.tile is none or result.has(reading.version) }
  claim every version in result {
    any reading in readings { reading.tile is not none and reading.version == version }
  }

  var found = List<Text>()
  for reading in readings {
    if reading.tile is not none and not found.has(reading.version) { found.push(reading.version) }
  }

  found
}

// Returns whether two scraps of one version show different tiles.
pub fn has_conflict(readings: [Reading]) -> Bool {
  // Unknown cells never make a conflict, and never hide one.
  claim result == any a in readings {
    any b in readings {
      a.version == b.version
        and a.tile is some(first)
        and b.tile is some(second)
        and first != second
    }
  }

  readings.any(a => readings.any(b => a.version == b.version and differ(a, b)))
}

// Returns whether any two scraps show different tiles, whatever their versions.
pub fn has_disagreement(readings: [Reading]) -> Bool {
  claim result == any a in readings {
    any b in readings {
      a.tile is some(first) and b.tile is some(second) and first != second
    }
  }

  readings.any(a => readings.any(b => differ(a, b)))
}

fn differ(a: Reading, b: Reading) -> Bool {
  a.tile is not none and b.tile is not none and a.tile != b.tile
}

// Returns the versions that cover the cell, in order.
pub fn versions(readings: [Reading]) -> List<Text> {
  claim every version: Text {
    result.count(each => each == version)
      == if readings.any(reading => reading.version == version) { 1 } else { 0 }
  }

  Set.of(readings.map(reading => reading.version)).keys().sorted()
}
