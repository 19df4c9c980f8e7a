// A slow, plain version of the rules in SPEC.md and NOTES.md, for tests to compare the program
// with. It reads the pieces' fields, and must call none of the program's functions.
import ./board { Piece, Ruling }

// A known cell of a scrap, at its place on the canvas.
pub data Sighting { x: Int, y: Int, version: Text, tile: Char, piece: Size, group: Int }

pub fn sightings(pieces: [Piece]) -> List<Sighting> {
  var found = List<Sighting>()
  for index, piece in pieces {
    for row, cells in piece.scrap.rows {
      for column, cell in cells {
        found.push(Sighting {
          x: piece.x + column,
          y: piece.y + row,
          version: piece.scrap.version,
          tile: cell else continue,
          piece: index,
          group: piece.group,
        })
      }
    }
  }

  found
}

// Returns what a map shows in a cell, given all that was seen there.
pub fn shown(here: [Sighting]) -> Char {
  var winners = Set<Char>()
  for _, own in here.group_by(seen => copy seen.version) {
    votes =
      own.group_by(seen => seen.tile).map((tile, same) => (same.size, tile)).sorted().reversed()
    if votes.size > 1 and votes[0].0 == votes[1].0 { return '!' }
    winners.add(votes[0].1)
  }

  match winners.keys() {
    [] => '?'
    [tile] => tile
    else => '≠'
  }
}

pub type Discord = calm | conflict | difference

pub fn discord(here: [Sighting]) -> Discord {
  tiles = Set.of(here.map(seen => seen.tile))
  versions = Set.of(here.map(seen => seen.version))
  pairs = Set.of(here.map(seen => (seen.version, seen.tile)))
  if pairs.size > versions.size { :conflict } else if tiles.size > 1 { :difference } else { :calm }
}

pub fn covers(piece: Piece, x: Int, y: Int) -> Bool {
  piece.scrap.rows.get(y - piece.y) is some(row) and 0 <= x - piece.x < row.size
}

pub fn weight(all: [Sighting], tile: Char) -> Int {
  count = all.count(seen => seen.tile == tile)
  var root = 10
  while (root + 1) * (root + 1) * count <= 100 * all.size { root += 1 }
  root - 9
}

pub data Counts { agreements: Int = 0, conflicts: Int = 0, differences: Int = 0, score: Int = 0 }

// Compares two groups as they would lie if ours moved right by x and down by y.
pub fn overlap_counts(all: [Sighting], ours: Int, theirs: Int, x: Int, y: Int) -> Counts {
  var meetings = Map<(Int, Int), List<(Sighting, Sighting)>>()
  for a in all {
    if a.group != ours { continue }
    for b in all {
      if b.group == theirs and a.x + x == b.x and a.y + y == b.y {
        meetings.get_or_insert((b.x, b.y), []).push((a, b))
      }
    }
  }

  var counts = Counts {}
  for _, pairs in meetings {
    within_versions =
      pairs.filter(((a, b)) => a.version == b.version).group_by(((a, _)) => copy a.version)

    matches = pairs.filter(((a, b)) => a.tile == b.tile)
    if within_versions.any((_, same) => same.all(((a, b)) => a.tile != b.tile)) {
      counts.conflicts += 1
      counts.score -= 40
    } else if matches.map(((a, _)) => weight(all, a.tile)).max() is some(best) {
      counts.agreements += 1
      counts.score += best
    } else {
      counts.differences += 1
      counts.score -= 20
    }
  }

  counts
}

// A fit of one group with another, which is named by its earliest piece.
pub data Offer { other: Size, x: Int, y: Int, counts: Counts, grade: Text = "" }

fn is_clean(counts: Counts) -> Bool {
  counts.agreements >= 30 * (counts.conflicts + counts.differences)
}

// Returns whether the two groups would break a ruling if ours moved right by x and down by y.
pub fn breaks(pieces: [Piece], ruling: Ruling, ours: Int, theirs: Int, x: Int, y: Int) -> Bool {
  [a, b] = [pieces[ruling.first], pieces[ruling.second]].map(piece => {
    if piece.group == ours { (piece.x + x, piece.y + y) } else { (Int(piece.x), Int(piece.y)) }
  }) else panic("there are two")

  Set.of([pieces[ruling.first].group, pieces[ruling.second].group]) == Set.of([ours, theirs])
    and (a.0 - b.0, a.1 - b.1) == (ruling.offset.x, ruling.offset.y)
}

// Returns the two pieces that a ruling names, if our group would move right by x and down by y.
pub fn ruled_pair(pieces: [Piece], ours: Int, theirs: Int, x: Int, y: Int) -> (Size, Size)? {
  var best: (Size, Size)? = none, most = 0
  for first, a in pieces {
    for second, b in pieces {
      if a.group != ours or b.group != theirs { continue }

      var shared = 0
      for row, cells in a.scrap.rows {
        for column in 0..cells.size {
          if covers(b, a.x + column + x, a.y + row + y) { shared += 1 }
        }
      }

      if shared > most { (best, most) = ((first, second), shared) }
    }
  }

  best
}

// Returns every fit of a group, in the order that they're listed in.
pub fn offers(pieces: [Piece], rulings: [Ruling], group: Int) -> List<Offer> {
  seen = sightings(pieces)
  firsts = grouping(pieces)

  // Nothing scores above 0 unless some tile agrees.
  var places = Set<(Size, Int, Int)>()
  for a in seen.filter(each => each.group == group) {
    for b in seen {
      if b.group != group and a.tile == b.tile {
        places.add((firsts[b.piece], b.x - a.x, b.y - a.y))
      }
    }
  }

  fits = places
    .map(((other, x, y)) => {
      Offer { other, x, y, counts: overlap_counts(seen, group, pieces[other].group, x, y) }
    })
    .filter(fit => fit.counts.score > 0)
    .filter(fit => {
      not rulings.any(
        ruling => breaks(pieces, ruling, group, pieces[fit.other].group, fit.x, fit.y)
      )
    })

  fits.map(fit => Offer { ..fit, grade: grade_among(fits, fit) }).sorted_by(fit => {
    (fit.grade != "sure", fit.grade != "likely", -fit.counts.score, fit.other, fit.y, fit.x)
  })
}

fn grade_among(fits: [Offer], fit: Offer) -> Text {
  rivals = fits.filter(each => each != fit and each.other == fit.other and is_clean(each.counts))
  is_likely = is_clean(fit.counts)
    and fit.counts.agreements >= 10
    and rivals.all(rival => fit.counts.score > 2 * rival.counts.score)

  if is_likely and fit.counts.agreements >= 40 { "sure" } else if is_likely { "likely" } else { "" }
}

// Names each piece's group by its first member, since the groups' own numbers mean nothing.
pub fn grouping(pieces: [Piece]) -> List<Size> {
  pieces.map(piece => pieces.find_where(other => other.group == piece.group) else panic("itself"))
}

// Returns the grouping that's left if only known cells that agree hold a group together.
pub fn grouping_by_evidence(pieces: [Piece]) -> List<Size> {
  var firsts: List<Size> = List.filled_by(pieces.size, index => index)
  seen = sightings(pieces)
  for a in seen {
    for b in seen {
      if (a.group, a.x, a.y, a.tile) == (b.group, b.x, b.y, b.tile) {
        merge(edit firsts, a.piece, b.piece)
      }
    }
  }

  firsts
}

// Returns whether a chain of agreeing cells joined two locked scraps before, and none does after.
pub fn breaks_a_chain(before: [Piece], after: [Piece]) -> Bool {
  (was, now) = (grouping_by_evidence(before), grouping_by_evidence(after))
  for a in 0..before.size {
    for b in 0..a {
      if was[a] == was[b] and now[a] != now[b] { return true }
    }
  }

  false
}

// Returns the grouping that's left if any cell that two scraps cover holds them together.
pub fn grouping_by_overlap(pieces: [Piece]) -> List<Size> {
  var firsts: List<Size> = List.filled_by(pieces.size, index => index)
  for i, a in pieces {
    for j, b in pieces {
      for row, cells in a.scrap.rows {
        for column in 0..cells.size {
          if a.group == b.group and covers(b, a.x + column, a.y + row) { merge(edit firsts, i, j) }
        }
      }
    }
  }

  firsts
}

fn merge(edit firsts: List<Size>, a: Size, b: Size) {
  (kept, merged) = (min(firsts[a], firsts[b]), max(firsts[a], firsts[b]))
  firsts = firsts.map(first => if first == merged { kept } else { first })
}
