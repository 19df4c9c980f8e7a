// The panels beside the canvas.
import extra/term_ui as ui
import extra/tui { Run, Style }
import ./app { App, Review, Suggestions }
import ./board { Board, Group }
import ./canvas
import ./cell { Reading }
import ./fit { Fit }
import ./geometry { Point }
import ./overlap { Tally }
import ./provenance { Disagreement, Testimony }
import ./scrap

const muted = Style { dim: true }

pub fn show(app: App) {
  match app.mode {
    :arranging | :assembling(_) => {
      scrap_list(app)
      selection(app)
    }
    :suggesting(suggestions) => fit_list(app, suggestions)
    :inspecting(cursor) | :correcting(cursor) =>
      show_sources(app, cursor, app.board.readings_at(cursor))
    :reviewing(review) => {
      disagreement_list(review)
      disagreement = review.disagreement()
      show_sources(app, disagreement.point, disagreement.readings)
    }
    :listing_rulings(chosen) => ruling_list(app.board, chosen)
  }
}

fn scrap_list(app: App) {
  pieces = app.board.pieces
  groups = app.board.numbered_groups()
  title = "{pieces.size.with_noun("scrap", "scraps")} in {groups.size.with_noun("group", "groups")}"
  ui.panel(title, height: :fill, () => {
    _ = ui.list("scraps", pieces.size, app.selected, index => ui.row(gap: 1, () => {
      ui.label(group_label(groups, index), align: :right, width: :fixed(3))
      ui.label(pieces[index].scrap.name, width: :fill)
      ui.label(pieces[index].scrap.version, width: :at_most(8))
    }))
  })
}

// Returns the number of a piece's group, or a dot if it's loose.
fn group_label(groups: [(Size, Group)], piece: Size) -> Text {
  (number, group) = groups.first_where(((_, each)) => each.members.has(piece))
    else panic("each piece is in a group")

  if group.is_loose() { "·" } else { "#{number}" }
}

fn selection(app: App) {
  scrap = app.piece().scrap
  ui.panel("Selected", height: :fixed(10), () => {
    ui.label(scrap.name, style: Style { bold: true })
    ui.label("Version {scrap.version}, {scrap.width} by {scrap.rows.size}")
    ui.label(scrap.source, style: muted)
    ui.separator()
    if app.contact() is some(contact) {
      ui.label("On {app.board.pieces[contact.piece].scrap.name}")
      show_tally(app, contact.tally)
    } else {
      ui.text("It overlaps no other group.", style: muted)
    }
  })
}

fn fit_list(app: App, suggestions: Suggestions) {
  fits = suggestions.fits
  ui.panel("Fits for {app.piece().scrap.name}", height: :fill, () => {
    _ = ui.list("fits", fits.size, suggestions.chosen, index => ui.row(gap: 1, () => {
      Fit { contact, grade, .. } = fits[index]
      Tally { score, conflicts, differences, .. } = contact.tally
      ui.label("{score}", align: :right, width: :fixed(6))
      ui.label(app.board.pieces[contact.piece].scrap.name, width: :fill)
      if grade is not :ungraded { ui.label(grade.label) }
      if conflicts > 0 { ui.label("{conflicts}{scrap.conflict_mark}") }
      if differences > 0 { ui.label("{differences}{scrap.difference_mark}") }
    }))
  })

  contact = fits[suggestions.chosen].contact
  target = suggestions.preview.pieces[contact.piece]
  offset = suggestions.preview.offset(app.selected, contact.piece)
  ui.panel("This fit", height: :fixed(7), () => {
    ui.label("On {target.scrap.name}")
    ui.label("Offset {offset.x}, {offset.y}")
    show_tally(app, contact.tally)
  })
}

fn ruling_list(board: Board, chosen: Size) {
  ui.panel("Ruling {chosen + 1} of {board.rulings.size}", height: :fill, () => {
    _ = ui.list("rulings", board.rulings.size, chosen, index => ui.row(gap: 1, () => {
      ui.label("{index + 1}.")

      // Two names are often wider than the panel, so this wraps.
      ui.text(board.describe(board.rulings[index]), width: :fill)
    }))
  })
}

fn disagreement_list(review: Review) {
  count = review.disagreements.value.size
  ui.panel("Disagreement {review.chosen + 1} of {count}", height: :percent(45), () => {
    // Page Up and Page Down go to whatever has the focus, which has to be the sources.
    _ = ui.list("disagreements", count, review.chosen, takes_focus: false, index => {
      ui.label(disagreement_label(review.disagreements.value[index]))
    })
  })
}

fn disagreement_label(disagreement: Disagreement) -> Text {
  Disagreement { group_number, place, readings, .. } = disagreement
  mark = if cell.has_conflict(readings) { scrap.conflict_mark } else { scrap.difference_mark }
  position = "#{group_number} {place.x},{place.y}"
  "{mark} {position.pad_end(9)} {disagreement.summary()}"
}

fn show_sources(app: App, point: Point, readings: [Reading]) {
  groups = Set.of(readings.map(reading => app.board.pieces[reading.piece].group))

  // Each cell's list has a name of its own, so that it starts at the top.
  ui.panel("Sources", height: :fill, () => ui.scroll("sources {point.x},{point.y}", () => {
    if readings.is_empty() { ui.text("A gap: no scrap covers this cell.", style: muted) }
    if groups.size > 1 { ui.text("These aren't all locked.", style: muted) }
    for testimony in provenance.testimonies(app.board, point, readings) {
      show_testimony(app, testimony)
    }
  }))
}

fn show_testimony(app: App, testimony: Testimony) {
  verdict = provenance.verdict_words(testimony.verdict)
  tile = if testimony.verdict.tile() is some(tile) { "{app.legend.describe(tile)}, " } else { "" }
  ui.text("{testimony.version}: {tile}{verdict}", style: Style { bold: true })
  for source in testimony.sources {
    marker = if source.scrap == app.piece().scrap.name { ">" } else { " " }
    ui.row(gap: 1, () => {
      ui.label("{marker}{source.tile else scrap.unknown_mark}")
      ui.label(source.scrap, width: :fill)
      ui.label("{source.column},{source.row}", style: muted)
    })
  }
}

fn show_tally(app: App, tally: Tally) {
  ui.styled_text([
    Run { text: "{tally.agreements} agree  " },
    count_run(tally.conflicts, scrap.conflict_mark, canvas.conflict_style),
    Run { text: "  " },
    count_run(tally.differences, scrap.difference_mark, canvas.difference_style),
    Run { text: "  score {tally.score}" },
  ])

  if tally.best_tile is some(tile) {
    ui.label("Rarest: {app.legend.describe(tile)}", style: muted)
  }
}

fn count_run(count: Int, mark: Char, style: Style) -> Run {
  Run { text: "{count}{mark}", style: if count > 0 { style } else { muted } }
}
