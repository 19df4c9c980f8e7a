// The state of the interface, and what the archivist can do to it. There are no ports here.
import ./archive { Archive }
import ./board {
  Board, BreaksChain, Group, OffCanvas, Piece, RuledOut, is_whole_group, keeps_locks, keeps_offsets,
}
import ./fit { Fit }
import ./geometry { Point }
import ./history { History, Snapshot }
import ./legend { Legend }
import ./overlap { Contact }
import ./provenance { Disagreement }
import ./rarity { Rarity }
import ./scrap { Tile, unknown_mark }
import ./search
import ./transcript

// How far the point of interest may stray from the middle of the screen before the canvas scrolls.
const slack = Point { x: 4, y: 4 }

pub const off_canvas_message = "That would go past the edge of the canvas."
pub const not_a_tile_message = "That isn't a tile."

pub type Mode =
  | arranging
  | suggesting(Suggestions)
  | inspecting(cursor: Point)
  | correcting(cursor: Point)
  | reviewing(Review)
  | listing_rulings(chosen: Size)
  | assembling(Assembly)

// `preview` is the board as it would be with the chosen fit.
pub data Suggestions { fits: List<Fit>, chosen: Size, preview: Board }

// A run of `a`. `outcome` is what it will end by saying, once it has nothing left to lock.
// `beats` measures the pause since its last search.
pub data Assembly { locks: Size = 0, outcome: Text? = none, beats: Size = 0 }

pub data Review { disagreements: Frozen<List<Disagreement>>, chosen: Size }

pub fn Review.disagreement(self) -> Disagreement { @disagreements.value[@chosen] }

pub type App {
  pub readonly board: Board,
  pub readonly legend: Legend,
  pub readonly rarity: Rarity,
  pub history: History = History.new(),
  // Whether the last key slid a group. A run of slides is undone in one step.
  pub is_sliding: Bool = false,
  // A piece of the board, unless the board is empty.
  pub selected: Size = 0,
  pub mode: Mode = :arranging,
  // The cell in the middle of the screen.
  pub camera: Point = Point { x: 0, y: 0 },
  pub is_zoomed_out: Bool = false,
  pub shows_help: Bool = false,
  // The only version that the canvas shows, or none for all of them.
  pub version: Text? = none,
  // What the last key did.
  pub message: Text = "",
  // Why the work isn't saved. Unlike a message, it stays until that's mended.
  pub warning: Text = "",
}
  // The weights are never stale.
  claim @rarity.is_count_of(@board.pieces)

pub fn App.new(take board: Board, take legend: Legend) -> App {
  rarity = Rarity.new(board)
  var app = App { board, legend, rarity }
  app.follow(none)
  if app.board.unjoined_pair() is some((first, second)) {
    (a, b) = (app.board.pieces[first].scrap, app.board.pieces[second].scrap)
    app.say("No agreeing cells join {a.name} and {b.name}.")
  }

  app
}

pub fn App.archive(self) -> Archive { Archive { board: @board, legend: @legend } }

pub fn App.piece(self) -> Piece { @board.pieces[@selected] }

pub fn App.group(self) -> Group { @board.group_of(@selected) }

pub fn App.shown_board(self) -> read Board {
  if @mode is :suggesting(suggestions) { suggestions.preview } else { @board }
}

pub fn App.cursor(self) -> Point? {
  if @mode is :inspecting(_) | :correcting(_) | :reviewing(_) { @focus() } else { none }
}

pub fn App.contact(self) -> Contact? { overlap.best_contact(@board, @group(), @rarity) }

// Keeps the point of interest in view. While it's moved step by step, the canvas scrolls as little
// as it can. After a jump, it's put in the middle.
pub fn App.follow(edit self, previous: Point?) {
  focus = @focus() else return
  if focus == previous { return }
  if not @is_sliding and @mode is not :inspecting(_) { @camera = focus }

  @camera = Point {
    x: @camera.x.clamp(focus.x - slack.x, focus.x + slack.x),
    y: @camera.y.clamp(focus.y - slack.y, focus.y + slack.y),
  }
}

// Returns the point of interest, or none if the board is empty.
pub fn App.focus(self) -> Point? {
  if @board.pieces.is_empty() { return none }

  match @mode {
    :arranging | :listing_rulings(_) | :assembling(_) => @piece().area().center()
    :inspecting(cursor) | :correcting(cursor) => cursor
    :reviewing(review) => review.disagreement().point
    :suggesting(suggestions) => {
      // The seam is what has to be judged, and it may be far from the selected scrap.
      board = suggestions.preview
      target = board.pieces[suggestions.fits[suggestions.chosen].contact.piece].area()
      nearest = @group().best_member(index => board.pieces[index].area().shared_cells(target))
      seam = board.pieces[nearest].area().intersection(target)
      (seam else panic("a fit overlaps its contact")).center()
    }
  }
}

pub fn App.select_next(edit self, step: Int) {
  @selected = (@selected + step).floor_mod(@board.pieces.size)
}

pub fn App.slide(edit self, shift: Point) {
  // The selected group moves by just that much, and nothing else does.
  claim if succeeds {
    every i, before in old @board.pieces {
      if before.group == (old @board.pieces)[old @selected].group {
        @board.pieces[i].x == before.x + shift.x and @board.pieces[i].y == before.y + shift.y
      } else {
        @board.pieces[i] == before
      }
    }
  }

  @board.move_group(@group(), shift)
  @is_sliding = true
}

// Goes to the first scrap of the next group.
pub fn App.select_next_group(edit self) {
  groups = @board.groups()
  current = groups.find_where(group => group.members.has(@selected)) else panic("it's in a group")
  @selected = groups[(current + 1) % groups.size].earliest()
}

// Locks the selected group to the one that it matches best.
pub fn App.lock(edit self) {
  contact = @contact() else return @say("Slide it onto another scrap first.")
  if contact.tally.agreements == 0 { return @say("No known cell agrees, so it can't be locked.") }
  @lock_to(contact) catch RuledOut { ruling } {
    @say("{@board.describe(ruling)} is ruled out, so it can't be locked.")
  }
}

fn App.lock_to(edit self, contact: Contact) {
  @board.lock(@board.group_of(contact.piece), @group())
  @say("Locked to {@board.pieces[contact.piece].scrap.name}.")
  disagreements = contact.tally.conflicts + contact.tally.differences
  if disagreements > 0 {
    @message.add(" They disagree on {disagreements.with_noun("cell", "cells")}.")
  }
}

pub fn App.suggest(edit self) {
  claim @board == old @board

  fits = search.suggest(@board, @group(), @rarity)
  if fits.is_empty() { return @say("Nothing fits it yet.") }

  previous_focus = @focus()
  @preview(fits, 0) catch OffCanvas {} { return @say(off_canvas_message) }
  @follow(previous_focus)
}

pub fn App.preview(edit self, take fits: List<Fit>, chosen: Size) {
  preview = fits[chosen].apply(@board, @group())
  @mode = :suggesting(Suggestions { fits, chosen, preview })
}

pub fn App.accept(edit self, suggestions: Suggestions, locks: Bool) {
  @take_fit(suggestions.fits[suggestions.chosen], locks)
  @mode = :arranging
}

fn App.take_fit(edit self, chosen: Fit, locks: Bool) {
  @board = chosen.apply(@board, @group())
  if locks {
    @lock_to(chosen.contact) catch RuledOut { .. } { panic("a fit isn't ruled out") }
  }
}

pub fn App.start_assembly(edit self) { @show_assembly(Assembly {}) }

// Makes one search of a run, and locks the first fit if it's sure. A run ends one step after its
// last search, so that the keys which were typed during that search still do nothing.
pub fn App.assemble(edit self, run: Assembly) {
  // No group is bent or split, and no ruling is lost.
  claim keeps_offsets(old @board.pieces, @board.pieces)
  claim keeps_locks(old @board.pieces, @board.pieces)
  claim @board.rulings == old @board.rulings

  // The board changes only by a fit that a search of this very board has put first, and called
  // sure.
  claim @board == old @board or App.take_fit called
  claim App.take_fit.calls.size <= 1 and Board.lock.calls.size <= 1
  claim before App.take_fit(app, chosen, _) {
    identical(app.board, old @board)
      and app.selected == old @selected
      and chosen.grade is :sure
      and any search.suggest(board, group, rarity) returned fits {
        identical(board, app.board)
          and app.board.pieces.get(app.selected)?.group == group.id
          and is_whole_group(board.pieces, group)
          and identical(rarity, app.rarity)
          and fits.first() == chosen
      }
  }

  if run.outcome is not none { return @stop_assembly(run) }

  fits = search.suggest(@board, @group(), @rarity)
  if fits.is_empty() or fits[0].grade is not :sure {
    outcome = if run.locks == 0 { "No fit is sure." } else { run.summary() }
    return @show_assembly(Assembly { locks: run.locks, outcome })
  }

  before = @snapshot()
  previous_focus = @focus()
  @take_fit(fits[0], locks: true) catch OffCanvas {} {
    outcome = "{run.summary()} {off_canvas_message}"
    return @show_assembly(Assembly { locks: run.locks, outcome })
  }

  // The whole run is undone in one step.
  if run.locks == 0 { @history.record(before) }
  @show_assembly(Assembly { locks: run.locks + 1 })
  @follow(previous_focus)
}

fn App.show_assembly(edit self, take run: Assembly) {
  @say("Assembling: {run.locks.with_noun("lock", "locks")} so far")
  @mode = :assembling(run)
}

pub fn App.stop_assembly(edit self, run: Assembly) {
  @say(run.outcome else run.summary())
  @mode = :arranging
}

fn Assembly.summary(self) -> Text { "Locked {@locks.with_noun("fit", "fits")}." }

// Closes the list too, since the fits have to be found and graded afresh.
pub fn App.rule_out(edit self, suggestions: Suggestions) {
  ruling = suggestions.fits[suggestions.chosen].ruling(@board, @group())
  @board.rule_out(ruling) catch _ { panic("a fit is between two groups") }
  @mode = :arranging
  @say("Ruled out {@board.describe(ruling)}.")
}

pub fn App.list_rulings(edit self) {
  if @board.rulings.is_empty() { return @say("There are no rulings.") }
  @mode = :listing_rulings(0)
}

pub fn App.take_back(edit self, chosen: Size) {
  @say("Took back the ruling against {@board.describe(@board.rulings[chosen])}.")
  @board.take_back(chosen)
  left = @board.rulings.size
  @mode = if left == 0 { :arranging } else { :listing_rulings(min(chosen, left - 1)) }
}

// Leaves the largest group where it is, and lays out the others below it.
pub fn App.tidy(edit self) {
  @board.set_aside(@board.groups()[1..])
  @say("No groups overlap now.")
}

pub fn App.unlock(edit self) {
  if @group().is_loose() { return @say("It isn't locked to anything.") }

  groups_before = @board.groups().size
  @board.unlock(@selected)
  @say("Unlocked {@piece().scrap.name}.")
  @report_split(@board.groups().size - groups_before)
}

pub fn App.remove(edit self) {
  @say("Removed {@piece().scrap.name}.")
  other_groups = @board.groups().size - 1
  @board.remove(@selected)
  @rarity = Rarity.new(@board)
  @report_split(@board.groups().size - other_groups)
  if @selected > 0 { @selected -= 1 }
}

fn App.report_split(edit self, parts: Int) {
  if parts > 1 { @message.add(" The rest came apart into {parts} groups.") }
}

pub fn App.show_next_version(edit self) {
  versions = @board.versions(@board.everything())
  @version =
    versions.first_where(version => if @version is some(shown) { version > shown } else { true })
}

pub fn App.inspect(edit self) { @mode = :inspecting(@focus() else panic("there's a scrap")) }

// Selects a scrap under the cursor, and another one each time that it's called.
pub fn App.select_at(edit self, cursor: Point) {
  pieces = @board.readings_at(cursor).map(reading => reading.piece)
  first = pieces.first() else return @say("No scrap covers this cell.")
  @selected = pieces.first_where(piece => piece > @selected) else first
  @say("Selected {@piece().scrap.name}.")
}

pub fn App.ask_for_tile(edit self, cursor: Point) {
  if not @board.readings_at(cursor).any(reading => reading.piece == @selected) {
    return @say("{@piece().scrap.name} doesn't cover this cell.")
  }

  @say("Type the tile for {@describe_cell(cursor)}.")
  @mode = :correcting(cursor)
}

// The selected scrap has to cover the cursor.
pub fn App.correct(edit self, cursor: Point, typed: Char) {
  previous = @piece().tile_at(cursor) else unknown_mark
  if typed == previous { return @say("Nothing changed.") }
  if not transcript.allows_cell(typed) { return @say(not_a_tile_message) }

  tile: Tile? = if typed == unknown_mark { none } else { typed }
  @board.correct(@selected, cursor, tile) catch BreaksChain {} {
    return @say("That cell holds the group together. Unlock {@piece().scrap.name} first.")
  }

  @rarity = Rarity.new(@board)
  @say("Corrected {@describe_cell(cursor)} from {previous} to {typed}.")
}

// Returns a cell of the selected scrap in words, as in "Pier at 3,2".
fn App.describe_cell(self, point: Point) -> Text {
  place = @piece().area().place_of(point)
  "{@piece().scrap.name} at {place.x},{place.y}"
}

pub fn App.review(edit self) {
  disagreements = provenance.disagreements(@board)
  if disagreements.is_empty() { return @say("No locked scraps disagree.") }
  @show_disagreement(Review { disagreements: Frozen.of(disagreements), chosen: 0 })
}

// The selected scrap is the one that `c` corrects, so it changes only if it has no say here.
pub fn App.show_disagreement(edit self, take review: Review) {
  witnesses = review.disagreement().readings.filter(reading => reading.tile is not none)
  if not witnesses.any(reading => reading.piece == @selected) { @selected = witnesses[0].piece }
  @mode = :reviewing(review)
}

pub fn App.snapshot(self) -> Snapshot { Snapshot { board: @board, selected: @selected } }

pub fn App.undo(edit self) {
  @restore(@history.undo(@snapshot()) else return @say("There's nothing to undo."))
  @say("Undone.")
}

pub fn App.redo(edit self) {
  @restore(@history.redo(@snapshot()) else return @say("There's nothing to redo."))
  @say("Redone.")
}

pub fn App.restore(edit self, take snapshot: Snapshot) {
  @selected = snapshot.selected
  @board = snapshot.board
  @rarity = Rarity.new(@board)
  @mode = :arranging
}

pub fn App.say(edit self, message: Str) { @message = message }
