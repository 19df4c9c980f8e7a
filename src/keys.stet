// What each key does.
import extra/tui { Key, Mods }
import ./app { App, Assembly, Review, Suggestions, not_a_tile_message, off_canvas_message }
import ./board { OffCanvas, changes_only_cell, keeps_locks, keeps_offsets }
import ./geometry { Point }
import ./transcript

// How many cells a direction moves with Shift.
const stride = 5

// What a key asks for that ends the program or holds it up, so the work has to be saved first.
pub type Request = quit | export | search | assemble(Assembly) | suspend

pub fn press(edit app: App, key: Key, mods: Mods) -> Request? {
  // The answer to `c` changes at most the selected scrap's cell under the cursor. In any other
  // mode, no key but remove, undo and redo loses or changes a scrap, or bends a group.
  claim if old app.mode is :correcting(cursor) {
    changes_only_cell(old app.board.pieces, app.board.pieces, old app.selected, cursor)
      and app.board.rulings == old app.board.rulings
  } else {
    key is :char('X' | 'z' | 'Z') or keeps_offsets(old app.board.pieces, app.board.pieces)
  }

  // No key but those and unlock takes a group apart, which would let a later key bend it.
  claim key is :char('u' | 'X' | 'z' | 'Z') or keeps_locks(old app.board.pieces, app.board.pieces)

  // A ruling stays until it's taken back or undone, or its scrap is removed.
  claim key is :char('X' | 'z' | 'Z')
    or (key is :enter and old app.mode is :listing_rulings(_))
    or (old app.board.rulings).is_prefix_of(app.board.rulings)

  // An answer that a file allows becomes the cell, unless it would break a chain of agreeing cells.
  // Any other changes nothing. None quits.
  claim if old app.mode is :correcting(cursor) and not old app.shows_help {
    result is none
      and if key is :char(typed)
          and transcript.allows_cell(typed)
          and not (old app.board).would_break_chain(old app.selected, cursor, cell_for(typed)) {
            app.piece().tile_at(cursor) == cell_for(typed)
          } else {
            app.board == old app.board
          }
  }

  if replace(edit app.shows_help, false) { return none }
  if copy app.mode is :assembling(run) {
    if key is :escape | :char('q') { app.stop_assembly(run) }
    if key != :char('q') { return none }
  }

  // Any key answers `c`, even one that works in every other mode.
  if app.mode is :correcting(_) {
    press_undoably(edit app, key, mods, was_sliding: false)
    return none
  }

  if key == :char('q') { return :quit }

  app.message.clear()
  previous_focus = app.focus()
  was_sliding = replace(edit app.is_sliding, false)
  rules_out = key is :char('n') and app.mode is :suggesting(_)
  match key {
    :char('o') => app.is_zoomed_out = not app.is_zoomed_out
    :char('e') => return :export
    :char('?') => app.shows_help = true
    :char('z') => app.undo()
    :char('Z') => app.redo()
    :char('r') if app.mode is :arranging => app.list_rulings()
    _ if app.board.pieces.is_empty() => {}
    :char('f') if app.mode is :arranging => return :search
    :char('v') => app.show_next_version()
    else => press_undoably(edit app, key, mods, was_sliding)
  }

  app.follow(previous_focus)
  if rules_out { :search } else { none }
}

spec fn cell_for(typed: Char) -> Char? {
  if typed == '?' { none } else { some(typed) }
}

// Every change to the board passes through here, so that it's whole and can be undone.
fn press_undoably(edit app: App, key: Key, mods: Mods, was_sliding: Bool) {
  claim key is :char('X')
    or (key is :enter and old app.mode is :listing_rulings(_))
    or (old app.board.rulings).is_prefix_of(app.board.rulings)

  before = app.snapshot()
  press_in_mode(edit app, key, mods) catch OffCanvas {} {
    app.restore(before)
    return app.say(off_canvas_message)
  }

  if app.board != before.board and not (was_sliding and app.is_sliding) {
    app.history.record(before)
  }
}

fn press_in_mode(edit app: App, key: Key, mods: Mods) {
  if key is :escape and app.mode is not :correcting(_) {
    app.mode = :arranging
    return
  }

  match copy app.mode {
    :arranging => arrange(edit app, key, mods)
    :suggesting(suggestions) => choose_fit(edit app, suggestions, key, mods)
    :inspecting(cursor) => inspect(edit app, cursor, key, mods)
    :correcting(cursor) => answer(edit app, cursor, key)
    :reviewing(review) => choose_disagreement(edit app, review, key, mods)
    :listing_rulings(chosen) => choose_ruling(edit app, chosen, key, mods)
    :assembling(_) => panic("a run's keys don't get this far")
  }
}

fn arrange(edit app: App, key: Key, mods: Mods) {
  if direction(key, mods) is some(shift) { return app.slide(shift) }

  match key {
    :tab => app.select_next(if mods.has_shift { -1 } else { 1 })
    :char('g') => app.select_next_group()
    :char('t') => app.tidy()
    :char('i') => app.inspect()
    :char('d') => app.review()
    :char('a') => app.start_assembly()
    :enter => app.lock()
    :char('u') => app.unlock()
    :char('X') => app.remove()
    else => {}
  }
}

fn choose_fit(edit app: App, suggestions: Suggestions, key: Key, mods: Mods) {
  if list_step(key, mods) is some(step) {
    chosen = (suggestions.chosen + step).floor_mod(suggestions.fits.size)
    return app.preview(suggestions.fits, chosen)
  }

  match key {
    :enter => app.accept(suggestions, locks: true)
    :char(' ') => app.accept(suggestions, locks: false)
    :char('n') => app.rule_out(suggestions)
    else => {}
  }
}

fn inspect(edit app: App, cursor: Point, key: Key, mods: Mods) {
  if direction(key, mods) is some(shift) { app.mode = :inspecting(cursor.plus(shift)) }
  if key is :enter { app.select_at(cursor) }
  if key is :char('c') { app.ask_for_tile(cursor) }
}

fn answer(edit app: App, cursor: Point, key: Key) {
  app.mode = :inspecting(cursor)
  match key {
    :char(typed) => app.correct(cursor, typed)
    :escape => app.message.clear()
    else => app.say(not_a_tile_message)
  }
}

fn choose_disagreement(edit app: App, review: Review, key: Key, mods: Mods) {
  if list_step(key, mods) is some(step) {
    chosen = (review.chosen + step).floor_mod(review.disagreements.value.size)
    app.show_disagreement(Review { ..review, chosen })
  }

  if key is :enter | :char('i') { app.inspect() }
}

fn choose_ruling(edit app: App, chosen: Size, key: Key, mods: Mods) {
  if list_step(key, mods) is some(step) {
    app.mode = :listing_rulings((chosen + step).floor_mod(app.board.rulings.size))
  }

  if key is :enter { app.take_back(chosen) }
}

fn list_step(key: Key, mods: Mods) -> Int? {
  if key is :tab {
    return if mods.has_shift { -1 } else { 1 }
  }

  direction(key, mods)?.y
}

fn direction(key: Key, mods: Mods) -> Point? {
  is_long = mods.has_shift or key is :char('H' | 'J' | 'K' | 'L')
  step = if is_long { stride } else { 1 }
  match key {
    :left | :char('h' | 'H') => Point { x: -step, y: 0 }
    :right | :char('l' | 'L') => Point { x: step, y: 0 }
    :up | :char('k' | 'K') => Point { x: 0, y: -step }
    :down | :char('j' | 'J') => Point { x: 0, y: step }
    else => none
  }
}
