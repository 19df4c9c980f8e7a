// What each key does. `press` hands it to the function for the mode, which lists that mode's keys.
import extra/tui { Key, Mods }
import ./app { App, Assembly, Review, Suggestions, not_a_tile_message, off_canvas_message }
import ./board { OffCanvas, changes_only_cell, keeps_locks, keeps_offsets }
import ./geometry { Point }
import ./transcript

// How many cells a direction moves with Shift.
const stride = 5

// What a key asks for that ends the program or holds it up, so the work has to be saved first.
pub type Request = quit | export | search | assemble(Assembly) | suspend

pub fn press(edit app: App, key: Key, mods: Mods) -> Request? {
  // The answer to `c` changes at most the selected scrap's cell under the cursor. In any other
  // mode, no key but remove, undo and redo loses or changes a scrap, or bends a group.
  claim if old app.mode is :correcting(cursor) {
    changes_only_cell(old app.board.pieces, app.board.pieces, old app.selected, cursor)
      and app.board.rulings == old app.board.rulings
  } else {
    key is :char('X' | 'z' | 'Z') or keeps_offsets(old app.board.pieces, app.board.pieces)
  }

  // No key but those and unlock takes a group apart, which would let a later key bend it.
  claim key is :char('u' | 'X' | 'z' | 'Z') or keeps_locks(old app.board.pieces, app.board.pieces)

  // A ruling stays until it's taken back or undone, or its scrap is removed.
  claim key is :char('X' | 'z' | 'Z')
    or (key is :enter and old app.mode is :listing_rulings(_))
    or (old app.board.rulings).is_prefix_of(app.board.rulings)

  // An answer that a file allows becomes the cell, unless it would break a chain of agreeing cells.
  // Any other changes nothing. None quits.
  claim if old app.mode is :correcting(cursor) and not old app.shows_help {
    result is none
      and if key is :char(typed)
          and transcript.allows_cell(typed)
          and not (old app.board).would_break_chain(old app.selected, cursor, cell_for(typed)) {
            app.piece().tile_at(cursor) == cell_for(typed)
          } else {
            app.board == old app.board
          }
  }

  if replace(edit app.shows_help, false) { return none }

  match copy app.mode {
    // These modes take every key for themselves.
    :assembling(run) => interrupt(edit app, run, key)
    :correcting(cursor) => undoably(edit app, (edit own) => answer(edit own, cursor, key))

    // These have the common keys as well as their own.
    :arranging => common_key_or(edit app, key, (edit own) => arrange(edit own, key, mods))
    :suggesting(suggestions) =>
      common_key_or(edit app, key, (edit own) => choose_fit(edit own, suggestions, key, mods))
    :inspecting(cursor) =>
      common_key_or(edit app, key, (edit own) => inspect(edit own, cursor, key, mods))
    :reviewing(review) =>
      common_key_or(edit app, key, (edit own) => choose_disagreement(edit own, review, key, mods))
    :listing_rulings(chosen) =>
      common_key_or(edit app, key, (edit own) => choose_ruling(edit own, chosen, key, mods))
  }
}

spec fn cell_for(typed: Char) -> Char? {
  if typed == '?' { none } else { some(typed) }
}

// Acts on a key that's common to most modes, and leaves any other to the mode's own function.
fn common_key_or(
  edit app: App,
  key: Key,
  own_keys: fn(edit App) -> Request? fails OffCanvas,
) -> Request? {
  if key == :char('q') { return :quit }

  app.message.clear()
  previous_focus = app.focus()
  was_sliding = replace(edit app.is_sliding, false)
  var request: Request? = none
  match key {
    :escape => app.mode = :arranging
    :char('?') => app.shows_help = true
    :char('o') => app.is_zoomed_out = not app.is_zoomed_out
    :char('v') => if not app.board.pieces.is_empty() { app.show_next_version() }
    :char('z') => app.undo()
    :char('Z') => app.redo()
    :char('e') => request = :export
    else => request = undoably(edit app, own_keys, was_sliding)
  }

  app.follow(previous_focus)
  request
}

// Makes what a mode's own key does to the board one step for undo, or takes it all back if it would
// go off the canvas. Undo, redo and `App.assemble` change the board too, and see to the history
// themselves.
fn undoably(
  edit app: App,
  act: fn(edit App) -> Request? fails OffCanvas,
  was_sliding: Bool = false,
) -> Request? {
  before = app.snapshot()
  request = act(edit app) catch OffCanvas {} {
    app.restore(before)
    app.say(off_canvas_message)
    return none
  }

  if app.board != before.board and not (was_sliding and app.is_sliding) {
    app.history.record(before)
  }

  request
}

fn interrupt(edit app: App, run: Assembly, key: Key) -> Request? {
  if key is :escape | :char('q') { app.stop_assembly(run) }
  if key is :char('q') { :quit } else { none }
}

fn answer(edit app: App, cursor: Point, key: Key) -> Request? {
  app.mode = :inspecting(cursor)
  match key {
    :char(typed) => app.correct(cursor, typed)
    :escape => app.message.clear()
    else => app.say(not_a_tile_message)
  }

  none
}

fn arrange(edit app: App, key: Key, mods: Mods) -> Request? {
  claim key is :char('X') or keeps_offsets(old app.board.pieces, app.board.pieces)
  claim key is :char('u' | 'X') or keeps_locks(old app.board.pieces, app.board.pieces)
  claim key is :char('X') or app.board.rulings == old app.board.rulings

  match key {
    :char('r') => app.list_rulings()
    _ if app.board.pieces.is_empty() => {}  // The other keys need a selected scrap.
    :tab => app.select_next(if mods.has_shift { -1 } else { 1 })
    :char('g') => app.select_next_group()
    :char('f') => return :search
    :char('t') => app.tidy()
    :char('i') => app.inspect()
    :char('d') => app.review()
    :char('a') => app.start_assembly()
    :enter => app.lock()
    :char('u') => app.unlock()
    :char('X') => app.remove()
    else => if direction(key, mods) is some(shift) { app.slide(shift) }
  }

  none
}

fn choose_fit(edit app: App, suggestions: Suggestions, key: Key, mods: Mods) -> Request? {
  claim keeps_offsets(old app.board.pieces, app.board.pieces)
  claim keeps_locks(old app.board.pieces, app.board.pieces)
  claim (old app.board.rulings).is_prefix_of(app.board.rulings)

  match key {
    :enter => app.accept(suggestions, locks: true)
    :char(' ') => app.accept(suggestions, locks: false)
    :char('n') => {
      app.rule_out(suggestions)
      return :search
    }
    else => if list_step(key, mods) is some(step) {
      app.preview(suggestions.fits, (suggestions.chosen + step).floor_mod(suggestions.fits.size))
    }
  }

  none
}

fn inspect(edit app: App, cursor: Point, key: Key, mods: Mods) -> Request? {
  match key {
    :enter => app.select_at(cursor)
    :char('c') => app.ask_for_tile(cursor)
    else => if direction(key, mods) is some(shift) { app.mode = :inspecting(cursor.plus(shift)) }
  }

  none
}

fn choose_disagreement(edit app: App, review: Review, key: Key, mods: Mods) -> Request? {
  match key {
    :enter | :char('i') => app.inspect()
    else => if list_step(key, mods) is some(step) {
      chosen = (review.chosen + step).floor_mod(review.disagreements.value.size)
      app.show_disagreement(Review { ..review, chosen })
    }
  }

  none
}

fn choose_ruling(edit app: App, chosen: Size, key: Key, mods: Mods) -> Request? {
  match key {
    :enter => app.take_back(chosen)
    else => if list_step(key, mods) is some(step) {
      app.mode = :listing_rulings((chosen + step).floor_mod(app.board.rulings.size))
    }
  }

  none
}

fn list_step(key: Key, mods: Mods) -> Int? {
  if key is :tab {
    return if mods.has_shift { -1 } else { 1 }
  }

  direction(key, mods)?.y
}

fn direction(key: Key, mods: Mods) -> Point? {
  is_long = mods.has_shift or key is :char('H' | 'J' | 'K' | 'L')
  step = if is_long { stride } else { 1 }
  match key {
    :left | :char('h' | 'H') => Point { x: -step, y: 0 }
    :right | :char('l' | 'L') => Point { x: step, y: 0 }
    :up | :char('k' | 'K') => Point { x: 0, y: -step }
    :down | :char('j' | 'J') => Point { x: 0, y: step }
    else => none
  }
}
