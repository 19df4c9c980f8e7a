// What the screen shows: the canvas, a sidebar, the last message and the main keys.
import extra/term_ui as ui
import extra/tui { Run, Style }
import ./app { App, Assembly, Mode }
import ./canvas
import ./keys
import ./sidebar

const sidebar_width = 32

// A run pauses between searches, since it takes 50 ms to tell Esc from the start of an arrow key.
// The pause is several timers in a row. A timer counts from the start of the event that set it, so
// the search can use up one of them, and the keys that were typed meanwhile another.
const beat = 20ms
const beats_per_pause = 5

// Draws the screen, and returns what a key or a run of `a` asked for, if anything.
pub fn show(edit app: App) -> keys.Request? {
  var request: keys.Request? = none
  ui.intercept_keys(event => {
    :key(key, mods) = event else return false

    if key == :char('z') and mods == :ctrl {
      if app.mode is :assembling(_) { return true }
      request = :suspend
    }

    // The library looks after Ctrl-C, Ctrl-L and Ctrl-Z, and scrolls a long list of sources.
    scrolls = key is :page_up | :page_down and not app.shows_help
    if mods.has_ctrl or mods.has_alt or scrolls { return false }
    request = keys.press(edit app, key, mods)
    true
  })

  if due_assembly(edit app) is some(run) { request = :assemble(run) }

  if app.shows_help {
    help()
  } else if app.board.pieces.is_empty() {
    ui.panel(
      "Lost Game Map Assembler",
      height: :fill,
      () => ui.text(
        "There are no scraps. Press z to undo, or quit and name a file of scraps to add."
      ),
    )
  } else {
    ui.row(height: :fill, () => {
      ui.panel(
        canvas_title(app),
        width: :fill,
        () => ui.canvas((edit frame) => canvas.draw(edit frame, app)),
      )
      ui.column(width: :fixed(sidebar_width), () => sidebar.show(app))
    })
  }

  if not app.warning.is_empty() { ui.text(app.warning, style: canvas.conflict_style) }
  ui.label(app.message, style: Style { bold: true })
  ui.label(if app.shows_help { "any key: back" } else { key_hints(app.mode) }, style: Style {
    dim: true,
  })

  request
}

// Returns the run that's under way, if it's time for its next step.
fn due_assembly(edit app: App) -> Assembly? {
  :assembling(run) = copy app.mode else return none
  if not ui.after("beat {run.beats}", beat) { return none }
  if run.beats + 1 == beats_per_pause { return run }

  app.mode = :assembling(Assembly { ..run, beats: run.beats + 1 })
  none
}

const key_guide: [(Str, Str)] = [
  ("arrows, hjkl", "slide the selected group, by five cells with Shift"),
  ("Tab, g", "select the next scrap (Shift-Tab: previous), or group"),
  ("f, n", "suggest fits for the selected group, and rule one out"),
  ("a", "assemble: lock the group's sure fits, until none is left"),
  ("r", "list the rulings, and take one back"),
  ("Enter", "lock the group to the best match that it lies on"),
  ("u, X", "unlock the selected scrap, or remove it"),
  ("t", "tidy the canvas, so that no groups overlap"),
  ("i, c", "inspect cells and their sources, and correct a typing slip"),
  ("d", "walk through the record of disagreements"),
  ("v, o", "show one game version at a time, or zoom out and back in"),
  ("z, Z", "undo, redo"),
  ("e", "export map.txt and sources.jsonl"),
  ("q", "quit. The work is saved as you go"),
]

fn help() {
  ui.panel("Lost Game Map Assembler", height: :fill, padding: (1, 0), () => {
    for (names, action) in key_guide { help_row(names, Style { bold: true }, action) }
    ui.separator()
    help_row("?", Style {}, "a cell that a menu or a player hid")
    help_row("T ", canvas.agreement_style, "the selected group agrees with another here")
    help_row("T!", canvas.conflict_style, "scraps of one version conflict, and most show T")
    help_row("!!", canvas.conflict_style, "they conflict, and are tied")
    help_row("≠≠", canvas.difference_style, "game versions differ")
  })
}

fn help_row(sample: Str, style: Style, meaning: Str) {
  ui.row(() => {
    ui.styled_text([Run { text: sample, style }], width: :fixed(14))
    ui.label(meaning)
  })
}

fn canvas_title(app: App) -> Text {
  if app.version is some(version) { "Version {version} only" } else { "All versions" }
}

table key_hints(mode: Mode) -> Str {
  :arranging          => "Tab next  f fits  a assemble  r rulings  Enter lock  e export  ? keys  q quit"
  :suggesting(_)      => "up/down choose  Enter lock  Space place without locking  n rule out  Esc back"
  :inspecting(_)      => "arrows move  Enter select scrap  c correct  PgUp/PgDn scroll sources  Esc back"
  :correcting(_)      => "type a tile, or ? for a hidden cell  PgUp/PgDn scroll sources  Esc cancel"
  :reviewing(_)       => "up/down choose  Enter inspect  PgUp/PgDn scroll sources  Esc back"
  :listing_rulings(_) => "up/down choose  Enter take back  Esc back"
  :assembling(_)      => "Esc stop  q stop and quit"
}
