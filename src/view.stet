// What the screen shows: the canvas, a sidebar, the last message and the main keys.
import extra/term_ui as ui
import extra/tui { Style }
import ./app { App, Mode }
import ./canvas
import ./keys
import ./sidebar

const sidebar_width = 32

// Draws the screen, and returns what a key asked for, if anything.
pub fn show(edit app: App) -> keys.Request? {
  var request: keys.Request? = none
  ui.intercept_keys(event => {
    :key(key, mods) = event else return false

    // The library looks after Ctrl-C, Ctrl-L and Ctrl-Z, and scrolls a long list of sources.
    if mods.has_ctrl or mods.has_alt or key is :page_up | :page_down { return false }
    request = keys.press(edit app, key, mods)
    true
  })

  if app.board.pieces.is_empty() {
    ui.panel("Lost Game Map Assembler", height: :fill, () => ui.text("There are no scraps."))
  } else {
    ui.row(height: :fill, () => {
      ui.panel(
        canvas_title(app),
        width: :fill,
        () => ui.canvas((edit frame) => canvas.draw(edit frame, app)),
      )
      ui.column(width: :fixed(sidebar_width), () => sidebar.show(app))
    })
  }

  if not app.warning.is_empty() { ui.text(app.warning, style: canvas.conflict_style) }
  ui.label(app.message, style: Style { bold: true })
  ui.label(key_hints(app.mode), style: Style { dim: true })
  request
}

fn canvas_title(app: App) -> Text {
  if app.version is some(version) { "Version {version} only" } else { "All versions" }
}

table key_hints(mode: Mode) -> Str {
  :arranging     => "arrows slide  Tab next  f fits  Enter lock  i inspect  d disputes  q quit"
  :suggesting(_) => "up/down choose  Enter lock  Space place without locking  Esc back"
  :inspecting(_) => "arrows move  Enter select scrap  PgUp/PgDn scroll sources  Esc back"
  :reviewing(_)  => "up/down choose  Enter inspect  PgUp/PgDn scroll sources  Esc back"
}
