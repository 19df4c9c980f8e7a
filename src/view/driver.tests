// What the tests in this folder share. They run the view in a ui.Session, with no terminal.
import extra/term_ui as ui
import extra/tui { Frame }
import ../app { App }
import ../fixtures { board_of, locked, rows_of }
import ../legend { Legend }
import ../view

pub const left = "\x1b[D"
pub const right = "\x1b[C"
pub const shift_down = "\x1b[1;2B"
pub const shift_tab = "\x1b[Z"
pub const page_up = "\x1b[5~"
pub const page_down = "\x1b[6~"

// Draws the screen, and makes any search that was asked for, as main does.
pub fn render(edit session: ui.Session, edit app: App) -> Frame {
  session.render((edit provider) => with ui.View = edit provider {
    match view.show(edit app) {
      some(:search) => app.suggest()
      some(:assemble(run)) => app.assemble(run)
      else => {}
    }
  })
}

// Draws the screen, and expects that no key has asked for anything, such as a search or an export.
pub fn render_without_request(edit session: ui.Session, edit app: App) -> Frame {
  session.render((edit provider) => with ui.View = edit provider {
    expect view.show(edit app) is none
  })
}

// Types the keys, and returns the text on the screen.
pub fn type_keys(edit app: App, typed: Str) -> Text {
  var session = ui.Session.new((80, 24))
  session.send_keys(typed, uses_alt: false)
  render(edit session, edit app).text()
}

// Returns the lines of the sidebar's top panel, or those below some text, with single spaces.
pub fn listed(screen: Str, below: Str = "╭") -> List<Text> {
  (_, rest) = screen.cut_text(below)
  lines = (rest else panic("the screen has that text")).lines()[1..]
  end = lines.find_where(line => not line.contains("││")) else panic("the panel has an end")
  lines[..end]
    .map(line => line.split_text("│").list()[3].words().list().join(" "))
    .filter(line => not line.is_empty())
}

pub fn app_of(layout: [(Str, Str, Int, Int)]) -> App { App.new(board_of(layout), Legend.new()) }

pub fn app_of_rows(rows: [Text]) -> App { App.new(rows_of(rows), Legend.new()) }

pub fn three_strips() -> App {
  app_of([("1", "..ab", 0, 0), ("1", "ab..", 0, 30), ("1", "b..~", 0, 60)])
}

pub fn disagreeing() -> App {
  layout = [("1", "abT", 0, 0), ("1", "a#T", 0, 0), ("1", "ab?", 0, 0), ("2", "abW", 0, 0)]
  App.new(locked(layout), Legend.new())
}

// 26 scraps cover each of two cells, and the first scrap is outvoted in both.
pub fn crowded() -> App {
  App.new(locked([("1", "aXY", 0, 0)] + List.filled(25, ("1", "abc", 0, 0))), Legend.new())
}
