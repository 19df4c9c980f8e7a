// What the screen shows, and what each key does.
import extra/term_ui as ui
import ./app { App }

pub fn show(edit app: App) {
  ui.panel(
    "Scraps",
    height: :fill,
    () => for scrap in app.scraps { ui.label("{scrap.name} ({scrap.version})") },
  )

  if ui.is_pressed(:char('q'), help: "quit") { ui.quit() }
  ui.key_help()
}
