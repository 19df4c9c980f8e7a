// lostmap FOLDER [FILE...]
//
// Opens the archive in FOLDER, adds the scraps in each FILE, and shows it until the user quits.
import cli
import io
import screen_io { ScreenIo }
import system
import terminal
import extra/term_ui as ui
import ./app { App }
import ./archive { Archive }
import ./board { Board }
import ./folder { Failure }
import ./search
import ./view

// Assembles a lost game's map from scraps of transcribed screenshots.
data Options {
  folder: cli.File,       // where the work is kept
  files: List<cli.File>,  // text files of scraps to add
}

Options is cli.Cli { folder as "FOLDER", files as "FILE" }

// How long the program has to finish after a signal such as SIGTERM.
const time_to_stop = 5s
const save_interval = 500ms

// Esc and a quick second key are two keys, since nothing here uses Alt.
const screen_options = ui.Options { uses_mouse: false, uses_alt: false }

// `saved` is the board that the folder holds, or none if that isn't known.
data Session { app: App, saved: Board? }

fn Session.has_unsaved_work(self) -> Bool { @saved != @app.board }

fn Session.save(edit self, path: Path) {
  // The board counts as saved only once it has been, and a change is never skipped.
  claim identical(@app.board, old @app.board)
  claim if old @has_unsaved_work() { folder.save called }
  claim before folder.save(_, contents) {
    identical(contents.board, old @app.board) and identical(contents.legend, old @app.legend)
  }

  claim if succeeds and old @has_unsaved_work() { folder.save returned _ }
  claim if fails { @has_unsaved_work() }
  claim if succeeds { @saved == @app.board }

  if @has_unsaved_work() {
    // A save that fails may still have replaced the file, so undoing the change isn't enough.
    @saved = none
    folder.save(path, @app.archive())
    @saved = @app.board
  }

  @app.warning.clear()
}

// After a failure the work stays on the screen, and the save is tried again.
fn Session.try_to_save(edit self, path: Path) {
  claim Session.save called

  @save(path) catch failure { @app.warning = "{failure.message} (Ctrl-C quits anyway)" }
}

fn Session.export(edit self, path: Path) {
  folder.export_map(path, @app.archive()) catch failure { return @app.say("{failure.message}") }
  regions = @app.board.groups().size.with_noun("region", "regions")
  @app.say("Exported {regions} to map.txt and sources.jsonl in the archive's folder.")
}

fn Session.show(edit self, path: Path) {
  // These can take longer than `time_to_stop`, and no timer fires meanwhile.
  claim before search.suggest(_, _, _) { Session.try_to_save called }
  claim before folder.export_map(_, _) { Session.try_to_save called }

  if view.show(edit @app) is some(request) {
    @try_to_save(path)
    match request {
      :quit => if not @has_unsaved_work() { ui.quit() }
      :export => @export(path)
      :search => @app.suggest()
      :assemble(run) => @app.assemble(run)
      :suspend => {}  // The library does that.
    }
  }

  if @has_unsaved_work() and ui.every("save", save_interval) { @try_to_save(path) }
}

// Takes over the terminal, runs the view until it ends, and then puts the terminal back.
fn run_on_screen(edit session: Session, path: Path) -> ui.Ending {
  (ending, received) = terminal.full_screen(time_to_stop, screen => with ScreenIo = screen.io() {
    ui.run(edit session, screen_options, (edit draft, edit provider) => {
      with ui.View = edit provider { draft.show(path) }
    })
  }) catch e {
    fail Failure { message: "can't use the terminal: {e}" }
  }

  // If a signal stopped the program, it exits by that signal once main has returned.
  if received is some(signal) { Signals.exit_with_signal(signal) }
  ending
}

// Nothing is saved unless every file can be added.
fn open_archive(path: Path, files: [cli.File]) -> Archive {
  loaded = folder.load(path)
  var contents = loaded
  for file in files {
    contents.add(folder.read_transcript(file)) catch archive.Refusal(refusal) {
      fail Failure { message: "{file}: {system.unquoted_line(refusal.reason)}" }
    }
  }

  if contents != loaded { folder.save(path, contents) }
  contents
}

fn run(options: Options) -> ui.Ending {
  claim after run_on_screen returned _ { save_or_print called }
  claim after run_on_screen failed _ { save_or_print called }

  path = options.folder.path()
  if options.files.is_empty() and not folder.has_archive(path) {
    fail Failure { message: "{options.folder} has no archive. To start one, name a file of scraps" }
  }

  _lock = folder.take_over(path)
  contents = open_archive(path, options.files)
  var session = Session { app: App.new(contents.board, contents.legend), saved: contents.board }

  // The work is saved however the screen ends, even if the terminal goes away.
  ending = run_on_screen(edit session, path) catch failure {
    save_or_print(edit session, path)
    fail failure
  }

  save_or_print(edit session, path)
  ending
}

fn save_or_print(edit session: Session, path: Path) {
  claim Session.save called
  claim if succeeds { Session.save returned _ } else { Console.print called }

  session.save(path) catch failure {
    Console.print(session.app.archive().encode())
    fail Failure { message: "{failure.message}. What's printed above belongs in archive.json" }
  }
}

fn main() -> u8 {
  options = cli.read<Options>("lostmap") catch e { return cli.report(e) }
  ending = run(options) catch failure { return io.report(1, "lostmap: {failure.message}") }
  match ending {
    :quit => 0
    :interrupted => 130  // as a shell reports Ctrl-C
  }
}
