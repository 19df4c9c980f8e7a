// lostmap FILE
//
// Shows the scraps in FILE on a canvas.
import cli
import io
import screen_io { ScreenIo }
import system
import terminal
import extra/term_ui as ui
import ./app { App }
import ./board { Board }
import ./legend { Legend }
import ./transcript
import ./view

// Assembles a lost game's map from scraps.
data Options { file: cli.File }

Options is cli.Cli { file as "FILE" }

// How long the program has to finish after a signal such as SIGTERM.
const time_to_stop = 5s

// Esc and a quick second key are two keys, since nothing here uses Alt.
const screen_options = ui.Options { uses_mouse: false, uses_alt: false }

// Takes over the terminal, runs the view until it ends, and then puts the terminal back.
fn run_on_screen(edit app: App) -> ui.Ending {
  (ending, received) = terminal.full_screen(time_to_stop, screen => with ScreenIo = screen.io() {
    ui.run(edit app, screen_options, (edit draft, edit provider) => with ui.View = edit provider {
      if view.show(edit draft) is :quit { ui.quit() }
    })
  })

  // If a signal stopped the program, it exits by that signal once main has returned.
  if received is some(signal) { Signals.exit_with_signal(signal) }
  ending
}

type Failure { message: LogLine }

fn read_transcript(file: cli.File) -> transcript.Transcript {
  text = io.read_text(file.path()) catch e { fail Failure { message: "{e}" } }
  transcript.parse(text) catch mistake {
    reason = system.unquoted_line(mistake.message)
    fail Failure { message: "{file}, line {mistake.line_number}: {reason}" }
  }
}

fn run(options: Options) -> ui.Ending {
  contents = read_transcript(options.file)
  var board = Board.new(), legend = Legend.new()
  board.add(contents.scraps) catch _ { fail Failure { message: "the canvas is full" } }
  for entry in contents.tiles {
    legend.add(entry) catch _ { fail Failure { message: "a tile has two names" } }
  }

  var app = App.new(board, legend)
  run_on_screen(edit app) catch e { fail Failure { message: "can't use the terminal: {e}" } }
}

fn main() -> u8 {
  options = cli.read<Options>("lostmap") catch e { return cli.report(e) }
  ending = run(options) catch failure { return io.report(1, "lostmap: {failure.message}") }
  match ending {
    :quit => 0
    :interrupted => 130  // as a shell reports Ctrl-C
  }
}
