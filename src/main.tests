// These tests run the real main on a simulated machine.
import extra/tui
import server/scenarios { CommandResult, HostProcess, becomes_true, run_command, start_command }

const scraps = """
  scrap: West
  version: 1.0
  ..T~
  .#A~

  scrap: East
  version: 1.0
  T~~=
  A~?=
  """

fn with_machine(scene: fn()) {
  files: [(Str, [u8])] = [("scraps.txt", scraps), ("bad.txt", "scrap: Pier\nversion: 1\n..\n.")]
  scenarios.run(main, autostart: false, files: files, scene)
}

fn screen(process: HostProcess) -> Text {
  var pane = tui.Pane.new(80, 24, 0)
  _ = pane.push(process.terminal_output().bytes)
  pane.frame(0).text()
}

// Types the keys, and waits for the screen to show the text.
fn press(process: HostProcess, keys: Str, expected: Str) {
  process.type_text(keys)
  expect becomes_true(2s, () => screen(process).contains(expected))
}

fn open(arguments: Str) -> HostProcess {
  process = start_command(arguments, has_terminal: true)
  press(process, "", "quit")
  process
}

fn quit(process: HostProcess) {
  process.type_text("q")
  expect process.wait_for_exit(2s) == 0
}

test "the scraps of a file are shown" with scenarios {
  with_machine(() => {
    process = open("scraps.txt")
    expect screen(process).contains("West")
    quit(process)
  })
}

test "Ctrl-C isn't a success" with scenarios {
  with_machine(() => {
    process = open("scraps.txt")
    process.type_text("\x03")
    expect process.wait_for_exit(2s) == 130
  })
}

test "it says why it can't start" with scenarios {
  with_machine(() => {
    expect run_command("bad.txt") == CommandResult {
      exit_code: 1,
      stderr: "lostmap: bad.txt, line 4: the row is 1 wide, but the first is 2\n",
    }

    expect run_command("missing.txt").stderr.contains("no such file")
    expect run_command("scraps.txt").stderr.contains("can't use the terminal")
  })
}
