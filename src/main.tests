// These tests run the real main on a simulated machine.
import extra/tui
import ./fixtures { west }
import server/scenarios {
  CommandResult, HostProcess, becomes_true, read_file, run_command, set_disk_fault, start_command,
  write_file,
}

const scraps = """
  scrap: West
  version: 1.0
  ..T~
  .#A~

  scrap: East
  version: 1.0
  T~~=
  A~?=
  """

fn with_machine(scene: fn()) {
  files: [(Str, [u8])] = [("scraps.txt", scraps), ("bad.txt", "scrap: Pier\nversion: 1\n..\n.")]
  scenarios.run(main, autostart: false, files: files, scene)
}

// Each scrap is a name, a version and one row.
fn write_scraps(file: Str, given: [(Str, Str, Str)]) {
  texts = given.map(((name, version, row)) => "scrap: {name}\nversion: {version}\n{row}\n")
  write_file(file, texts.join(""))
}

// Returns scraps that are all alike, named A, B and so on.
fn copies(count: Int) -> List<(Str, Str, Str)> {
  List.filled_by(count, index => ("ABCDEFGHI"[index..index + 1], "1", west))
}

// Writes an archive as an older release saved it, after A's `#` was corrected to `*`.
fn write_unjoined_pair(b_x: Int) {
  a = `{"name":"A","version":"1","source":"","x":0,"y":0,"group":1,"rows":["~T*"]}`
  b = `{"name":"B","version":"1","source":"","x":` + "{b_x}" + `,"y":0,"group":1,"rows":["#oS"]}`
  write_file("world/archive.json", `{"tiles":[],"scraps":[` + "{a},{b}" + `],"rulings":[]}`)
}

fn screen(process: HostProcess) -> Text {
  var pane = tui.Pane.new(80, 24, 0)
  _ = pane.push(process.terminal_output().bytes)
  pane.frame(0).text()
}

// Types the keys, and waits for the screen to show the text.
fn press(process: HostProcess, keys: Str, expected: Str) {
  process.type_text(keys)
  expect becomes_true(2s, () => screen(process).contains(expected))
}

fn open(arguments: Str) -> HostProcess {
  process = start_command(arguments, has_terminal: true)
  press(process, "", "quit")
  process
}

fn quit(process: HostProcess) {
  process.type_text("q")
  expect process.wait_for_exit(2s) == 0
}

fn expect_on_reopening(expected: Str) {
  process = open("world")
  press(process, "", expected)
  quit(process)
}

// Locks the best fit this many times, and returns the exported map.
fn map_after_locks(file: Str, locks: Int) -> Text {
  process = open("world {file}")
  press(process, "f\r".repeat(locks) + "e", "Exported 1 region")
  quit(process)
  read_file("world/map.txt") else panic("it was exported")
}

test "the archive opens as it was left, and the same file adds nothing" with scenarios {
  with_machine(() => {
    process = open("world scraps.txt")
    press(process, "f\r", "2 scraps in 1 group")
    quit(process)
    saved = read_file("world/archive.json")
    expect_on_reopening("2 scraps in 1 group")
    quit(open("world scraps.txt"))
    expect read_file("world/archive.json") == saved
  })
}

test "a ruling holds as its groups grow, and after reopening, until it's taken back"
    with scenarios {
  with_machine(() => {
    write_scraps("copies.txt", copies(3))
    first = open("world copies.txt")
    press(first, "f", "On B")
    press(first, "n", "On C")
    press(first, "\x1ba", "Locked 1 fit.")
    for _ in 0..3 {
      press(first, "f", "Nothing fits it yet.")
      press(first, "\tt", "No groups overlap now.")
    }

    quit(first)
    process = open("world")
    for _ in 0..3 {
      press(process, "f", "Nothing fits it yet.")
      press(process, "\tt", "No groups overlap now.")
    }

    press(process, "\tkkk\r", "A on B at 0, 0 is ruled out")
    press(process, "r", "Ruling 1 of 1")
    expect screen(process).contains("1. A on B at 0, 0")
    press(process, "\rf", " sure")
    quit(process)
  })
}

test "a run that's stopped makes no more locks, and saves those that it made" with scenarios {
  with_machine(() => {
    write_scraps("copies.txt", copies(9))
    process = open("world copies.txt")
    process.type_text("a")

    // `press` looks too seldom to see each count.
    for _ in 0..1000 {
      if not screen(process).contains("2 locks so far") { scenarios.wait(2ms) }
    }

    match each("\x1b", "q", "\x03") {
      "\x1b" => {
        press(process, "\x1b", "Locked 2 fits.")
        scenarios.wait(1s)
        quit(process)
      }
      "q" => quit(process)
      else => {
        process.type_text("\x03")
        expect process.wait_for_exit(2s) == 130
      }
    }

    expect_on_reopening("9 scraps in 7 groups")
  })
}

test "a scrap that's given again is compared with the corrected one" with scenarios {
  with_machine(() => {
    write_scraps("slip.txt", [("A", "1", "~T#o"), ("B", "1", "~T*o")])
    write_scraps("corrected.txt", [("A", "1", "~T#o"), ("B", "1", "~T#o")])
    process = open("world slip.txt")
    press(process, "\tkkk\r", "Locked to A.")
    press(process, "ic#", "Corrected B at 3,1 from * to #.")
    quit(process)
    saved = read_file("world/archive.json")
    quit(open("world corrected.txt"))
    expect run_command("world slip.txt") == CommandResult {
      exit_code: 1,
      stderr: "lostmap: slip.txt: a different scrap is already called B\n",
    }

    expect read_file("world/archive.json") == saved
  })
}

test "a version that looks like an earlier one is that one" with scenarios {
  with_machine(() => {
    (first, later) = each(
      ("1.0", "1.0\u{200b}"),
      ("1.0", "1.0\u{feff}"),
      ("1.0", "1.0\u{2060}"),
      ("1.0", "1.0\u{ad}"),
      ("Beta 2", "Beta\u{a0}2"),
      ("Beta 2", "Beta  2"),
      ("b\u{ea}ta", "be\u{302}ta"),
    )

    write_scraps("three.txt", [
      ("A", first, "~T#o=SF"),
      ("B", first, "~T#o=SF"),
      ("C", later, "~T*o=SF"),
    ])
    map = map_after_locks("three.txt", 2)
    expect map.contains("Combined map ({first})\n  1|~T#o=SF\n") and map.contains("3,1: conflict")
  })
}

test "a direction mark or a tab refuses the file, even in a label that looks known" with scenarios {
  with_machine(() => {
    write_scraps("first.txt", [("Old pier", "1.0", "ab")])
    quit(open("world first.txt"))
    saved = read_file("world/archive.json")

    write_scraps("second.txt", [each(("B", "1.0\u{200e}", "ab"), ("Old\tpier", "1.0", "ab"))])
    reason = "the scrap's name, version or source has a control character"
    expect run_command("world second.txt")
      == CommandResult { exit_code: 1, stderr: "lostmap: second.txt, line 1: {reason}\n" }
    expect read_file("world/archive.json") == saved
  })
}

test "a version that only means the same is another one" with scenarios {
  with_machine(() => {
    write_scraps("three.txt", [
      ("A", "1.0", "~T#o=SF"),
      ("B", "1.0", "~T#o=SF"),
      ("C", "v1.0", "~T*o=SF"),
    ])
    expect map_after_locks("three.txt", 2).contains("(1.0, v1.0)\n  1|~T≠o=SF\n")
  })
}

test "a scrap gets no second vote under a name that looks like its own" with scenarios {
  with_machine(() => {
    write_scraps("cafe.txt", [
      ("Caf\u{e9}", "1", "~T*o=SF"),
      ("Cafe\u{301}", "1", "~T*o=SF"),
      ("B", "1", "~T#o=SF"),
    ])
    expect map_after_locks("cafe.txt", 1).contains("1|~T!o=SF\n")

    write_scraps("other.txt", [("Caf\u{e9}", "1", "~T*o=SF"), ("Cafe\u{301}", "1", "~T#o=SF")])
    expect run_command("elsewhere other.txt") == CommandResult {
      exit_code: 1,
      stderr: "lostmap: other.txt: a different scrap is already called Caf\u{e9}\n",
    }
  })
}

test "a correction is saved with its lock, whose last agreeing cell stays" with scenarios {
  with_machine(() => {
    write_scraps("pair.txt", [("A", "1", "~T"), ("B", "1", "~T")])
    process = open("world pair.txt")
    press(process, "f\r", "Locked to B.")
    scenarios.wait(1s)
    tile = each("q", "?")
    press(process, "ic{tile}", "Corrected A at 2,1")
    press(process, "hc{tile}", "That cell holds the group together.")
    scenarios.wait(1s)
    scenarios.power_loss()

    reopened = open("world")
    press(reopened, "", "2 scraps in 1 group")
    press(reopened, "icT", "Corrected A at 2,1 from {tile} to T.")
    press(reopened, "hc~", "Nothing changed.")
    quit(reopened)
  })
}

test "a group that only an overlap holds opens with a warning, until it's mended" with scenarios {
  with_machine(() => {
    write_unjoined_pair(2)
    process = open("world")
    press(process, "", "No agreeing cells join A and B.")
    expect screen(process).contains("2 scraps in 1 group") and screen(process).contains("~ T !!o S")
    press(process, "ihc=", "Corrected A at 1,1 from ~ to =.")
    quit(process)

    unmended = open("world")
    press(unmended, "", "No agreeing cells join A and B.")
    press(unmended, "ilc#", "Corrected A at 3,1 from * to #.")
    quit(unmended)

    mended = open("world")
    expect screen(mended).contains("= T # o S") and not screen(mended).contains("No agreeing")
    quit(mended)
  })
}

test "a group whose scraps lie apart or only touch is damage" with scenarios {
  with_machine(() => {
    write_unjoined_pair(each(3, 4))
    expect run_command("world") == CommandResult {
      exit_code: 1,
      stderr: "lostmap: archive.json is damaged: the scraps of group 1 don't hold together\n",
    }
  })
}

test "a tile's name is kept, even if it comes with no scraps" with scenarios {
  with_machine(() => {
    quit(open("world scraps.txt"))
    write_file("tiles.txt", "tile: T green tree")
    quit(open("world tiles.txt"))

    // This session saves the archive again.
    process = open("world")
    press(process, "f ", "2 scraps")
    quit(process)
    expect_on_reopening("Rarest: T tree")
  })
}

test "the work is saved when the terminal goes away" with scenarios {
  with_machine(() => {
    process = open("world scraps.txt")
    process.type_text("f\r")
    process.close_input()
    if each(false, true) { process.close_output() }
    expect process.wait_for_exit(10s) is not none
    expect_on_reopening("2 scraps in 1 group")
  })
}

test "the work is saved after Ctrl-C" with scenarios {
  with_machine(() => {
    process = open("world scraps.txt")
    process.type_text("f\r\x03")
    expect process.wait_for_exit(2s) == 130
    expect_on_reopening("2 scraps in 1 group")
  })
}

test "the work is saved when the program is told to stop" with scenarios {
  with_machine(() => {
    process = open("world scraps.txt")
    press(process, "f\r", "Locked")
    process.signal(each(:term, :hup))
    _ = process.wait_for_exit(10s)
    expect_on_reopening("2 scraps in 1 group")
  })
}

test "work from a second ago survives a power cut" with scenarios {
  with_machine(() => {
    press(open("world scraps.txt"), "f\r", "Locked")
    scenarios.wait(1s)
    scenarios.power_loss()
    expect_on_reopening("2 scraps in 1 group")
  })
}

test "a slide is saved at once if a search, an export or Ctrl-Z follows it" with scenarios {
  with_machine(() => {
    process = open("world scraps.txt")
    process.type_text("L" + each("f", "e", "\x1a"))
    scenarios.wait(save_interval / 5)
    expect read_file("world/archive.json")?.contains(`"x": 5`) == true
  })
}

test "with a full disk, q waits until the work can be saved" with scenarios {
  with_machine(() => {
    process = open("world scraps.txt")
    set_disk_fault(:full)
    press(process, "f\rq", "can't save")
    set_disk_fault(:ok)
    expect becomes_true(2s, () => not screen(process).contains("can't save"))
    quit(process)
    expect_on_reopening("2 scraps in 1 group")
  })
}

test "undoing a change whose save failed halfway puts the old archive back" with scenarios {
  with_machine(() => {
    process = open("world scraps.txt")

    // If it's the folder's sync that fails, the file has been replaced all the same.
    set_disk_fault(:error_after(each(0, 1)))
    press(process, "X", "can't save")
    set_disk_fault(:ok)
    process.type_text("z")
    quit(process)
    expect_on_reopening("2 scraps in 2 groups")
  })
}

test "work that can't be saved is printed at the end" with scenarios {
  with_machine(() => {
    process = open("world scraps.txt")
    set_disk_fault(:full)
    process.type_text("f\r\x03")
    expect process.wait_for_exit(2s) == 1
    expect process.terminal_output().contains(`"name": "West"`)
    set_disk_fault(:ok)
    expect_on_reopening("2 scraps in 2 groups")
  })
}

test "e exports the map, or says why it can't" with scenarios {
  with_machine(() => {
    process = open("world scraps.txt")
    press(process, "f\re", "Exported 1 region")
    expect read_file("world/map.txt")?.contains("1|..T~~=\n  2|.#A~?=\n") == true
    expect read_file("world/sources.jsonl")?.lines().size == 12
    set_disk_fault(:full)
    press(process, "e", "can't export")
    set_disk_fault(:ok)
    quit(process)
  })
}

test "e doesn't overwrite a file of scraps that's called map.txt" with scenarios {
  with_machine(() => {
    quit(open("world scraps.txt"))
    write_file("world/map.txt", scraps)
    process = open("world world/map.txt")
    press(process, "e", "map.txt isn't an earlier export")
    quit(process)
    expect read_file("world/map.txt") == scraps
  })
}

test "e doesn't overwrite notes whose title starts as an export's does" with scenarios {
  with_machine(() => {
    process = open("world scraps.txt")
    title = each("LOST GAME MAPS: my notes", "LOST GAME MAP PROJECT - to do", "LOST GAME MAP")
    notes = "{title}\nAnn has the pier shots\n"
    write_file("world/map.txt", notes)
    press(process, "e", "map.txt isn't an earlier export")
    quit(process)
    expect read_file("world/map.txt") == notes and read_file("world/sources.jsonl") is none
  })
}

test "e replaces an emptied export, but not one whose line ends were changed" with scenarios {
  with_machine(() => {
    write_scraps("one.txt", [("A", "1", "ab")])
    process = open("world one.txt")
    press(process, "e", "Exported 1 region")
    map = read_file("world/map.txt") else panic("it was exported")
    sources = read_file("world/sources.jsonl")

    write_file("world/map.txt", map.replace("\n", "\r\n"))
    press(process, "e", "map.txt isn't an earlier export")

    write_file("world/map.txt", "")
    write_file("world/sources.jsonl", "")
    press(process, "e", "Exported 1 region")
    expect read_file("world/map.txt") == map and read_file("world/sources.jsonl") == sources

    press(process, "Xe", "Exported 0 regions")
    expect read_file("world/sources.jsonl") == ""
    quit(process)
  })
}

test "a second window is kept out" with scenarios {
  with_machine(() => {
    process = open("world scraps.txt")
    expect run_command("world").stderr == "lostmap: the archive is open in another window\n"
    quit(process)
  })
}

test "a damaged archive is left alone" with scenarios {
  with_machine(() => {
    quit(open("world scraps.txt"))
    write_file("world/archive.json", "shopping list")
    expect run_command("world scraps.txt").stderr.contains("archive.json is damaged")
    expect read_file("world/archive.json") == "shopping list"
  })
}

test "a file with a misplaced or mistyped source is refused, and adds nothing" with scenarios {
  with_machine(() => {
    (text, reason) = each(
      (
        "scrap: A\nversion: 1\n~T#o\n\nsource: Bob's photo\nscrap: B\nversion: 1\n~T#o\n",
        "line 5: a blank line cuts this off from A, so move it under its own `scrap:` line",
      ),
      ("scrap: A\nversion: 1\nSource:Ann\n~~~~~~~~~~\n", "line 3: write `source:` in lowercase"),
    )

    write_file("slip.txt", text)
    expect run_command("world scraps.txt slip.txt")
      == CommandResult { exit_code: 1, stderr: "lostmap: slip.txt, {reason}\n" }
    expect read_file("world/archive.json") is none
  })
}

test "it says why it can't start" with scenarios {
  with_machine(() => {
    expect run_command("world scraps.txt bad.txt") == CommandResult {
      exit_code: 1,
      stderr: "lostmap: bad.txt, line 4: the row is 1 wide, but the first is 2\n",
    }

    expect run_command("world").stderr.contains("world has no archive")
    expect run_command("world missing.txt").stderr.contains("no such file")
    expect run_command("world scraps.txt").stderr.contains("can't use the terminal")
  })
}
