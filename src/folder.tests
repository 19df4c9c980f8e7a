import file_details
import system { FakeDisk }
import ./fixtures { Sketch, board_locked_anywhere, locked }

with Fs, Disk, FileInfo, FileControl = FakeDisk.new()

const export_names: List<Text> = ["map.txt", "sources.jsonl"]

fn older() -> Archive { Archive { board: locked([("1", "ab", 0, 0)]) } }

fn newer() -> Archive {
  Archive { board: locked([("1", "ab", 0, 0), ("2", "bc", 1, 0)]) }
}

// The text of map.txt and of sources.jsonl. Each is none if it's missing.
data Exported { map: Text?, sources: Text? }

fn export_of(contents: Archive) -> Exported {
  Exported { map: export.map_text(contents), sources: export.sources_text(contents.board) }
}

fn text_of(name: Str) -> Text? {
  io.read_text("world/{name}") catch io.Error { reason: :missing, .. } { return none }
}

fn on_disk() -> Exported {
  Exported { map: text_of("map.txt"), sources: text_of("sources.jsonl") }
}

fn start_with_older_export() {
  io.make_folders("world")
  export_map("world", older())
}

fn try_newer_export() -> Bool {
  export_map("world", newer()) catch _ { return false }
  true
}

fn try_newer_save() -> Bool {
  save("world", newer()) catch _ { return false }
  true
}

// Checks that a map has its own sources, and that exporting again puts everything right.
fn expect_sound_export(has_succeeded: Bool) {
  found = on_disk()
  if has_succeeded { expect found == export_of(newer()) }
  if found.map is not none {
    expect found == export_of(older()) or found == export_of(newer())
  }

  export_map("world", newer())
  expect on_disk() == export_of(newer()) and io.list_names("world") == export_names
}

// The last of these comes after the work has ended, so that each of its calls has a turn.
const steps = 80

test "whichever call to the disk fails, no map is left beside another's sources" {
  start_with_older_export()
  step = each(0..=steps)
  Fs.failing_calls = [step]
  has_succeeded = try_newer_export()
  expect step < steps or Fs.failing_calls != []
  Fs.failing_calls = []
  expect_sound_export(has_succeeded)
}

test "whenever the power fails, no map is left beside another's sources" {
  start_with_older_export()
  step = each(0..=steps / 2)
  Disk.power_loss_after = step
  has_succeeded = try_newer_export()
  expect step < steps / 2 or has_succeeded
  Disk.restart(each(0..10))
  expect_sound_export(has_succeeded)
}

test "with room for only one of the files, the older export stays whole" {
  start_with_older_export()
  Fs.free_bytes = max(export.map_text(newer()).size, export.sources_text(newer().board).size)
  expect not try_newer_export()
  expect on_disk() == export_of(older()) and io.list_names("world") == export_names
}

test "if either file is read-only, the older export stays whole" {
  start_with_older_export()
  file_details.chmod("world/{export_names[each(0, 1)]}", 0o444)
  expect not try_newer_export()
  expect on_disk() == export_of(older()) and io.list_names("world") == export_names
}

test "an export never replaces a file that someone else wrote" (first: u8, rest: List<u8>) {
  start_with_older_export()
  name = export_names[each(0, 1)]
  theirs = [first] + rest
  io.save("world/{name}", theirs)
  before = copy Fs.files
  expect not try_newer_export()
  expect Fs.files == before
}

test "a file that's much like an export is replaced just if its first lines are an export's" (
  position: u8,
  keeps_rest: Bool,
) {
  start_with_older_export()
  (name, line_count) = each(("map.txt", 3), ("sources.jsonl", 1))
  exported = io.read("world/{name}")

  // Someone's own words start anywhere, and the rest of the export may follow them. Without their
  // quotes, they could pass for part of a name in another archive's export.
  at = position % (exported.size + 1)
  theirs = concat([exported[..at], `"my notes"`, if keeps_rest { exported[at..] } else { "" }])
  io.save("world/{name}", theirs)
  before = copy Fs.files
  if exported[..at].count(byte => byte == '\n') >= line_count {
    expect try_newer_export() and on_disk() == export_of(newer())
  } else {
    expect not try_newer_export() and Fs.files == before
  }
}

// The file behind the link would go stale, while the export said that it had worked.
test "an export never replaces a link, even one to an earlier export" {
  start_with_older_export()
  link = each(map_path("world"), sources_path("world"))
  io.rename(link, "world/published")
  file_details.make_symlink("published", link)
  expect not try_newer_export()
  expect file_details.metadata(link, follow: false)?.kind == :link
  expect on_disk() == export_of(older())
}

test "any earlier export is replaced" (sketches: List<Sketch>) {
  io.make_folders("world")
  export_map("world", Archive { board: board_locked_anywhere(sketches.first_items(3)) })
  expect try_newer_export() and on_disk() == export_of(newer())
}

test "an export that an older release wrote is replaced" {
  io.make_folders("world")
  io.save(
    "world/map.txt",
    """
      LOST GAME MAP

      Each region is a group of locked scraps. Where the regions lie from each other isn't known.
      """
      + each("", "\n", "\nPositions are a column and a row, counted from 1."),
  )

  io.save(
    "world/sources.jsonl",
    `{"region":1,"column":1,"row":1,"shows":"?","versions":[{"version":"1","verdict":"unknown",`
      + `"tile":null,"sources":[{"scrap":"A","column":1,"row":1,"tile":null}]}]}`
      + "\n",
  )

  expect try_newer_export() and on_disk() == export_of(newer())
}

test "someone's own sources.jsonl is kept, even if it starts with a region" {
  start_with_older_export()
  annotated = export.sources_text(older().board).replace(`"shows"`, `"note":"ask Ann","shows"`)
  theirs = each(Text(`{"region":1,"note":"ask Ann"}`), annotated)
  io.save("world/sources.jsonl", theirs)
  expect not try_newer_export() and text_of("sources.jsonl") == theirs
}

test "whenever the power fails during a save, the older archive or the newer one opens" {
  io.make_folders("world")
  save("world", older())
  step = each(0..=steps / 4)
  Disk.power_loss_after = step
  has_succeeded = try_newer_save()
  expect step < steps / 4 or has_succeeded
  Disk.restart(each(0..10))
  found = load("world").encode()
  expect found == newer().encode() or (not has_succeeded and found == older().encode())
}

test "an archive that can't be read isn't taken for an empty one" {
  io.make_folders("world")
  save("world", older())
  Fs.denied = ["world/archive.json"]
  expect load("world") fails Failure { .. }
}
