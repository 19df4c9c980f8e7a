// The files of an archive's folder, and the files that scraps come from.
import cli
import file_details
import io
import system
import ./archive { Archive }
import ./export
import ./transcript { Transcript }

pub data Failure { message: LogLine }

fn archive_path(folder: Path) -> Path { "{folder}/archive.json" }
fn map_path(folder: Path) -> Path { "{folder}/map.txt" }
fn sources_path(folder: Path) -> Path { "{folder}/sources.jsonl" }
fn map_draft(folder: Path) -> Path { "{folder}/.map.txt.draft" }
fn sources_draft(folder: Path) -> Path { "{folder}/.sources.jsonl.draft" }

pub fn has_archive(folder: Path) -> Bool {
  io.exists(archive_path(folder)) catch e { fail Failure { message: "{e}" } }
}

// Makes the folder if it's missing, and keeps other runs out, since each would save over the other.
pub fn take_over(folder: Path) -> io.Lock {
  io.make_folders(folder) catch e { fail Failure { message: "{e}" } }
  io.lock("{folder}/", 0s) catch e {
    if e.reason is :busy {
      fail Failure { message: "the archive is open in another window" }
    }

    fail Failure { message: "{e}" }
  }
}

pub fn load(folder: Path) -> Archive {
  bytes = io.read(archive_path(folder)) catch e {
    if e.reason is :missing { return Archive {} }
    fail Failure { message: "{e}" }
  }

  archive.decode(bytes) catch refusal {
    fail Failure { message: "archive.json is damaged: {system.unquoted_line(refusal.reason)}" }
  }
}

pub fn save(folder: Path, contents: Archive) {
  io.save(archive_path(folder), contents.encode()) catch e {
    fail Failure { message: "can't save: {e}" }
  }
}

pub fn export_map(folder: Path, contents: Archive) {
  check_replaceable(map_path(folder), "map.txt", export.starts_as_map)
  check_replaceable(sources_path(folder), "sources.jsonl", export.starts_as_sources)
  replace_export(folder, export.map_text(contents), export.sources_text(contents.board)) catch e {
    remove_drafts(folder) catch _ {}  // The next export removes them if this can't.
    fail Failure { message: "can't export: {e}" }
  }
}

fn check_replaceable(path: Path, name: LogLine, is_export: fn([Text]) -> Bool) {
  may_replace = is_replaceable(path, is_export) catch e {
    fail Failure { message: "can't export: {e}" }
  }

  if not may_replace {
    fail Failure { message: "can't export: {name} isn't an earlier export, so move it away first" }
  }
}

// A file may be replaced if it's missing or empty, or starts as an export does. A link may not,
// since the file behind it would go stale.
fn is_replaceable(path: Path, is_export: fn([Text]) -> Bool) -> Bool {
  found = file_details.metadata(path, follow: false) else return true
  if found.kind is not :file { return false }
  found.size == 0 or is_export(read_heading(path))
}

fn read_heading(path: Path) -> List<Text> {
  var reader = io.reader(path), lines = List<Text>()
  while lines.size < export.heading_lines {
    line = reader.read_until('\n') else break
    lines.push(line.utf8_lossy())
  }

  lines
}

// Two files can't be replaced in one step. So both are written in full first, and then the old map
// is the first to go and the new one the last to come. Wherever this stops, a map that's in the
// folder has its own sources beside it.
fn replace_export(folder: Path, map: Str, sources: Str) {
  remove_drafts(folder)
  write_draft(sources_path(folder), sources, sources_draft(folder))
  write_draft(map_path(folder), map, map_draft(folder))
  io.remove(map_path(folder))
  io.rename(sources_draft(folder), sources_path(folder))
  io.rename(map_draft(folder), map_path(folder))
}

fn write_draft(path: Path, text: Str, draft: Path) {
  io.stage(path, text, at: draft)

  // A rename would replace even a file that's been made read-only.
  _ = io.open_to_write(path, create: false) catch io.Error { reason: :missing, .. } { return }
}

fn remove_drafts(folder: Path) {
  io.remove(sources_draft(folder), durable: false)
  io.remove(map_draft(folder), durable: false)
}

pub fn read_transcript(file: cli.File) -> Transcript {
  text = io.read_text(file.path()) catch e { fail Failure { message: "{e}" } }
  transcript.parse(text) catch mistake {
    reason = system.unquoted_line(mistake.message)
    fail Failure { message: "{file}, line {mistake.line_number}: {reason}" }
  }
}
