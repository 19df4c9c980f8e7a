// The files of an archive's folder, and the files that scraps come from.
import cli
import io
import system
import ./archive { Archive }
import ./export
import ./transcript { Transcript }

pub data Failure { message: LogLine }

fn archive_path(folder: Path) -> Path { "{folder}/archive.json" }

pub fn has_archive(folder: Path) -> Bool {
  io.exists(archive_path(folder)) catch e { fail Failure { message: "{e}" } }
}

// Makes the folder if it's missing, and keeps other runs out, since each would save over the other.
pub fn take_over(folder: Path) -> io.Lock {
  io.make_folders(folder) catch e { fail Failure { message: "{e}" } }
  io.lock("{folder}/", 0s) catch e {
    if e.reason is :busy {
      fail Failure { message: "the archive is open in another window" }
    }

    fail Failure { message: "{e}" }
  }
}

pub fn load(folder: Path) -> Archive {
  bytes = io.read(archive_path(folder)) catch e {
    if e.reason is :missing { return Archive {} }
    fail Failure { message: "{e}" }
  }

  archive.decode(bytes) catch refusal {
    fail Failure { message: "archive.json is damaged: {system.unquoted_line(refusal.reason)}" }
  }
}

pub fn save(folder: Path, contents: Archive) {
  io.save(archive_path(folder), contents.encode()) catch e {
    fail Failure { message: "can't save: {e}" }
  }
}

pub fn export_map(folder: Path, contents: Archive) {
  {
    io.save("{folder}/sources.jsonl", export.sources_text(contents.board))
    io.save("{folder}/map.txt", export.map_text(contents))
  } catch e {
    fail Failure { message: "can't export: {e}" }
  }
}

pub fn read_transcript(file: cli.File) -> Transcript {
  text = io.read_text(file.path()) catch e { fail Failure { message: "{e}" } }
  transcript.parse(text) catch mistake {
    reason = system.unquoted_line(mistake.message)
    fail Failure { message: "{file}, line {mistake.line_number}: {reason}" }
  }
}
