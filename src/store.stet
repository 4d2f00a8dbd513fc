// Keeps a study in its folder.
import file_changes { Snapshot }
import io
import json
import ./own_file { OwnFile }
import ./study { Study }

// What this run knows about the study's file.
pub type Store { file: OwnFile, pub readonly saved: Study }

// A folder with no study in it has an empty one. Nothing is written until that changes.
pub fn Store.open(folder: Path) -> Store {
  // A file that can't be read, or isn't a study, is never taken for an empty one.
  claim if succeeds {
    result.file.attempted is none
      and any file_changes.snapshot(_, _) returned found { found.bytes == result.file.contents }
  }

  claim if succeeds and result.file.contents is some(bytes) {
    json.decode_saved<Study>(bytes) == result.saved
  }

  contents = file_changes.snapshot("{folder}/study.json").bytes
  saved = if contents is some(bytes) { json.decode_saved<Study>(bytes) } else { Study.new() }
  Store { file: OwnFile(contents), saved }
}

pub fn to_json(study: Study) -> Text { json.pretty(json.encode(study)) + "\n" }

// Fails with `changed`, and writes nothing, if another program has changed the file.
pub fn Store.save(edit self, folder: Path, study: Study) {
  claim if succeeds { @holds(study) } else { @saved == old @saved }

  // It only succeeds if it has written the file.
  claim if succeeds {
    Snapshot.replace_if_unchanged returned _
      and @file.contents is some(bytes)
      and bytes == to_json(study).bytes
  }

  // It writes this study, and only over what this run has read or tried to write itself.
  claim before Snapshot.replace_if_unchanged(expected, _, bytes, _) {
    bytes == to_json(study).bytes
      and (expected.bytes == old @file.contents
        or old @file.attempted is not none and expected.bytes == old @file.attempted)
  }

  // Nor does a save that fails let the next one replace anything else.
  claim if fails {
    (@file.contents == old @file.contents
        or old @file.attempted is not none and @file.contents == old @file.attempted)
      and (@file.attempted == old @file.attempted
        or @file.attempted is some(bytes) and bytes == to_json(study).bytes)
  } else {
    @file.attempted is none
  }

  path: Path = "{folder}/study.json"

  // A write that failed may have reached the file.
  if @file.attempted is not none { _ = @file.recognize(file_changes.snapshot(path).bytes) }

  @file.begin_write(to_json(study).into_bytes())
  io.make_folders(folder)
  @file.finish_write(path)
  @saved = study
}

// Fails with `changed` if another program has changed the file.
pub fn Store.check(self, folder: Path) {
  proved require @holds(@saved)

  // It only succeeds if it has just found the file as this run left it.
  claim if succeeds {
    any file_changes.snapshot(_, _) returned found { found.bytes == @file.contents }
  }

  claim never uses files except [file_changes.snapshot]

  path: Path = "{folder}/study.json"
  if not @file.is_own(file_changes.snapshot(path).bytes) { fail io.error(path, :changed) }
}

// Whether this is the study that was last read or written. It doesn't look at the file again.
pub fn Store.holds(self, study: Study) -> Bool { study == @saved and @file.attempted is none }
