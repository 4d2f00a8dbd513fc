// Keeps a study in its folder.
import file_changes { Snapshot }
import io
import json
import ./study { Study }

// What this run knows about the study's file.
pub type Store {
  // The bytes that were last read or written, or none if there's no file.
  contents: List<u8>?,
  // What a failed save was writing. It may have reached the file all the same.
  attempted: List<u8>? = none,
  pub readonly saved: Study,
  // Whether this run has saved anything.
  pub readonly has_written: Bool = false,
}

// A folder with no study in it has an empty one. Nothing is written until that changes.
pub fn Store.open(folder: Path) -> Store {
  // A file that can't be read, or isn't a study, is never taken for an empty one.
  claim if succeeds {
    result.attempted is none
      and any file_changes.snapshot(_, _) returned found { found.bytes == result.contents }
  }

  claim if succeeds and result.contents is some(bytes) {
    json.decode_saved<Study>(bytes) == result.saved
  }

  contents = file_changes.snapshot("{folder}/study.json").bytes
  saved = if contents is some(bytes) { json.decode_saved<Study>(bytes) } else { Study.new() }
  Store { contents, saved }
}

pub fn to_json(study: Study) -> Text { json.pretty(json.encode(study)) + "\n" }

// Saves the study if it has changed. Whether it has or not, this fails with `changed`, and writes
// nothing, if another program has changed the file.
pub fn Store.save(edit self, folder: Path, study: Study) {
  claim if succeeds { @holds(study) } else { @saved == old @saved }
  claim if succeeds and not (old self).holds(study) {
    Snapshot.replace_if_unchanged returned _
      and @contents is some(bytes)
      and bytes == to_json(study).bytes
  }

  claim @has_written == (old @has_written or succeeds and not (old self).holds(study))

  // It only succeeds if it has written the file, or has just found it as this run left it.
  claim if succeeds {
    Snapshot.replace_if_unchanged returned _
      or any file_changes.snapshot(_, _) returned found { found.bytes == @contents }
  }

  // It writes this study, and only over what this run has read or tried to write itself.
  claim before Snapshot.replace_if_unchanged(expected, _, bytes, _) {
    bytes == to_json(study).bytes
      and (expected.bytes == old @contents
        or old @attempted is not none and expected.bytes == old @attempted)
  }

  // Nor does a save that fails or isn't needed let the next one replace anything else.
  claim if fails or (old self).holds(study) {
    (@contents == old @contents or old @attempted is not none and @contents == old @attempted)
      and (@attempted == old @attempted
        or @attempted is some(bytes) and bytes == to_json(study).bytes)
  } else {
    @attempted is none
  }

  path: Path = "{folder}/study.json"
  if @holds(study) {
    if file_changes.snapshot(path).bytes != @contents { fail io.error(path, :changed) }
    return
  }

  if @attempted is not none and file_changes.snapshot(path).bytes == @attempted {
    @contents = @attempted
  }

  bytes = to_json(study).into_bytes()
  @attempted = bytes
  io.make_folders(folder)
  Snapshot { bytes: @contents }.replace_if_unchanged(path, bytes)
  self = Store { contents: bytes, saved: study, has_written: true }
}

// Whether this is the study that was last read or written. Only `save` looks at the file again.
pub fn Store.holds(self, study: Study) -> Bool { study == @saved and @attempted is none }
