// Tells whether a file is still this run's, and replaces it only if it is.
import file_changes { Snapshot }

// What this run knows about a file.
pub type OwnFile {
  // The bytes that were last read or written, or none if there's no file.
  pub readonly contents: List<u8>?,
  // What a write is writing. If that fails, it may have reached the file all the same.
  pub readonly attempted: List<u8>? = none,
}

pub fn OwnFile.new(take contents: List<u8>?) -> OwnFile { OwnFile { contents } }

// Whether what was found in the file is this run's. For a file that's missing, `found` is none.
pub fn OwnFile.is_own(self, found: List<u8>?) -> Bool {
  found == @contents or found is not none and found == @attempted
}

// Returns whether what was found is this run's. If so, the next write may replace it.
pub fn OwnFile.recognize(edit self, found: List<u8>?) -> Bool {
  if not @is_own(found) { return false }
  @contents = found
  true
}

// From here until `finish_write` succeeds, the file may have either its old bytes or these.
pub fn OwnFile.begin_write(edit self, take bytes: List<u8>) { @attempted = bytes }

// Fails with `changed`, and writes nothing, if something else has changed the file.
pub fn OwnFile.finish_write(edit self, path: Path) {
  proved require @attempted is not none

  bytes = @attempted else panic("no write was begun")
  Snapshot { bytes: copy @contents }.replace_if_unchanged(path, bytes)
  @contents = @attempted.take()
}
