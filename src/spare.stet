// Keeps a study beside study.json while that can't be saved.
import file_changes { Snapshot }
import io
import ./own_file { OwnFile }
import ./store
import ./study { Study }

// What this run knows about its own file, such as unsaved-1.json.
pub type Spare {
  // It's none until this run has had to write one.
  pub readonly name: Text? = none,
  file: OwnFile = OwnFile(none),
}

pub fn Spare.new() -> Spare { Spare {} }

// Brings this run's file up to date. If there's none yet, or something else has removed or changed
// it, this starts one under the lowest number that's free.
pub fn Spare.keep(edit self, folder: Path, study: Study) {
  spec wanted = store.to_json(study).bytes
  spec known_before = [old @file.contents, old @file.attempted]
  claim if succeeds { @holds(study) }

  // It only succeeds if it has written the study, or has just found it there.
  claim if succeeds {
    io.save_new returned _
      or Snapshot.replace_if_unchanged returned _
      or any file_changes.snapshot(_, _) returned found { found.bytes == wanted }
  }

  // It writes this study, and only under a free name or over what this run wrote itself.
  claim before io.save_new(_, bytes, _) { bytes == wanted }
  claim before Snapshot.replace_if_unchanged(expected, _, bytes, _) {
    bytes == wanted and expected.bytes is not none and known_before.has(expected.bytes)
  }

  // Nor does it let the next call replace anything else.
  claim [@file.contents, @file.attempted].all(known => {
    known is none or known == wanted or known_before.has(known)
  })

  bytes = store.to_json(study).into_bytes()
  name = @name else return @start(folder, bytes)
  path: Path = "{folder}/{name}"
  found = file_changes.snapshot(path).bytes
  if found is none or not @file.recognize(found) { return @start(folder, bytes) }
  if found == bytes and @file.attempted is none { return }

  @file.begin_write(bytes)
  @file.finish_write(path)
}

fn Spare.start(edit self, folder: Path, bytes: [u8]) {
  io.make_folders(folder)
  var number = 0
  loop {
    number += 1
    name = "unsaved-{number}.json"
    io.save_new("{folder}/{name}", bytes) catch e {
      if e.reason is :exists { continue }

      // Only this kind of failure can come after the file has got its name.
      if e.reason is :other {
        self = Spare { name }
        @file.begin_write(copy bytes)
      }

      fail e
    }

    self = Spare { name, file: OwnFile(copy bytes) }
    return
  }
}

pub spec fn Spare.holds(self, study: Study) -> Bool {
  @name is not none and @file.attempted is none and @file.contents == store.to_json(study).bytes
}
