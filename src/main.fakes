// A fake terminal and disk, on which tests run the real main by saying `with main`. The study's
// folder is site. Time is simulated, so waiting takes no time.
import codec
import sha256
import sockets { FakeSignals }
import system { FakeDisk, FakeEnv, FakeLog, FakeStdin, FakeStdout }
import unix { FakeTerminal }

with Env = FakeEnv { vars: Map(), arguments: ["site"] },
  Fs, Disk, FileInfo, FileControl = FakeDisk.new(),
  Log = FakeLog.new(),
  Signals = FakeSignals.new(),
  Stdin = FakeStdin { input: [], stays_open: true },
  Stdout, Console = FakeStdout.new(),
  Terminal = FakeTerminal.new()

pub fn saved_layers() -> List<Text> {
  Store.open("site").saved.layers.map(layer => Text(layer.name))
}

// Returns the study in a file of the folder, or none if it doesn't hold one.
pub fn study_in(name: Str) -> Study? {
  json.decode_saved<Study>(try Fs.files.get("site/{name}")) catch _ { return none }
}

// Returns the SHA-256 of a file in the folder.
pub fn digest_of(name: Str) -> Text { codec.hex(sha256.sha256(io.read("site/{name}"))) }
