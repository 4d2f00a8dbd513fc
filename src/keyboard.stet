// Keeps Esc apart from the key that's typed after it.
//
// A terminal starts many things with Esc, so term_ui reads Esc and a quick next key together. What
// it takes them for depends on that key, and each case has its own remedy here.
//
//   The next key   Is taken for                 The remedy
//   most keys      Alt with that key            `ui_options` turns Alt off
//   ], P and such  a terminal's reply           `Keyboard` puts a spacer between the two
//   [ or O         the start of an arrow key    `begins_with_escape` lets the Esc cancel anyway
//
// A spacer can't help in the last case, since it would break up the real arrows too.
import screen_io { ScreenIo }
import extra/term_ui as ui
import extra/tui

pub fn ui_options() -> ui.Options { ui.Options { uses_alt: false } }

// Whether this event is Esc, or could be Esc run together with [ or O and one of this program's
// keys.
pub fn begins_with_escape(event: tui.Event) -> Bool {
  match event {
    :key(:escape, :plain) => true
    // Even with Alt turned off, this is what term_ui reports if no third key follows.
    :key(:char('[' | 'O'), :alt) => true
    :key(:up | :down | :left | :right, :shift) => true  // Esc, [ and a letter from a to d
    :key(:function(3), :plain) => true                  // Esc, [ and R
    :unknown(bytes) => bytes.starts_with("\x1b")
    else => false
  }
}

// This is Ctrl-Space, which does nothing anywhere in the program.
const spacer: u8 = 0

// Passes on what the terminal sends, with a spacer after each Esc that doesn't begin a key.
// Without it, term_ui drops Esc, ] and a digit as a reply, though this program asks for none.
pub data Keyboard {}

pub Keyboard is ScreenIo {
  forward size, palette, is_full_screen, hold, release, draw, write, wait_for_resize, suspend

  fn read(self, max_bytes: Size) -> ScreenIo.read {
    // Half of the room is left for spacers.
    match ScreenIo.read(max_bytes.ceil_div(2)) {
      :bytes(typed) => :bytes(Spacing.space_out(typed))
      other => other
    }
  }
}

// Esc may be the last byte of one read, so this remembers it until the next.
port Spacing {
  space_out(typed: [u8]) -> List<u8>
}

shared type Spacer { follows_escape: Bool = false }

default Spacing = Spacer {}

Spacer is Spacing {
  fn space_out(edit self, typed: [u8]) -> List<u8> {
    var spaced = List<u8>()
    for byte in typed {
      if @follows_escape and byte is not '[' | 'O' { spaced.push(spacer) }
      spaced.push(byte)
      @follows_escape = byte == '\x1b'
    }

    spaced
  }
}
