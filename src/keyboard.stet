// Keeps Esc apart from the key that's typed after it.
//
// Even with Alt turned off, term_ui takes Esc, ] and a digit for the start of a terminal's reply,
// and drops them. This program asks for no reply, so those are always keys.
import screen_io { ScreenIo }

// This is Ctrl-Space, which does nothing anywhere in the program.
const spacer: u8 = 0

// Passes on what the terminal sends, with a spacer after each Esc that doesn't begin a key.
pub data Keyboard {}

pub Keyboard is ScreenIo {
  forward size, palette, is_full_screen, hold, release, draw, write, wait_for_resize, suspend

  fn read(self, max_bytes: Size) -> ScreenIo.read {
    // Half of the room is left for spacers.
    match ScreenIo.read(max_bytes.ceil_div(2)) {
      :bytes(typed) => :bytes(Spacing.space_out(typed))
      other => other
    }
  }
}

// Esc may be the last byte of one read, so this remembers it until the next.
port Spacing {
  space_out(typed: [u8]) -> List<u8>
}

shared type Spacer { follows_escape: Bool = false }

default Spacing = Spacer {}

Spacer is Spacing {
  fn space_out(edit self, typed: [u8]) -> List<u8> {
    var spaced = List<u8>()
    for byte in typed {
      if @follows_escape and byte is not '[' | 'O' { spaced.push(spacer) }
      spaced.push(byte)
      @follows_escape = byte == '\x1b'
    }

    spaced
  }
}
