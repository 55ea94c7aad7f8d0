// A menu searches for exactly what's typed into it. This stands between it and the terminal, so
// that a case number that's pasted with a dash finds its case.
import screen_io { ScreenIo }
import extra/prompt
import ./commands

// A menu reads the terminal from several tasks, so the keys are kept behind a port of their own.
port Keys {
  receive(bytes: [u8])
  next(max_bytes: Size) -> List<u8>?
}

// A character can arrive a byte at a time, so its first bytes wait in `partial`.
shared type KeyBuffer { partial: List<u8> = [], ready: List<u8> = [] }

KeyBuffer is Keys {
  fn receive(edit self, bytes: [u8]) {
    @partial.extend(bytes)
    rest = @partial.split_off(@partial.trim_partial_char().size)
    whole = replace(edit @partial, rest)
    @ready.extend(commands.with_hyphens(whole.utf8_lossy()))
  }

  fn next(edit self, max_bytes: Size) -> List<u8>? {
    if @ready.is_empty() { return none }
    rest = @ready.split_off(min(max_bytes, @ready.size))
    replace(edit @ready, rest)
  }
}

type BufferedScreen {}

BufferedScreen is ScreenIo {
  forward size, palette, is_full_screen, hold, release, draw, write, wait_for_resize, suspend

  fn read(self, max_bytes: Size) -> ScreenIo.read {
    loop {
      if Keys.next(max_bytes) is some(bytes) { return :bytes(bytes) }
      match ScreenIo.read(max_bytes) {
        :bytes(bytes) => Keys.receive(bytes)
        other => return other
      }
    }
  }
}

// Asks for a choice, as `menu.select` does.
pub fn select(edit menu: prompt.Menu) -> Size? {
  with Keys = KeyBuffer {}, ScreenIo = BufferedScreen {} { menu.select() }
}
