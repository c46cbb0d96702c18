// Makes Esc a key of its own, however soon the next one follows.
//
// A terminal sends Alt and a key as Esc and that key, so term_ui reads a quick pair as one. Its
// `uses_alt: false` would part every pair, and Alt-d would then delete a question. This parts only
// those that mean nothing here, by putting something that term_ui ignores between them.
import screen_io { ScreenIo }

const escape = "\x1b"
const paste_start = "\x1b[200~"
const paste_end = "\x1b[201~"

// This says that the window has the focus. It's harmless if term_ui has already taken the Esc, so
// nothing here depends on timing.
const separator = "\x1b[I"

// After an Esc, these begin a special key, or are Alt-b, Alt-f, Alt-d and Alt-Backspace.
const joins_escape = ascii_set("[Obfd\x7f")

// `recent` is the last few bytes, since a key's may be split between reads.
pub type Input { recent: List<u8> = [], is_in_paste: Bool = false }

pub fn Input.new() -> Input { Input {} }

fn Input.separate(edit self, bytes: [u8]) -> List<u8> {
  var separated = List<u8>()
  for byte in bytes {
    if @recent.ends_with(escape) and not joins_escape.has(byte) and not @is_in_paste {
      separated.extend(separator)
    }

    separated.push(byte)
    @recent.push(byte)
    if @recent.size > paste_start.size { _ = @recent.remove(0) }
    if @recent == paste_start { @is_in_paste = true }
    if @recent == paste_end { @is_in_paste = false }
  }

  separated
}

pub shared port Keyboard = Input { separate }

pub data SeparateEscape {}

pub SeparateEscape is ScreenIo {
  forward size, palette, is_full_screen, hold, release, draw, write, wait_for_resize, suspend

  fn read(self, max_bytes: Size) -> ScreenIo.read {
    answer = ScreenIo.read(max_bytes)
    if answer is :bytes(bytes) { :bytes(Keyboard.separate(bytes)) } else { answer }
  }
}

test "a paste is left as it is, and an Esc after it is parted again" {
  var input = Input()
  paste = "{paste_start}a{escape}0{paste_end}"
  expect input.separate("{paste}{escape}0") == "{paste}{escape}{separator}0"
}
