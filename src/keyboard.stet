// Keeps a key that's pressed with Alt from being read as Esc.
//
// A terminal sends Alt as an Esc before the key. term_ui knows that, except where the key is Esc
// itself, or a sequence that it doesn't know. Alt does nothing with those, so they're dropped.
import screen_io { ScreenIo }
import extra/tui

const paste_end = "\x1b[201~"

pub data AltFilter {}

pub AltFilter is ScreenIo {
  forward size, palette, is_full_screen, hold, release, draw, write, wait_for_resize, suspend

  fn read(self, max_bytes: Size) -> ScreenIo.read {
    answer = ScreenIo.read(max_bytes)
    if answer is :bytes(typed) { :bytes(without_alt_escapes(typed)) } else { answer }
  }
}

// Drops each key that starts with Esc and has Alt's Esc before it. A key's bytes arrive together.
fn without_alt_escapes(typed: [u8]) -> List<u8> {
  var kept = List<u8>(), rest = typed
  while rest.find_bytes("\x1b\x1b") is some(at) {
    kept.extend(rest[..at])
    rest = after_first_key(rest[at + 1..])
  }

  kept.extend(rest)
  kept
}

// The marks around a paste aren't keys, so they stay.
fn after_first_key(typed: [u8]) -> [u8] {
  var parser = tui.InputParser.new(typed.size)
  parser.push(typed)
  parser.flush()
  if typed.starts_with(paste_end) or parser.next() is none { return typed }
  typed[parser.last_bytes().size..]
}
