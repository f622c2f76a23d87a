// Tests what Alt does, from the bytes that a terminal sends to the screen.
import server/scenarios
import ./main
import ./window_helpers { open_example, saved, screen_after }

test "Alt-Esc is dropped, and the keys and pastes around it are kept" {
  (typed, kept) = each(
    ("a\x1b", "a\x1b"),
    ("a\x1b\x1b", "a"),
    ("\x1b\x1b\x1b", "\x1b"),
    ("a\x1b\x1b[Gb\x1bb", "ab\x1bb"),
    // These may be Esc and then Alt-D or Alt-Delete, so no command may be left.
    ("\x1b\x1bd", ""),
    ("\x1b\x1b\x1b[3~", ""),
    ("\x1b\x1b[200~ud", "\x1b[200~ud"),
    ("\x1b\x1b[200~ud\x1b\x1b[201~", "\x1b[200~ud\x1b[201~"),
  )
  expect without_alt_escapes(typed) == kept.bytes
}

test "any bytes can be filtered" (choices: List<u8>) {
  alphabet = "\x1b\x1b\x1b[O]P201;~dé".bytes
  typed = choices.map(choice => alphabet[choice % alphabet.size])
  expect not without_alt_escapes(typed).contains("\x1b\x1b")
}

const escape = "\x1b"

// A terminal sends Alt with a key as Esc and then that key.
fn alt(key: Str) -> Text { escape + key }

test "the word keys don't close a form or a list, so what follows isn't a command" with scenarios {
  scenarios.run(main.main, autostart: false, () => {
    app = open_example()
    expect screen_after(app, "l\r\x15died 1840\rjj\r\x1521").contains("died 1840")
    corrected = saved()
    expect screen_after(app, alt("b") + "under ").contains("Says  under 21")
    for key in ["d", "f"] { expect screen_after(app, alt(key)).contains("Says  under  ") }

    closed = screen_after(app, escape)
    expect not closed.contains("Esc cancel") and closed.contains("father Thomas")
    expect closed.contains(`"under twenty-one"`) and closed.contains("died 1840")
    for key in ["d", "u", "x", "q"] { expect screen_after(app, alt(key)) == closed }
    expect screen_after(app, "m" + alt("b")).contains("The mother of William")
    expect saved() == corrected
  })
}

// Each is as it's sent without Alt.
const word_keys: List<Text> = ["b", "f", "d", "\x7f", "\x1b[C", "\x1b[D"]

// Some terminals put Esc before any key, and others put a 3 in the sequence of one like Delete.
fn other_alt_keys() -> List<Text> {
  var plain = List.filled_by(128, code => "{Char(u8(code))}") + ["é", "\x1bOM"]
  var marked: List<Text> = ["\x1b[13;3u", "\x1b[27;3u"]
  for letter in "ABEFGHZ".chars {
    plain.push("\x1b[{letter}")
    marked.push("\x1b[1;3{letter}")
  }

  for number in [2, 3, 5, 6, 20] {
    plain.push("\x1b[{number}~")
    marked.push("\x1b[{number};3~")
  }

  plain.filter(key => not word_keys.has(key)).map(key => alt(key)) + marked
}

test "with Alt, a key edits by a word where I'm typing, or else does nothing" with scenarios {
  set_time_limit(120s)
  scenarios.run(main.main, autostart: false, () => {
    typing: List<Text> = ["\r", "S\r", "mann h"]
    opening = each(typing + ["", "d", "du", "w", "c", "?", "D"])
    app = open_example()
    before = screen_after(app, "jjl" + opening)
    file = saved()
    for key in other_alt_keys() { expect (key, screen_after(app, key)) == (key, before) }
    for key in word_keys {
      after = screen_after(app, alt(key))
      expect if typing.has(opening) { after.contains("Esc cancel") } else { after == before }
    }

    expect saved() == file and app.exit_code() is none
    expect screen_after(app, escape).contains("William Hartley · mother")
    expect screen_after(app, "p").contains("New person")
  })
}
