// Divides a transcription into the phrases between its semicolons, and takes the notes out of them.
import scan { Scanner }
import unicode
import ./mistake { mistake }
import ./phrases

// What's written for one clue. Its notes are blank in the text, which is how a refusal quotes it.
pub data Phrase { text: Text = "", notes: List<Note> = [] }

// What's in square brackets just after a word, and how many words come before it.
pub data Note { text: Text, words_before: Size }

const marks = ascii_set(";[(")

pub fn split(text: Str) -> List<Phrase> {
  var scanner = scan.new(text)
  var found: List<Phrase> = [read_phrase(edit scanner)]
  while scanner.eat(";") { found.push(read_phrase(edit scanner)) }
  found
}

fn read_phrase(edit scanner: Scanner) -> Phrase {
  var phrase = Phrase {}, words_before = 0
  loop {
    wording = read_wording(edit scanner)
    phrase.text.add(wording)
    if scanner.peek() != '[' { return phrase }

    note = read_note(edit scanner)
    phrase.text.add(" ".repeat("[{note}]".char_count()))

    // Each wording is counted by itself, which leaves the count one short after "2y [sic] 3M".
    words = phrases.words(wording)
    words_before += words.size
    if not words.is_empty() { phrase.notes.push(Note { text: note, words_before }) }
  }
}

// Reads up to the next note or semicolon. A spouse's name is kept whole, since it may have either.
fn read_wording(edit scanner: Scanner) -> Str {
  start = scanner.offset()
  loop {
    _ = scanner.eat_until_one_of(marks)
    if scanner.peek() != '(' { return scanner.text_since(start) }
    _ = read_bracketed(edit scanner, '(', ')')
      else fail mistake("A spouse's name needs its closing ).")
  }
}

fn read_note(edit scanner: Scanner) -> Str {
  check_apart(outside: last_char(scanner.text_since(0)), inside: scanner.rest.chars.get(1))
  note = read_bracketed(edit scanner, '[', ']') else fail mistake("A note needs its closing ].")
  check_apart(outside: scanner.peek(), inside: last_char(note))
  note
}

// Reads from an opening bracket to the one that closes it, and returns what's between them.
fn read_bracketed(edit scanner: Scanner, opening: u8, closing: u8) -> Str? {
  rest = scanner.rest
  var depth = 0
  for at, byte in rest.bytes {
    if byte == opening { depth += 1 }
    if byte == closing { depth -= 1 }
    if depth == 0 {
      _ = scanner.eat(rest[..=at])
      return rest[1..at]
    }
  }

  none
}

fn last_char(text: Str) -> Char? {
  var chars = text.chars
  chars.next_back()
}

// Transcribers also bracket what's hard to read, as in "4[0]", "4[?]" or "seven[teen]", and then
// what's left is another number. Words beside a number, as in "40[widow]", are just a note.
fn check_apart(outside: Char?, inside: Char?) {
  touching = outside else return
  is_word = inside is some(char) and unicode.is_letter(char)
  if unicode.is_letter(touching) or (touching.is_digit() and not is_word) {
    fail mistake(
      "What's in brackets isn't read. Write the clue in full, then a space and the note."
    )
  }
}
