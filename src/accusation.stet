// Reads the player's accusation, and judges it. A tour's commands are read in the same way.
import unicode
import ./riders { Rider }

// Returns the rider whom the line accuses, by their name, their jersey color or a lone initial.
pub fn read(line: [u8]) -> Rider? {
  // Bytes that can't be decoded might be a word.
  typed = try line.utf8()
  spaced = as_words(typed)
  named_by(spaced.words().list()) else by_initial(typed.lower_ascii())
}

pub type Command = again | replay | next | stop

// Returns the command that is the line's one word.
pub fn read_command(line: [u8]) -> Command? { Command.from_name(as_words(try line.utf8()).trim()) }

// Returns the words in lower case, with only spaces around them.
fn as_words(typed: Str) -> Text { only_words(without_keys(typed).lower_ascii()) }

fn named_by(words: [Str]) -> Rider? {
  // A rider is accused just when there's a word, and every word is their name or color.
  claim every rider: Rider {
    (result == rider)
      == (words.size > 0 and every word in words { word == rider.name or word == rider.color })
  }

  if words.is_empty() { return none }
  Rider.all.first_where(rider => words.all(word => word == rider.name or word == rider.color))
}

fn by_initial(text: Str) -> Rider? {
  // This keeps control characters, or the up arrow's ESC [ A would be Ada's initial.
  bare = unicode.trim_where(text, c => c.is_space() or unicode.is_punctuation_or_symbol(c))
  if bare == "b" { return none }  // It could be Bas, blue or black.
  Rider.all.first_where(rider => bare == rider.name[..1])
}

// Returns the text with a space in place of each cursor key. A key arrives as an escape and a code,
// whose last letter would run into the next word.
fn without_keys(text: Str) -> Text {
  pieces = text.split('\u{1b}').list()
  var rest: Text = pieces[0]
  for piece in pieces[1..] { rest.add(" {piece[key_code_size(piece)..]}") }
  rest
}

const key_parameters = ascii_set("[;0123456789")

// How many of the bytes that follow an escape were sent by the same key.
fn key_code_size(piece: Str) -> Int {
  match piece.bytes {
    ['[' | 'O', ..] => {
      end = piece.bytes.skip(1, key_parameters)
      if piece.get(end) is some('A'..='Z') { end + 1 } else { end }
    }
    // Alt with an arrow sends one of these letters, but so does Escape and then a name.
    ['b' | 'f', ..] if not starts_with_rider(piece) => 1
    else => 0
  }
}

fn starts_with_rider(text: Str) -> Bool {
  Rider.all.any(rider => text.starts_with(rider.name) or text.starts_with(rider.color))
}

// Returns the text with a space in place of all that isn't part of a word.
fn only_words(text: Str) -> Text {
  var spaced = ""
  for c in text.chars {
    spaced.push_char(if is_in_word(c) { c } else { ' ' })
  }

  spaced
}

// Words are made of letters, the marks that accent them, and numbers.
fn is_in_word(c: Char) -> Bool { unicode.category(c).label[0] is 'L' | 'M' | 'N' }

pub type Verdict = caught | wronged(Rider) | no_charge

pub fn judge(accused: Rider?, cheat: Rider) -> Verdict {
  claim (result is :caught) == (accused == cheat)
  claim if result is :wronged(rider) { accused == rider and rider != cheat }
  claim (result is :no_charge) == (accused is none)

  rider = accused else return :no_charge
  if rider == cheat { :caught } else { :wronged(rider) }
}
