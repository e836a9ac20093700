// Takes a terminal's key codes out of a typed line.
//
// A cursor key arrives as an escape and a code, whose last letter would run into the next word.
// Escape and then a word can also look like a code: "bella" is Alt-Left and "ella" too.

// Returns the text with a space in place of each key. `is_known` is given a word in lower case, and
// says whether the player could have meant it. Returns none if a key can be read in two ways that
// each leave such a word.
pub fn without_keys(text: Str, is_known: fn(Str) -> Bool) -> Text? {
  pieces = text.split('\u{1b}').list()
  var rest: Text = pieces[0]
  for piece in pieces[1..] {
    start = try typing_start(piece, is_known)
    rest.add(" {piece[start..]}")
  }

  rest
}

const letters = ascii_set_where(c => c is 'A'..='Z' | 'a'..='z')

// Where the player's own typing starts, after an escape.
fn typing_start(piece: Str, is_known: fn(Str) -> Bool) -> Int? {
  size = key_code_size(piece)
  word = piece[..piece.bytes.skip(0, letters)]
  if not (0 < size < word.size and could_be_meant(word, is_known)) { return size }
  if could_be_meant(word[size..], is_known) { none } else { 0 }
}

// A known word wasn't typed whole if it has a capital in the middle, as "bElla" does. That shows
// where a key's code ended.
fn could_be_meant(word: Str, is_known: fn(Str) -> Bool) -> Bool {
  lower = word.lower_ascii()
  (word[1..] == lower[1..] or word == word.upper_ascii()) and is_known(lower)
}

const key_parameters = ascii_set("[;0123456789")

// How many of the bytes that follow an escape could have been sent by the same key.
fn key_code_size(piece: Str) -> Int {
  match piece.bytes {
    ['[' | 'O', ..] => {
      end = piece.bytes.skip(1, key_parameters)
      if piece.get(end) is some('A'..='Z') { end + 1 } else { end }
    }
    ['b' | 'f', ..] => 1  // Alt with an arrow sends one of these letters.
    else => 0
  }
}

test "a key becomes a space, and takes no letter from a word that's known" {
  (typed, left) = each(
    ("up\u{1b}[Adown", "up down"),
    ("\u{1b}[1;5Dword", " word"),
    ("\u{1b}bella", " bella"),
    ("\u{1b}bElla", " Ella"),
    ("\u{1b}bother", " other"),
  )

  expect without_keys(typed, word => word == "bella") == left
}

expect without_keys("\u{1b}bella", word => word == "bella" or word == "ella") == none
