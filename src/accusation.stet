// Reads the player's accusation, and judges it. A tour's commands are read in the same way.
import unicode
import ./keyboard
import ./names { Names }
import ./riders { Rider }

// Returns the rider whom the line accuses, by their name, their jersey color or a lone initial.
pub fn read(line: [u8], names: Names) -> Rider? {
  // Bytes that can't be decoded might be a word.
  typed = try line.utf8()
  spaced = try as_words(typed, names)
  named_by(spaced.words().list(), names) else by_initial(typed.lower_ascii(), names)
}

// Returns the rider whose name is all that the line has, if another jersey reads that name too.
pub fn read_shared_name(line: [u8], names: Names) -> Rider? {
  spaced = try as_words(try line.utf8(), names)
  shared_name(spaced.words().list(), names)
}

pub type Command = again | replay | next | stop

// Returns the command that is the line's one word.
pub fn read_command(line: [u8], names: Names) -> Command? {
  spaced = try as_words(try line.utf8(), names)
  Command.from_name(spaced.trim())
}

// Returns the words in lower case, with only spaces around them.
fn as_words(typed: Str, names: Names) -> Text? {
  text = try keyboard.without_keys(typed, word => means_rider(word, names))
  only_words(text.lower_ascii())
}

fn named_by(words: [Str], names: Names) -> Rider? {
  // A rider is accused just when there's a word, and every word is their name or color, unless
  // there's only their name and another jersey reads it.
  claim every rider: Rider {
    (result == rider)
      == (words.size > 0
        and words.all(word => word == names.word(rider) or word == rider.color)
        and not (words.all(word => word == names.word(rider))
          and Rider.all.any(
            other => other != rider and names.jersey_word(other) == names.word(rider)
          )))
  }

  // The letters on a rider's jersey never accuse a different rider.
  claim every wearer: Rider {
    if words.all(word => word == names.jersey_word(wearer)) { result is none or result == wearer }
  }

  if words.is_empty() or shared_name(words, names) is not none { return none }
  Rider.all.first_where(
    rider => words.all(word => word == names.word(rider) or word == rider.color)
  )
}

fn shared_name(words: [Str], names: Names) -> Rider? {
  if words.is_empty() { return none }
  Rider.all.first_where(
    rider => names.is_on_another_jersey(rider) and words.all(word => word == names.word(rider))
  )
}

fn by_initial(text: Str, names: Names) -> Rider? {
  // This keeps control characters, or the up arrow's ESC [ A would be Ada's initial.
  bare = unicode.trim_where(text, c => c.is_space() or unicode.is_punctuation_or_symbol(c))

  // It has to fit just one rider, so "b" won't do when it could be Bas, blue or black.
  meant = Rider.all.filter(rider => bare == names.word(rider)[..1] or bare == rider.color[..1])
  if meant is [rider] and bare == names.word(rider)[..1] { rider } else { none }
}

// Whether a player could mean a rider by this word: it's a name, a color or a jersey's letters.
fn means_rider(word: Str, names: Names) -> Bool {
  Rider.all.any(
    rider => word == names.word(rider) or word == rider.color or word == names.jersey_word(rider)
  )
}

// Returns the text with a space in place of all that isn't part of a word.
fn only_words(text: Str) -> Text {
  var spaced = ""
  for c in text.chars {
    spaced.push_char(if is_in_word(c) { c } else { ' ' })
  }

  spaced
}

// Words are made of letters, the marks that accent them, and numbers.
fn is_in_word(c: Char) -> Bool { unicode.category(c).label[0] is 'L' | 'M' | 'N' }

pub type Verdict = caught | wronged(Rider) | no_charge

pub fn judge(accused: Rider?, cheat: Rider) -> Verdict {
  claim (result is :caught) == (accused == cheat)
  claim if result is :wronged(rider) { accused == rider and rider != cheat }
  claim (result is :no_charge) == (accused is none)

  rider = accused else return :no_charge
  if rider == cheat { :caught } else { :wronged(rider) }
}
