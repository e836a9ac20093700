// Reads what the player types, at the question or at a tour's choice, and judges an accusation.
import unicode
import ./keyboard
import ./names { Names }
import ./riders { Rider }

// What a line means at the question.
pub type Answer =
  | accuses(Rider)      // by their name, their jersey color or a lone initial
  | shared_name(Rider)  // It has only this rider's name, which another jersey reads too.
  | again               // It asks for a second look.
  | stray

pub fn read(line: [u8], names: Names) -> Answer {
  // Bytes that can't be decoded might be a word.
  typed = line.utf8() else return :stray
  spaced = as_words(typed, names) else return :stray
  words = spaced.words().list()

  // No name is as short as an initial.
  if words is [word] and word.size == 1 { by_initial(typed, names) } else { by_words(words, names) }
}

// What a line can ask for after a stage's verdict.
pub type Choice = replay | next | stop

// Returns the choice that is the line's one word, even if a rider has that name.
pub fn read_choice(line: [u8], names: Names) -> Choice? {
  spaced = try as_words(try line.utf8(), names)
  Choice.from_name(spaced.trim())
}

fn by_words(words: [Str], names: Names) -> Answer {
  // A rider is accused just when there's a word, and every word is their name or color, unless
  // there's only their name and another jersey reads it.
  claim every rider: Rider {
    (result == :accuses(rider))
      == (words.size > 0
        and words.all(word => word == names.word(rider) or word == rider.color)
        and not (words.all(word => word == names.word(rider))
          and Rider.all.any(
            other => other != rider and names.jersey_word(other) == names.word(rider)
          )))
  }

  // The letters on a rider's jersey never accuse a different rider.
  claim every wearer: Rider {
    if words.all(word => word == names.jersey_word(wearer)) and result is :accuses(accused) {
      accused == wearer
    }
  }

  if words.is_empty() { return :stray }
  named = Rider.all.first_where(
    rider => words.all(word => word == names.word(rider) or word == rider.color)
  )

  match named {
    some(rider) if is_shared_name(words, rider, names) => :shared_name(rider)
    some(rider) => :accuses(rider)
    none if words is ["again"] => :again
    none => :stray
  }
}

fn is_shared_name(words: [Str], rider: Rider, names: Names) -> Bool {
  names.is_on_another_jersey(rider) and words.all(word => word == names.word(rider))
}

fn by_initial(typed: Str, names: Names) -> Answer {
  // This keeps control characters, so an initial with a cursor key isn't alone.
  bare = unicode
    .trim_where(typed, c => c.is_space() or unicode.is_punctuation_or_symbol(c))
    .lower_ascii()

  // It has to fit just one rider, so "b" won't do when it could be Bas, blue or black.
  meant = Rider.all.filter(rider => bare == names.word(rider)[..1] or bare == rider.color[..1])
  if meant is [rider] and bare == names.word(rider)[..1] { :accuses(rider) } else { :stray }
}

// Returns the words in lower case, with only spaces around them.
fn as_words(typed: Str, names: Names) -> Text? {
  text = try keyboard.without_keys(typed, word => means_rider(word, names))
  only_words(text.lower_ascii())
}

// Whether a player could mean a rider by this word: it's a name, a color or a jersey's letters.
fn means_rider(word: Str, names: Names) -> Bool {
  Rider.all.any(
    rider => word == names.word(rider) or word == rider.color or word == names.jersey_word(rider)
  )
}

// Returns the text with a space in place of all that isn't part of a word.
fn only_words(text: Str) -> Text {
  var spaced = ""
  for c in text.chars {
    spaced.push_char(if is_in_word(c) { c } else { ' ' })
  }

  spaced
}

// Words are made of letters, the marks that accent them, and numbers.
fn is_in_word(c: Char) -> Bool { unicode.category(c).label[0] is 'L' | 'M' | 'N' }

pub type Verdict = caught | wronged(Rider) | no_charge

pub fn judge(accused: Rider?, cheat: Rider) -> Verdict {
  claim (result is :caught) == (accused == cheat)
  claim if result is :wronged(rider) { accused == rider and rider != cheat }
  claim (result is :no_charge) == (accused is none)

  rider = accused else return :no_charge
  if rider == cheat { :caught } else { :wronged(rider) }
}
