// Reads the player's accusation, and judges it.
import unicode
import ./riders { Rider }

// Returns the one rider whom the line names, by name, jersey color or a lone initial.
pub fn read(line: [u8]) -> Rider? {
  lower = line.utf8_lossy().lower_ascii()
  letters = only_letters(lower)
  words = letters.words().list()

  // This keeps control characters, or the up arrow's ESC [ A would be Ada's initial.
  bare = unicode.trim_where(lower, c => c.is_space() or unicode.is_punctuation_or_symbol(c))
  named = Rider.all.filter(rider => {
    words.has(rider.name) or words.has(rider.color) or bare == rider.name[..1]
  })

  [accused] = named else return none
  accused
}

// Returns the text with a space in place of all that isn't a letter.
fn only_letters(text: Str) -> Text {
  var letters = ""
  for c in text.chars {
    letters.push_char(if unicode.is_letter(c) { c } else { ' ' })
  }

  letters
}

pub type Verdict = caught | wronged(Rider) | no_charge

pub fn judge(accused: Rider?, cheat: Rider) -> Verdict {
  claim (result is :caught) == (accused == cheat)
  claim if result is :wronged(rider) { accused == rider and rider != cheat }
  claim (result is :no_charge) == (accused is none)

  rider = accused else return :no_charge
  if rider == cheat { :caught } else { :wronged(rider) }
}
