// What the riders are called. A ride is dealt without this, so no name can change it.
import ./riders { Rider }

// `given` has the player's names in lower case, for the first so many riders.
pub type Names { given: List<Text> }
  // No rider has another's name or color.
  claim every one: Rider {
    every other: Rider {
      one == other or (@word(one) != @word(other) and @word(one) != other.color)
    }
  }

// Every rider keeps their own name.
pub fn Names.new() -> Names { Names { given: [] } }

// The name as it's printed.
pub fn Names.of(self, rider: Rider) -> Text { capitalized(@word(rider)) }

// The name as it's compared with the words of an accusation.
pub fn Names.word(self, rider: Rider) -> Str { word_among(@given, rider) }

// The letters on the rider's jersey, as they're printed.
pub fn Names.jersey(self, rider: Rider) -> Text { capitalized(@jersey_word(rider)) }

// Those letters as they're compared with the words of an accusation.
pub fn Names.jersey_word(self, rider: Rider) -> Str { @word(rider).first_bytes(3) }

// Whether someone else's jersey reads this rider's whole name, as Elias's reads Eli's.
pub fn Names.is_on_another_jersey(self, rider: Rider) -> Bool {
  Rider.all.any(other => other != rider and @jersey_word(other) == @word(rider))
}

// Just the names that the player gave, as they're printed, with commas between them.
pub fn Names.list(self) -> Text { @given.map(word => capitalized(word)).join(",") }

fn word_among(given: [Text], rider: Rider) -> Str {
  if Int(rider) < given.size { given[Int(rider)] } else { rider.name }
}

fn capitalized(word: Str) -> Text { word[..1].upper_ascii() + word[1..] }

pub type Unusable =
  | no_names
  | too_many
  | empty_name
  | not_letters(Text)
  | wrong_length(Text)
  | repeated(Text)
  | still_in_use(Rider)
  | color_of(Rider)
  | again_in_tour

pub Unusable is Shown {
  fn text(self) -> LogLine {
    match self {
      :no_names => "the list is empty, and needs one to six names with commas between them"
      :too_many => "there are more than six names, and only six riders"
      :empty_name => "a name is missing before or after a comma"
      :not_letters(name) => "{name} has something other than the letters A to Z"
      :wrong_length(name) => "{name} isn't two to eight letters long"
      :repeated(name) => "{name} is in the list twice"
      :still_in_use(rider) => "{Names().of(rider)} is still the name of the rider in {rider.color}"
      :color_of(rider) => "{rider.color} is the color of another rider's jersey"
      :again_in_tour => "Again can't ride a tour, where that word asks for a second look"
    }
  }
}

// Reads a list such as "Hanna,jo,KIM".
pub fn Names.parse(list: Str, is_tour: Bool = false) -> Names {
  if list.is_empty() { fail Unusable.no_names }
  given = list.split(',').list().map(typed => as_word(typed))
  if given.size > Rider.all.size { fail Unusable.too_many }
  for one in Rider.all {
    for other in Rider.all {
      if clash(given, one, other) is some(problem) { fail problem }
    }
  }

  // That word would accuse a rider instead of getting a second look. The tour's other words are
  // never read at the question.
  if is_tour and given.has("again") { fail Unusable.again_in_tour }
  Names { given }
}

fn as_word(typed: Str) -> Text {
  if typed.is_empty() { fail Unusable.empty_name }
  if not typed.bytes.all(byte => byte.is_letter()) { fail Unusable.not_letters(typed) }
  if not (2 <= typed.size <= 8) { fail Unusable.wrong_length(typed) }
  typed.lower_ascii()
}

// Says how the one rider's name could be taken for the other rider, if it could.
fn clash(given: [Text], one: Rider, other: Rider) -> Unusable? {
  if one == other { return none }
  word = word_among(given, one)
  if word == other.color { return :color_of(other) }
  if word != word_among(given, other) { return none }
  if Int(other) < given.size { :repeated(capitalized(word)) } else { :still_in_use(other) }
}
