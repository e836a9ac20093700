import ./names { own_name, six_names }

test "a rider is accused by name or color, whatever the capitals and punctuation" {
  rider = each(Rider.all)
  line = each(
    "{own_name(rider)}",
    "  {own_name(rider).upper_ascii()} ",
    "{rider.color}",
    "{own_name(rider)}, {rider.color}",
    "{own_name(rider)}! {own_name(rider)}!",
  )

  expect read(line, Names()) == :accuses(rider)
}

test "a sentence accuses nobody, however friendly" {
  rider = each(Rider.all)
  line = each(
    "J'accuse {own_name(rider)}! What a cheat.",
    "it’s {rider.name}, in {rider.color}",
    "{own_name(rider)}’s the cheat",
  )

  expect read(line, Names()) == :stray
}

test "a line that names nobody, or two riders, accuses nobody" {
  expect read(each("", " ", "z", "a cheat", "adam", "ada or bas", "ada in green", "a b"), Names())
    == :stray
  expect read([0xff, 0xfe], Names()) == :stray
}

test "any punctuation ends a name, and a letter with an accent doesn't" {
  expect read(each("Ada’", "“Ada”", "¡Ada!", "Ada\u{a0}", "“A”"), Names()) == :accuses(:ada)
  expect read(each("Ada… or Bas", "Ada’s too tired, and so is Bas", "ada—bas", "Adaé"), Names())
    == :stray
}

// A player who tries to scroll back with the keyboard types these.
test "a cursor key isn't an initial" {
  key = each("\u{1b}[A", "\u{1b}[B", "\u{1b}[C", "\u{1b}[D", "\u{1b}[F", "\u{1b}[1;2A", "\u{1b}b")
  expect read(key, Names()) == :stray
  expect read("{key} eli", Names()) == :accuses(:eli)
}

test "a cursor key doesn't swallow the name that's typed after it" {
  (up, left) = ("\u{1b}[A", "\u{1b}[D")
  expect read("Ada{left}{left}{left}Eli", Names()) == :stray
  expect read("{up}Ada or Bas", Names()) == :stray
  expect read("{up}Eli", Names()) == :accuses(:eli)
}

test "an initial has to stand alone" {
  expect read(each("a1", "1 a 2", "b 4", "e e", "e, Eli"), Names()) == :stray
}

type Word = name(Rider) | color(Rider) | other

fn spelled(word: Word, other: Str) -> Text {
  match word {
    :name(rider) => own_name(rider)
    :color(rider) => rider.color
    :other => other
  }
}

test "a line accuses a rider just when it names them and says nothing else" (words: List<Word>) {
  gap = each(" ", ", ", "/", "… ", "’ ", "’s ")
  line = words.map(word => spelled(word, other: "perhaps"))
  for rider in Rider.all {
    mentions = words.count(word => word == :name(rider) or word == :color(rider))
    has_stray_s = gap == "’s " and words.size > 1
    expect (read(line.join(gap), Names()) == :accuses(rider))
      == (mentions > 0 and mentions == words.size and not has_stray_s)
  }
}

// A letter, a number or an accent, in any script, or a byte that isn't UTF-8 and may be any of
// them.
type Stray = letter(u8) | digit(u8) | foreign(u8) | undecodable(u8)

const foreign: List<Text> = ["é", "не", "不", "٣", "²", "Ⅳ", "\u{301}"]

fn Stray.bytes(self) -> List<u8> {
  match self {
    :letter(n) => ['a' + n % 26]
    :digit(n) => ['0' + n % 10]
    :foreign(n) => copy foreign[Int(n) % foreign.size].bytes
    :undecodable(n) => [0xf8 + n % 8]
  }
}

test "nobody is accused by a line with anything else in its words" (
  rider: Rider,
  first: Stray,
  more: List<Stray>,
) {
  named = each("{own_name(rider)}", "{rider.color}", "{own_name(rider)}, {rider.color}")
  gap = each("", " ", ", ", "’", "\u{1b}[D")
  strays = ([first] + more).flat_map(stray => stray.bytes())
  if strays.utf8() is some(word) and (word == rider.name or word == rider.color) { return }
  expect read(concat([strays, gap, named]), Names()) == :stray
  expect read(concat([named, gap, strays]), Names()) == :stray
}

test "a lone letter accuses a rider just when it's their initial, and could mean nobody else" {
  letter = "{Char(u8(each(97..=122)))}"
  meant = Rider.all.filter(rider => rider.name[..1] == letter or rider.color[..1] == letter)
  line = each("{letter}", " {letter.upper_ascii()}. ")
  for rider in Rider.all {
    expect (read(line, Names()) == :accuses(rider))
      == (rider.name[..1] == letter and meant == [rider])
  }
}

// What each key sends after its escape. Terminals differ, and so do Ctrl and Alt with an arrow.
table Keystroke | code: Str {
  up            | "[A"
  down          | "[B"
  right         | "[C"
  left          | "[D"
  end           | "[F"
  home          | "OH"
  other_right   | "OC"
  ctrl_left     | "[1;5D"
  alt_left      | "b"
  alt_right     | "f"
  page_up       | "[5~"
  console_f1    | "[[A"
}

fn pressed(keys: [Keystroke]) -> Text { keys.map(key => "\u{1b}{key.code}").join("") }

// "Or" would make Cor out of the right arrow's C.
test "keys pressed before or after any word don't change who is accused" (
  typed: List<(List<Keystroke>, Word, List<Keystroke>)>,
) {
  var plain = "", with_keys = ""
  for (before, word, after) in typed {
    text = spelled(word, other: "or")
    plain.add("{text} ")
    with_keys.add("{pressed(before)}{text}{pressed(after)} ")
  }

  expect read(with_keys, Names()) == read(plain, Names())
}

test "any key, even Escape itself, keeps two names apart and accuses nobody alone" {
  key = "\u{1b}{each(Keystroke.all.map(key => "{key.code}") + [""])}"
  rider = each(Rider.all)
  name = each("{own_name(rider)}", "{rider.name}", "{rider.color}")
  expect read(key, Names()) == :stray
  expect read("{key}{name}", Names()) == :accuses(rider)
  expect (read("Dot{key}{name}", Names()) == :stray) == (rider != :dot)
}

test "no line can crash the reader" (line: List<u8>) {
  _ = (read(line, Names()), read_choice(line, Names()))
}

fn each_typing_of(word: Str) -> Text {
  each("{word}", " {word.upper_ascii()}!\t", "“{word}…”", "\u{1b}[A{word}")
}

test "a choice is read whatever the capitals, spaces and punctuation, and accuses nobody" {
  choice = each(Choice.all)
  line = each_typing_of(choice.name)
  expect read_choice(line, Names()) == choice and read(line, Names()) == :stray
}

test "again is read whatever the capitals, spaces and punctuation, and isn't a choice" {
  line = each_typing_of("again")
  expect read(line, Names()) == :again and read_choice(line, Names()) == none
}

test "a command has to be the line's one word" {
  word = each("again", "replay", "next", "stop")
  line =
    each("{word} Eli", "{word} {word}", "{word} 2", "{word}é", "don't {word}", "{word[..1]}", "")
  for typed in [copy line.bytes, concat([word, [' ', 0xff]])] {
    expect read(typed, Names()) != :again and read_choice(typed, Names()) == none
  }
}

test "a rider is accused by their new name, and a replaced name accuses nobody" {
  names = Names.parse(six_names)
  expect read(each("marta", " MARTA! ", "m", "black", "Marta, black"), names) == :accuses(:eli)
  expect read(each("eli", "e", "mar", "Eli, black", "Marta Eli", "Marta Jo"), names) == :stray
}

test "a name that has moved to another jersey accuses its new wearer" {
  expect read(each("eli", "e", "Eli, yellow"), Names.parse("Eli,Jo,Kim,Luis,Ada")) == :accuses(:ada)
}

test "an initial accuses nobody if another rider's name or color begins with it" {
  (list, letter) = each(
    ("Marta,Mark", "m"),
    ("Eve", "e"),
    ("Gus", "g"),
    ("Jo,Kim,Pia", "p"),
    ("Jo,Kim,Luis,Bo", "b"),
    ("Jo", "y"),
  )

  expect read(letter, Names.parse(list)) == :stray
  expect read("g", Names.parse("Jo,Gus")) == :accuses(:bas)
}

test "a name that begins or ends another accuses its own rider, unless it's on the other's jersey" {
  names = Names.parse("Mar,Marta,Ta,Mart,Ma")
  (line, rider) = each(
    ("mar, yellow", Rider.ada),
    ("marta", Rider.bas),
    ("ta", Rider.cor),
    ("mart", Rider.dot),
    ("ma", Rider.eli),
  )
  expect read(line, names) == :accuses(rider)
  expect read("mar", names) == :shared_name(:ada)
}

test "a name that's on another jersey is known for one only when the line has nothing else" {
  names = Names.parse("Jo,Elias,Marta,Mark")
  alone = each("Eli", " “eli” ", "ELI, eli!", "\u{1b}[AEli")
  expect read(alone, names) == :shared_name(:eli)

  stray = each("", "e", "mar", "Eli, green", "Eli Elias", "Eli 2", "not Eli")
  expect read(stray, names) == :stray
  expect read(concat(["Eli ", [0xff]]), names) == :stray
}

test "a key before a new name doesn't change who is accused, though they share letters" {
  names = Names.parse("Ben,Enzo,Otto,Fred,Oh,Olga")
  key = "\u{1b}{each(Keystroke.all.map(key => "{key.code}") + [""])}"
  rider = each(Rider.all)
  name = names.of(rider)
  expect read(key, names) == :stray

  // Escape and then "OH" is just what the Home key sends.
  line = key + each(name, name.lower_ascii(), name.upper_ascii())
  expect read(line, names) == if line == pressed([:home]) { :stray } else { :accuses(rider) }
}

test "a key that could be part of one name, or come before another, accuses nobody" {
  names = Names.parse("Bella,Ella,Omar,Mar,Lack")
  expect read("\u{1b}{each("bella", "Omar", "black")}", names) == :stray
  expect read("\u{1b}Bella", names) == :accuses(:ada)
    and read("\u{1b}bElla", names) == :accuses(:bas)
}

// These are Escape and Bjorn's jersey, and Alt-Right and Randy's.
test "a key doesn't turn a jersey's letters into another rider's name" {
  expect read("\u{1b}{each("bjo", "fran")}", Names.parse("Jo,Bjorn,Fran,Randy")) == :stray
}

// These are few and much alike, so that a list of them often clashes.
type Friend = ada | eli | eve | mar | marta | green | black | gus | bo | next | zacharia

test "a list is taken just when each rider can be accused, and then by no other's word" (
  first: Friend,
  more: List<Friend>,
) {
  given = ([first] + more).first_items(6).map(friend => "{friend.name}")
  words = given + Rider.all[given.size..].map(rider => "{rider.name}")
  is_usable = words.all(word => {
    Rider.all.count(rider => word == words[Int(rider)] or word == rider.color) == 1
  })

  names = Names.parse(given.join(",")) catch _ {
    expect not is_usable
    return
  }

  expect is_usable
  for word in words + Friend.all.map(friend => "{friend.name}") {
    owner = Rider.all.first_where(rider => word == words[Int(rider)] or word == rider.color)
    is_shared = word.size == 3 and words.any(other => other != word and other.starts_with(word))
    expect read(word, names) == match owner {
      some(rider) if is_shared => :shared_name(rider)
      some(rider) => :accuses(rider)
      none => :stray
    }
  }

  for rider in Rider.all {
    expect read(rider.color, names) == :accuses(rider)
    expect read("{words[Int(rider)]}, {rider.color}", names) == :accuses(rider)
  }
}
