// The tests spell the riders' own names for themselves, to check what Names prints.
pub table own_name(rider: Rider) -> Str {
  :ada => "Ada"
  :bas => "Bas"
  :cor => "Cor"
  :dot => "Dot"
  :eli => "Eli"
  :fay => "Fay"
}

// Other modules' tests use these lists too. Every name in the second has eight letters.
pub const six_names = "Hanna,Jo,Kim,Luis,Marta,Noor"
pub const longest_names = "Annelies,Bernhard,Clarisse,Dominika,Emmanuel,Florence"

// A list of names that's this long, counting its commas.
pub fn list_of_size(size: Int) -> Text {
  count = (size + 1).ceil_div(9)
  letters = size - (count - 1)
  friends = longest_names.split(',').list()
  List.filled_by(count, at => "{friends[at][..(letters + at) / count]}").join(",")
}

fn called(list: Str) -> Text {
  names = Names.parse(list)
  Rider.all.map(rider => names.of(rider)).join(" ")
}

test "names go to the jerseys in order, and the riders left over keep their own" {
  expect Rider.all.map(rider => rider.color).join(" ") == "yellow green purple blue black pink"
  expect called(six_names) == "Hanna Jo Kim Luis Marta Noor"
  expect called("hANNA,jo") == "Hanna Jo Cor Dot Eli Fay"
  expect called("ZACHARIA") == "Zacharia Bas Cor Dot Eli Fay"
}

test "a list has one to six names" {
  expect called("") fails :no_names
  expect called(each("Hanna,,Kim", "Hanna,", ",Hanna", ",")) fails :empty_name
  expect called("Hanna,Jo,Kim,Luis,Marta,Noor,Otto") fails :too_many
}

test "a name has two to eight letters, from A to Z" {
  expect called(each("J", "Alexandra", "Jo,K")) fails :wrong_length(_)
  expect called(
    each("R2D2", "Zoë", "é", "Jo, Kim", "Jo-Jo", "Jo\n", "A@", "Z[", "a`", "z\{")
  ) fails :not_letters(_)
}

test "no name may be another rider's name or color" {
  expect called("Jo,Kim,JO") fails :repeated("Jo")
  expect called("eli") fails :still_in_use(:eli)
  expect called("Green") fails :color_of(:bas)
  expect called("Jo,YELLOW") fails :color_of(:ada)
}

test "only a tour refuses Again, and it takes the words that are typed after a verdict" {
  expect called("Jo,aGAIN") == "Jo Again Cor Dot Eli Fay"
  expect Names.parse("Jo,aGAIN", is_tour: true) fails :again_in_tour
  expect Names.parse("Next,Stop,Replay", is_tour: true) succeeds
}

test "a name may be the rider's own name or color, a replaced one, or much like another" {
  expect called("Ada,Green") == "Ada Green Cor Dot Eli Fay"
  expect called("Fay,Eli,Dot,Cor,Bas,Ada") == "Fay Eli Dot Cor Bas Ada"
  expect called("Marta,Mark,Mar,Elias") == "Marta Mark Mar Elias Eli Fay"
}
