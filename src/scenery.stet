// What stands beside the road.
import ./ink { Ink }
import ./plate { Plate }
import ./wind { Obstacle }

// `reach` is the length of the wedge. Except in a bend, only a barn's falls on the line of riders.
pub table Landmark | art: Str     | ink: Ink | reach: Int {
  barn             | barn_art     | :umber   | 64
  windmill         | windmill_art | :umber   | 14
  chapel           | chapel_art   | :black   | 14
  poplars          | poplars_art  | :green   | 14
  haystack         | haystack_art | :umber   | 12
  cow              | cow_art      | :black   | 12
  sheep            | sheep_art    | :black   | 10
  washing          | washing_art  | :purple  | 12
  vane             | vane_art     | :black   | 4
  cake             | cake_art     | :umber   | 24
  umbrella         | umbrella_art | :black   | 12
}

// What may turn up anywhere along the way. The rest are placed on purpose.
pub const sights: List<Landmark> = [:windmill, :chapel, :poplars, :haystack, :cow, :sheep, :washing]

const barn_art = """
    ▄██████████████▄
  ▄██████████████████▄
   █┃┃┃┃█▚▞██▚▞█┃┃┃┃█
   █┃┃┃┃█▞▚██▞▚█┃┃┃┃█
  """

const windmill_art = """
  ▀▄   ▄▀
    ▀▄▀
  ▄▀███▀▄
   ▟█∩█▙
  """

const chapel_art = """
   ┼
  ▟█▙
  █○█▄▄▄▄▄▄
  █∩█∩█∩█∩█
  """

const poplars_art = """
  ▀█▄   ▀█▄
   ▀██▄  ▀██▄
    ▀██   ▀██
      ▐     ▐
  """

const haystack_art = """
    ▄▓▓▄
   ▓▓▓▓▓▓
  ▓▓▓▓▓▓▓▓
  """

const cow_art = """
  (__)
  (oo)██▀▄█╮
   ‾‾ ▌▌ ▐▐
  """

const sheep_art = """
  ●@@@@ ●@@@
   ╹ ╹   ╹╹
  """

const washing_art = """
  ┳━━━━━━━━━┳
  ┃▟▛ ▟▛ ▞▞ ┃
  ┃         ┃
  """

const vane_art = """
  W━━━━╋━━━━E
       ┃
  """

const cake_art = """
    ¡ ¡ ¡
   ▐█████▌
  ▀▀▀▀█▀▀▀▀
     ▄█▄
  """

const umbrella_art = """
   ▄▄█████▄▄
  ▀▀▀▀▀┃▀▀▀▀▀
  """

pub fn Landmark.width(self) -> Int {
  @art.lines().map(row => row.char_count()).max() else panic("a landmark has art")
}

pub fn Landmark.height(self) -> Int { @art.lines().size }

// A landmark at a place on the page.
pub data Prop { landmark: Landmark, left: Int, top: Int, ground: Ink = :field }
  where ground is :field | :paper

pub fn Prop.obstacle(self) -> Obstacle {
  Obstacle {
    left: @left,
    top: @top,
    width: @landmark.width(),
    height: @landmark.height(),
    reach: @landmark.reach,
  }
}

// The wind shows through on either side of each row of the art, but not inside it.
pub fn Prop.draw(self, edit block: Plate) {
  claim block.adds_no(:vermilion, old block) and block.adds_no(:indigo, old block)

  for y, row in @landmark.art.lines() {
    inked = row.trim_start()
    block.write(@left + row.size - inked.size, @top + y, inked, @landmark.ink, @ground)
  }
}

test "every landmark fits on a verge, and fills its obstacle from side to side" {
  landmark = each(Landmark.all)
  var block = Plate(4)
  Prop { landmark, left: 0, top: 0 }.draw(edit block)
  expect block.print(:plain).trim_end() == landmark.art
  expect landmark.art.lines().any(row => not row.starts_with(" "))
}

test "a landmark's wedge is cast by the smallest box around what's printed" {
  prop = Prop { landmark: each(Landmark.all), left: 7, top: 2 }
  var block = Plate(8)
  prop.draw(edit block)
  lines = block.print(:plain).trim_end().lines()
  inked = lines.filter(line => line != "")
  solid = prop.obstacle()
  expect solid.top == lines.size - inked.size and solid.height == inked.size
  expect solid.left == inked.map(line => line.size - line.trim_start().size).min()
  expect solid.left + solid.width == inked.map(line => line.char_count()).max()
}
