// The things that go wrong on a bicycle, or are said to.
import ./riders { Pose }

// `litter` is what the wind carries off, and `report` follows the rider's name in a caption.
pub table Excuse | cry: Str     | pose: Pose | litter: Str | report: Str {
  shoe           | "My shoe!"   | :stooping  | ""          | "has a shoe to tighten."
  bottle         | "My bottle!" | :flailing  | "██▬"       | "has dropped a bottle."
  chain          | "My chain!"  | :stooping  | ""          | "is having trouble with the chain."
  cramp          | "Cramp!"     | :stooping  | ""          | "has a touch of cramp."
  wasp           | "A wasp!"    | :flailing  | "zzz"       | "is in a dispute with a wasp."
  cap            | "My cap!"    | :flailing  | "▟█▄"       | "has lost a cap to the wind."
  map            | "The map!"   | :flailing  | "▞▚▞"       | "has unfolded the map, briefly."
  sandwich       | "My lunch!"  | :flailing  | "(≡)"       | "has been parted from a sandwich."
}
