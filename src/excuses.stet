// The things that go wrong on a bicycle, or are said to.
import ./riders { Pose }

pub table Excuse | cry: Str     | pose: Pose {
  shoe           | "My shoe!"   | :stooping
  bottle         | "My bottle!" | :flailing
  chain          | "My chain!"  | :stooping
  cramp          | "Cramp!"     | :stooping
  wasp           | "A wasp!"    | :flailing
  cap            | "My cap!"    | :flailing
  map            | "The map!"   | :flailing
  sandwich       | "My lunch!"  | :flailing
}
