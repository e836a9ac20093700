// The things that go wrong on a bicycle, or are said to.
import ./riders { Pose }

// `litter` is what the wind carries off, and `report` follows the rider's name in a caption.
pub table Excuse | cry: Str     | pose: Pose | litter: Str | report: Str {
  shoe           | "My shoe!"   | :stooping  | ""          | "has a shoe to tighten."
  bottle         | "My bottle!" | :flailing  | "██▬"       | "has dropped a bottle."
  chain          | "My chain!"  | :stooping  | ""          | "is having trouble with the chain."
  cramp          | "Cramp!"     | :stooping  | ""          | "has a touch of cramp."
  wasp           | "A wasp!"    | :flailing  | "zzz"       | "is in a dispute with a wasp."
  cap            | "My cap!"    | :flailing  | "▟█▄"       | "has lost a cap to the wind."
  map            | "The map!"   | :flailing  | "▞▚▞"       | "has unfolded the map, briefly."
  sandwich       | "My lunch!"  | :flailing  | "(≡)"       | "has been parted from a sandwich."
}

// What the replay says of the cheat, after their name.
pub table as_dodge(excuse: Excuse) -> Str {
  :shoe     => "tightens a shoe. It is a slip-on."
  :bottle   => "drops a bottle, having first looked for somewhere soft."
  :chain    => "hears a noise in the chain, audible only from second place."
  :cramp    => "gets cramp in the left leg, and rubs the right."
  :wasp     => "is attacked by a wasp. In a gale. In February."
  :cap      => "loses a cap, at the third attempt."
  :map      => "consults the map. There is one road."
  :sandwich => "fumbles a sandwich that was packed for the purpose."
}

// What it says of an honest rider.
pub table as_truth(excuse: Excuse) -> Str {
  :shoe     => "really had a loose shoe, and finished in one sock."
  :bottle   => "really dropped that bottle. It was the full one."
  :chain    => "really had chain trouble, and has the thumbs to prove it."
  :cramp    => "really had cramp. It was heard in the next parish."
  :wasp     => "really was stung. The wasp had been sheltering too."
  :cap      => "really lost that cap. It came down in Belgium."
  :map      => "really lost the map, which was home an hour before them."
  :sandwich => "really lost that sandwich, and will be mentioning it for years."
}
