// The three stages of a tour.

// `stake` is the points for a right answer, and `barns` is how many of the cheat's three dodges are
// behind one. A title mustn't hint at how the cheat dodges.
pub table Stage | number: Int | title: Str         | stake: Int | barns: Int {
  first         | 1           | "The Turnip Flats" | 2          | 1
  second        | 2           | "The Long Dike"    | 4          | 2
  third         | 3           | "Cape Regret"      | 6          | 3
}

pub fn Stage.label(self) -> Text { "Stage {@number} of {Stage.all.size}" }
