// The words under each frame.
import ./film { Frame }
import ./line
import ./rota { Mishap, Spell }

// These go round in order. A barn always brings out the last, but so does plain bad luck.
const arrivals: List<Text> = [
  "takes the front.",
  "comes through for a turn.",
  "has the front now.",
  "moves up and sets the pace.",
  "is next, and goes to the front.",
  "surges heroically to the front.",
]

// Returns two lines, about the front and about any mishap. It isn't told who the cheat is, so it
// can't let that slip.
pub fn commentary(spells: [Spell], frame: Frame) -> (Text, Text) {
  (about_front(spells, frame), mishap(spells, frame).map(seen => report(seen)) else "")
}

fn about_front(spells: [Spell], frame: Frame) -> Text {
  spell = spells[frame.spell]
  name = spell.leader().title
  if spell.stretch == :bend and frame.step > line.changeover_frames {
    "The road bends and the wind comes round. The line forms again behind {name}."
  } else {
    arrival = if spell.stretch == :barn { arrivals.size - 1 } else { frame.spell % arrivals.size }
    "{name} {arrivals[arrival]}"
  }
}

fn mishap(spells: [Spell], frame: Frame) -> Mishap? { spells[try frame.troubled].mishap }

fn report(seen: Mishap) -> Text { "{seen.rider.title} {seen.excuse.report}" }
