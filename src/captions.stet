// The words under each frame.
import ./excuses
import ./film { Frame }
import ./line
import ./names { Names }
import ./riders { Rider }
import ./rota { Mishap, Spell }

// These go round in order. A barn or a decoy always brings out the last, but so does plain luck.
const arrivals: List<Text> = [
  "takes the front.",
  "comes through for a turn.",
  "has the front now.",
  "moves up and sets the pace.",
  "is next, and goes to the front.",
  "surges heroically to the front.",
]

const heroic_surge = arrivals.size - 1

// Returns two lines, about the front and about any mishap. It isn't told who the cheat is, so it
// can't let that slip.
pub fn commentary(spells: [Spell], frame: Frame, names: Names) -> (Text, Text) {
  (
    about_front(spells, frame, names),
    mishap(spells, frame).map(seen => report(seen, names)) else "",
  )
}

// All that can be counted of one rider in the commentary.
pub data Mentions { turns: Int, surges: Int, bends: Int, mishaps: Int }

pub fn mentions(spells: [Spell], rider: Rider) -> Mentions {
  led = List.filled_by(spells.size, at => at).filter(at => spells[at].leader() == rider)
  Mentions {
    turns: led.size,
    surges: led.count(at => arrival(spells[at], at) == heroic_surge),
    bends: led.count(at => spells[at].stretch == :bend),
    mishaps: rota.mishaps(spells, rider),
  }
}

pub data Caption { text: Text, is_dodge: Bool = false }

// The same two lines as they're told in the replay.
pub fn hindsight(spells: [Spell], frame: Frame, cheat: Rider, names: Names) -> (Caption, Caption) {
  (
    front_in_hindsight(spells, frame, cheat, names),
    mishap_in_hindsight(spells, frame, cheat, names),
  )
}

// `frame` is where it begins, counting from 1 as the headings do.
pub data Dodge { frame: Int, text: Text }

// The replay's captions of the cheat's dodges, in order.
pub fn dodges(spells: [Spell], frames: [Frame], cheat: Rider, names: Names) -> List<Dodge> {
  var found = List<Dodge>()
  for frame in frames {
    (front, trouble) = hindsight(spells, frame, cheat, names)
    for caption in [front, trouble] {
      if caption.is_dodge and found.all(earlier => earlier.text != caption.text) {
        found.push(Dodge { frame: frame.scene.frame + 1, text: caption.text })
      }
    }
  }

  found
}

fn front_in_hindsight(spells: [Spell], frame: Frame, cheat: Rider, names: Names) -> Caption {
  spell = spells[frame.spell]
  name = names.of(spell.leader())
  if spell.leader() == cheat {
    dodge(spells[..=frame.spell], cheat, names, "leads heroically for the exact length of a barn.")
  } else if spell.stretch == :barn {
    Caption { text: "{name} gets a barn by luck, and has the decency to look embarrassed." }
  } else {
    Caption { text: about_front(spells, frame, names) }
  }
}

fn mishap_in_hindsight(spells: [Spell], frame: Frame, cheat: Rider, names: Names) -> Caption {
  (some(at), some(seen)) = (frame.troubled, mishap(spells, frame)) else return Caption { text: "" }
  if seen.rider == cheat {
    dodge(spells[..=at], cheat, names, excuses.as_dodge(seen.excuse))
  } else {
    Caption { text: "{names.of(seen.rider)} {excuses.as_truth(seen.excuse)}" }
  }
}

// Captions the dodge in the last of these spells.
fn dodge(so_far: [Spell], cheat: Rider, names: Names, deed: Str) -> Caption {
  number = so_far.count(spell => spell.leader() == cheat or spell.mishap?.rider == cheat)
  Caption { text: "Dodge {number}: {names.of(cheat)} {deed}", is_dodge: true }
}

fn about_front(spells: [Spell], frame: Frame, names: Names) -> Text {
  spell = spells[frame.spell]
  name = names.of(spell.leader())
  if spell.stretch == :bend and frame.step > line.changeover_frames {
    "The road bends and the wind comes round. The line forms again behind {name}."
  } else {
    "{name} {arrivals[arrival(spell, frame.spell)]}"
  }
}

// Which of the arrivals announces the spell at this position in the rota.
fn arrival(spell: Spell, at: Int) -> Int {
  if spell.stretch == :barn or spell.is_decoy { heroic_surge } else { at % arrivals.size }
}

fn mishap(spells: [Spell], frame: Frame) -> Mishap? { spells[try frame.troubled].mishap }

fn report(seen: Mishap, names: Names) -> Text { "{names.of(seen.rider)} {seen.excuse.report}" }
