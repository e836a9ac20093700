// Acts out a rota on a road, frame by frame. Nothing here knows who the cheat is.
import random { Rng }
import ./line { changeover_frames }
import ./riders { Figure }
import ./road { Road, Roadside, Verge, columns_per_frame }
import ./rota { Mishap, Spell }
import ./scene { Litter, Scene }
import ./scenery
import ./wind

const spell_frames = 8

// A barn that's this far ahead when a spell begins shelters the front until just when it ends.
const barn_lead = 36

// A mishap begins this many frames before a spell ends, and lasts through the changeover.
const mishap_lead = 4

// `spell` is the position in the rota of the spell that's being ridden, and `step` counts its
// frames. `troubled` is the position of the spell whose mishap is on show.
pub data Frame { scene: Scene, spell: Int, step: Int, troubled: Int? = none }

// A scene's figures are in the order of the line.
pub fn Frame.leader(self) -> Figure { @scene.figures[0] }

fn length(spell: Spell) -> Int {
  spell_frames + if spell.stretch == :bend { road.bend_frames } else { 0 }
}

pub fn shoot(edit rng: Rng, spells: [Spell]) -> List<Frame> {
  route = lay_road(edit rng, spells)
  var frames = List<Frame>()
  for at, spell in spells {
    for step in 0..length(spell) {
      frame = frames.size
      figures = if at > 0 and step < changeover_frames {
        retiring = if spells[at - 1].skips_next() { 2 } else { 1 }
        line.changing(spell.order, retiring, step, route.tilt(frame))
      } else {
        line.following(spell.order, route, frame)
      }

      frames.push(Frame { scene: Scene(route, frame, figures), spell: at, step })
    }
  }

  var end = 0
  for at, spell in spells {
    end += length(spell)
    if spell.mishap is some(mishap) {
      act_out(
        edit frames[end - mishap_lead..end + changeover_frames],
        mishap,
        spell.skips_next(),
        at,
      )
    }
  }

  frames
}

fn act_out(edit frames: [Frame], mishap: Mishap, skips_turn: Bool, spell: Int) {
  excuse = mishap.excuse
  start = frames[0].scene.figure(mishap.rider)
  for age, edit frame in frames {
    frame.troubled = spell
    is_drifting_back = skips_turn and age >= mishap_lead
    edit figure = frame.scene.figure(mishap.rider)
    figure.pose = excuse.pose
    figure.cry = if is_drifting_back { :behind(excuse.cry) } else { :ahead(excuse.cry) }

    // It tumbles down the wind, on the side of the line where nobody rides.
    y = start.y + (3 + age) * frame.scene.tilt.sign()
    frame.scene.litter = Litter { x: start.x - 4 * age, y, art: excuse.litter }
  }
}

fn lay_road(edit rng: Rng, spells: [Spell]) -> Road {
  var route = Road { first_tilt: if rng.chance(0.5) { wind.full_tilt } else { -wind.full_tilt } }
  var start = 0
  for spell in spells {
    match spell.stretch {
      :open => {}
      :bend => route.bends.push(start + changeover_frames)
      :barn => {
        verge = road.windward(route.tilt(start))
        distance = start * columns_per_frame + barn_lead
        route.roadside.push(Roadside { landmark: :barn, distance, verge })
      }
    }

    start += length(spell)
  }

  add_scenery(edit rng, edit route, start * columns_per_frame + road.middle_x)
  route
}

// Fills the verges with sights, in an order that doesn't soon repeat.
fn add_scenery(edit rng: Rng, edit route: Road, end: Int) {
  sights = rng.sample(scenery.sights, scenery.sights.size)
  var distance = -road.middle_x, placed = 0
  while distance < end {
    item = Roadside {
      landmark: sights[placed % sights.size],
      distance,
      verge: Verge.all[rng.below(2)],
    }

    if route.roadside.all(other => are_apart(item, other)) {
      route.roadside.push(item)
      placed += 1
    }

    distance += rng.between(12, 30)
  }
}

// Each needs room for its own wedge to be seen.
fn are_apart(a: Roadside, b: Roadside) -> Bool {
  gap = max(
    b.distance - a.distance - a.landmark.width(),
    a.distance - b.distance - b.landmark.width(),
  )
  a.verge != b.verge or gap >= 10
}
