// A whole ride, which can't exist unless it's a fair puzzle.
import random { Rng }
import ./captions
import ./film { Frame }
import ./riders { Rider }
import ./rota { Spell }
import ./stage { Stage }

// Each honest rider is seen in the wind at the front for at least this many frames.
const honest_share = 14

pub type Ride {
  pub readonly cheat: Rider,
  pub readonly spells: List<Spell>,
  pub readonly frames: List<Frame>,
}
  // The cheat takes less than half as much wind as anyone else.
  claim every rider: Rider {
    rider == @cheat or 2 * frames_in_wind(@frames, @cheat) < frames_in_wind(@frames, rider)
  }

  // Watching the front is enough to tell the cheat from the rest.
  claim every rider: Rider {
    if rider == @cheat {
      frames_leading_in_wind(@frames, rider) == 0
    } else {
      frames_leading_in_wind(@frames, rider) >= 14
    }
  }

  // Counting mishaps isn't enough: whatever number the cheat has, so does somebody else.
  claim any rider: Rider {
    rider != @cheat and rota.mishaps(@spells, rider) == rota.mishaps(@spells, @cheat)
  }

// The same seed always gives the same ride. It's dealt as a tour's first stage is.
pub fn Ride.new(seed: u32) -> Ride {
  var rng = random.new(seed)
  cheat = Rider.all[rng.below(Rider.all.size)]
  deal_and_film(edit rng, :first, cheat, double: none)
}

// A tour's first stage is the ride with the same number. Each of the others has random numbers of
// its own, so that it says nothing about any other stage, of this tour or the next.
pub fn Ride.for_stage(seed: u32, stage: Stage) -> Ride {
  // After the first stage, counting captions doesn't single out the cheat.
  claim stage == :first or any rider: Rider {
    rider != result.cheat
      and captions.mentions(result.spells, rider) == captions.mentions(result.spells, result.cheat)
  }

  if stage == :first { return Ride(seed) }
  var rng = random.stream(seed, stage.number)
  [cheat, double] = rng.sample(Rider.all, 2) else panic("there are six riders")
  deal_and_film(edit rng, stage, cheat, double)
}

fn deal_and_film(edit rng: Rng, stage: Stage, cheat: Rider, double: Rider?) -> Ride {
  spells = rota.deal(edit rng, cheat, double, stage.barns)
  frames = film.shoot(edit rng, spells)

  // The rota only intends who takes the wind. This measures it in the scenes that will be printed.
  if not is_fair(frames, cheat) { panic("the rota dealt an unfair ride") }
  if double is some(rider)
      and captions.mentions(spells, rider) != captions.mentions(spells, cheat) {
    panic("the captions tell the cheat from the double")
  }

  Ride { cheat, spells, frames }
}

fn is_fair(frames: [Frame], cheat: Rider) -> Bool {
  frames_leading_in_wind(frames, cheat) == 0 and Rider.all.all(rider => {
    rider == cheat
      or (frames_leading_in_wind(frames, rider) >= honest_share
        and frames_in_wind(frames, rider) > 2 * frames_in_wind(frames, cheat))
  })
}

// The claims on Ride are worded with these two counts, so each has to say what it counts.
pub fn frames_in_wind(frames: [Frame], rider: Rider) -> Int {
  claim result == frames.count(frame => {
    any figure in frame.scene.figures { figure.rider == rider and frame.scene.is_exposed(figure) }
  })

  frames.count(frame => {
    frame.scene.figures.any(figure => figure.rider == rider and frame.scene.is_exposed(figure))
  })
}

pub fn frames_leading_in_wind(frames: [Frame], rider: Rider) -> Int {
  claim result == frames.count(frame => {
    frame.scene.figures.first() is some(first)
      and first.rider == rider
      and frame.scene.is_exposed(first)
  })

  frames.count(frame => frame.leader().rider == rider and frame.scene.is_exposed(frame.leader()))
}
