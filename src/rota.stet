// Deals out who leads when, and what gets in the way.
//
// Each rider's turn comes three times. The cheat gets out of all three, behind a barn or by a
// mishap. By pure luck, some honest riders each get out of one in just the same ways, so no single
// incident proves anything.
//
// In a tour's later stages the cheat has a double. The two are dealt as if both were cheats, and
// then the double's barns are taken away.
import random { Rng }
import ./excuses { Excuse }
import ./riders { Rider }

const rider_count = 6
const laps = 3
const harmless_mishaps = 3

// What the road does during a spell.
pub type Stretch = open | barn | bend

pub data Mishap { rider: Rider, excuse: Excuse }

// One rider's time at the front. `order` is the line, from the front. The mishap comes at the end
// of the spell, and carries on into the next. A decoy is ridden in the open, and captioned as if
// there were a barn.
pub data Spell {
  order: List<Rider>,
  stretch: Stretch = :open,
  mishap: Mishap? = none,
  is_decoy: Bool = false,
}

pub fn Spell.leader(self) -> Rider { @order[0] }

// A mishap costs a rider their turn only if it comes when they're next.
pub fn Spell.skips_next(self) -> Bool { @mishap is some(mishap) and mishap.rider == @order[1] }

// What becomes of one turn.
type Fate = ridden | behind_barn | skipped

// Each suspect gets all three `dodges`, and each of the other riders gets one piece of `luck`.
// `bends` has the first and the last spell in which each bend may come.
data Plot { suspects: List<Rider>, dodges: List<Fate>, luck: List<Fate>, bends: List<(Int, Int)> }

fn Plot.new(cheat: Rider, double: Rider?, barns: Int) -> Plot {
  suspects = Rider.all.filter(rider => rider == cheat or rider == double)
  dodges = List.filled(barns, Fate.behind_barn) + List.filled(laps - barns, Fate.skipped)
  if double is none {
    luck: List<Fate> = [:behind_barn, :skipped, :skipped, :skipped, :ridden]
    Plot { suspects, dodges, luck, bends: [(2, 4), (8, 10)] }
  } else {
    // With less choice of bends than this, some orders would leave them no room among the barns.
    luck: List<Fate> = [:behind_barn, :skipped, :skipped, :ridden]
    Plot { suspects, dodges, luck, bends: [(1, 5), (8, 12)] }
  }
}

// The cheat takes `barns` turns behind a barn, and skips the rest. If the cheat and a double
// changed roles, nothing would be dealt differently but where the barns stand.
//
// A ride's number has to keep its ride, so what's drawn from `rng`, and in what order, mustn't
// change.
pub fn deal(edit rng: Rng, cheat: Rider, double: Rider?, barns: Int) -> List<Spell> {
  require double != cheat
  claim any rider: Rider {
    rider != cheat and mishaps(result, rider) == mishaps(result, cheat)
  }

  // The order is dealt only once, so that the cheat is as likely to start in any place.
  order = starting_order(edit rng, cheat, double)
  plot = Plot(cheat, double, barns)
  loop {
    drafted = draft(edit rng, order, plot) else continue

    // Each suspect needs room for barns, or a bend just after a surge would clear the double.
    has_room = plot.suspects.all(suspect => has_room_for_barns(with_cheat(drafted, plot, suspect)))
    if not has_room { continue }

    spells = with_cheat(drafted, plot, cheat)
    if has_red_herring(spells, cheat) { return spells }
  }
}

// The cheat and a double are never half a lap apart. Everyone else would ride next to one of them,
// which can leave no room for an honest rider's barn.
fn starting_order(edit rng: Rng, cheat: Rider, double: Rider?) -> List<Rider> {
  loop {
    order = shuffled(edit rng, Rider.all)
    place = order.find(cheat) else panic("the cheat is in the line")
    if order[(place + rider_count / 2) % rider_count] != double { return order }
  }
}

// Makes this suspect the cheat, by turning any other suspect's barns into decoys.
fn with_cheat(drafted: [Spell], plot: Plot, cheat: Rider) -> List<Spell> {
  drafted.map(spell => {
    is_double = spell.leader() != cheat and plot.suspects.has(spell.leader())
    if is_double { Spell { ..spell, stretch: :open, is_decoy: true } } else { spell }
  })
}

fn draft(edit rng: Rng, order: [Rider], plot: Plot) -> List<Spell>? {
  var unused = shuffled(edit rng, Excuse.all)
  var spells = try spells_for(deal_fates(edit rng, order, plot), order, edit unused)

  // There's a bend in each half of the ride. The line is too ragged there to show a mishap.
  for (first, last) in plot.bends {
    edit spell = spells[rng.between(first, last)]
    if spell.stretch != :open or spell.mishap is not none { return none }
    spell.stretch = :bend
  }

  add_harmless_mishaps(edit rng, edit spells, unused, plot.suspects)
  spells
}

// Returns the fate of each turn, lap after lap.
fn deal_fates(edit rng: Rng, order: [Rider], plot: Plot) -> List<Fate> {
  dodges = plot.suspects.map(_ => shuffled(edit rng, plot.dodges))
  var luck = shuffled(edit rng, plot.luck)
  var fates = List.filled(laps * rider_count, Fate.ridden)
  for place, rider in order {
    if plot.suspects.find(rider) is some(suspect) {
      for lap, dodge in dodges[suspect] { fates[lap * rider_count + place] = dodge }
    } else {
      fates[rng.below(laps) * rider_count + place] = luck.pop() else panic("each has some luck")
    }
  }

  fates
}

// Returns none unless every skipped turn has a spell on each side of it, to be seen between.
fn spells_for(fates: [Fate], order: [Rider], edit unused: List<Excuse>) -> List<Spell>? {
  var spells = List<Spell>()
  for turn, fate in fates {
    line = rotated(order, turn % rider_count)
    match fate {
      :ridden => spells.push(Spell { order: line })
      :behind_barn => spells.push(Spell { order: line, stretch: :barn })
      :skipped => {
        if turn == 0 or turn == fates.size - 1 or fates[turn - 1] == :skipped { return none }
        excuse = unused.pop() else panic("there's an excuse for each mishap")
        spells[spells.size - 1].mishap = Mishap { rider: line[0], excuse }
      }
    }
  }

  spells
}

// These befall honest riders in the back half of the line, who keep their places.
fn add_harmless_mishaps(
  edit rng: Rng,
  edit spells: List<Spell>,
  unused: [Excuse],
  suspects: [Rider],
) {
  quiet = List
    .filled_by(spells.size - 1, i => i)
    .filter(i => spells[i].mishap is none and spells[i].stretch != :bend)

  for i, at in rng.sample(quiet, harmless_mishaps) {
    honest = spells[at].order[rider_count / 2..].filter(rider => not suspects.has(rider))
    spells[at].mishap = Mishap { rider: honest[rng.below(honest.size)], excuse: unused[i] }
  }
}

// A barn stands ahead of the leader, so the next stretch has to be straight and empty.
fn has_room_for_barns(spells: [Spell]) -> Bool {
  every i in 1..spells.size { spells[i - 1].stretch != :barn or spells[i].stretch == :open }
}

// Some honest rider has just as many mishaps as the cheat, so counting them isn't enough.
fn has_red_herring(spells: [Spell], cheat: Rider) -> Bool {
  Rider.all.any(rider => rider != cheat and mishaps(spells, rider) == mishaps(spells, cheat))
}

pub fn mishaps(spells: [Spell], rider: Rider) -> Int {
  spells.count(spell => spell.mishap is some(mishap) and mishap.rider == rider)
}

// Returns the line after `count` riders have gone from the front to the back.
pub fn rotated(order: [Rider], count: Int) -> List<Rider> { order[count..] + order[..count] }

fn shuffled<T: Copy>(edit rng: Rng, items: [T]) -> List<T> { rng.sample(items, items.size) }
