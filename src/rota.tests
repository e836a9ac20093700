import ./stage { Stage }

fn dealt(seed: u32, cheat: Rider) -> List<Spell> {
  var rng = random.new(seed)
  deal(edit rng, cheat, none, Stage.first.barns)
}

test "the front passes to the next in line, or past one who has a mishap" (
  seed: u32,
  cheat: Rider,
) {
  spells = dealt(seed, cheat)
  expect Set.of(spells[0].order) == Set.of(Rider.all) and spells[0].order.size == 6
  for i in 1..spells.size {
    [a, b, c, d, e, f] = spells[i - 1].order else panic("there are six riders")
    is_skipped = spells[i - 1].mishap?.rider == b
    expect spells[i].order == if is_skipped { [c, d, e, f, a, b] } else { [b, c, d, e, f, a] }
  }
}

test "the cheat leads only behind a barn, and the rest at least twice in the open" (
  seed: u32,
  cheat: Rider,
) {
  spells = dealt(seed, cheat)
  for rider in Rider.all {
    led = spells.filter(spell => spell.leader() == rider)
    if rider == cheat {
      expect led.map(spell => spell.stretch) == [Stretch.barn]
    } else {
      expect led.count(spell => spell.stretch != :barn) >= 2
    }
  }
}

test "honest riders get a barn and skip turns too, and no excuse is used twice" (
  seed: u32,
  cheat: Rider,
) {
  spells = dealt(seed, cheat)
  expect spells.count(spell => spell.stretch == :barn and spell.leader() != cheat) == 1
  expect spells.count(spell => spell.skips_next() and spell.order[1] != cheat) == 3
  expect Set.of(spells.filter_map(spell => spell.mishap?.excuse)) == Set.of(Excuse.all)
  expect spells.count(spell => spell.mishap is not none) == Excuse.all.size
  expect spells.count(spell => spell.stretch == :bend) == 2
}

test "the cheat's place at the start gives nothing away" {
  places = List.filled_by(600, seed => dealt(u32(seed), :ada)[0].order.find(:ada))
  for place in 0..6 { expect 70 <= places.count(found => found == place) <= 130 }
}

test "the cheat skips two turns, and four different honest riders each get out of one" (
  seed: u32,
  cheat: Rider,
) {
  spells = dealt(seed, cheat)
  var lucky = 0
  for rider in Rider.all {
    skipped = spells.count(spell => spell.order[1] == rider and spell.mishap?.rider == rider)
    barns = spells.count(spell => spell.order[0] == rider and spell.stretch == :barn)
    expect spells.count(spell => spell.order[0] == rider) + skipped == 3
    if rider == cheat {
      expect skipped == 2 and barns == 1
    } else {
      expect skipped + barns <= 1
      lucky += skipped + barns
    }
  }

  expect lucky == 4
}

test "counting mishaps doesn't find the cheat, since somebody else has just as many" (
  seed: u32,
  cheat: Rider,
) {
  troubled = dealt(seed, cheat).filter_map(spell => spell.mishap?.rider)
  expect troubled.count(rider => rider == cheat) == 2
  expect Rider.all.any(other => other != cheat and troubled.count(rider => rider == other) == 2)
}

// Whether this is true of between a fifth and four fifths of the rotas in which Ada cheats.
fn is_no_sign(holds: fn([Spell]) -> Bool) -> Bool {
  60 <= List.filled_by(300, seed => dealt(u32(seed), :ada)).count(spells => holds(spells)) <= 240
}

test "the first barn or the first skipped turn may be anyone's, and so may the last" {
  expect is_no_sign(spells => spells.first_where(spell => spell.stretch == :barn)?.leader() == :ada)
  expect is_no_sign(
    spells => spells.first_where(spell => spell.skips_next())?.mishap?.rider == :ada
  )
  expect is_no_sign(spells => spells.last_where(spell => spell.skips_next())?.mishap?.rider == :ada)
}

test "no excuse is the cheat's more often than another" {
  used = List
    .filled_by(400, seed => dealt(u32(seed), :ada))
    .flat_map(spells => spells.filter_map(spell => spell.mishap))
    .filter(mishap => mishap.rider == :ada)

  for excuse in Excuse.all {
    expect 70 <= used.count(mishap => mishap.excuse == excuse) <= 130
  }
}

test "a barn is never followed at once by a bend or by the other barn" (seed: u32, cheat: Rider) {
  spells = dealt(seed, cheat)
  for at in 1..spells.size {
    if spells[at].stretch != :open { expect spells[at - 1].stretch != :barn }
  }
}

// Ada cheats, and Bas is the double.
fn doubled(seed: u32, barns: Int) -> List<Spell> {
  var rng = random.new(seed)
  deal(edit rng, :ada, :bas, barns)
}

test "a double takes as many turns as the cheat, but in the open" (seed: u32) {
  barns = each(2, 3)
  spells = doubled(seed, barns)
  for (rider, stretch) in [(Rider.ada, Stretch.barn), (Rider.bas, Stretch.open)] {
    led = spells.filter(spell => spell.leader() == rider)
    expect led.map(spell => spell.stretch) == List.filled(barns, stretch)
    expect spells.count(spell => spell.skips_next() and spell.order[1] == rider) == 3 - barns
    expect mishaps(spells, rider) == 3 - barns
  }
}

test "beside a double, the other honest riders still have mishaps and a barn" (seed: u32) {
  spells = doubled(seed, each(2, 3))
  expect spells.count(spell => spell.stretch == :barn and spell.leader() != :ada) == 1
  expect Rider.all[2..].sum(rider => mishaps(spells, rider)) == 5
  used = spells.filter_map(spell => spell.mishap?.excuse)
  expect Set.of(used).size == used.size
}

// Whether a deal can ever end depends only on these two places.
test "the cheat and the double may start in any two places that aren't half a lap apart" {
  barns = each(2, 3)
  orders = List.filled_by(720, seed => doubled(u32(seed), barns)[0].order)
  by_places = orders.group_by(order => (order.find(:ada), order.find(:bas)))
  expect by_places.size == 24 and by_places.all((_, found) => 15 <= found.size <= 50)
}
