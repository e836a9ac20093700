// What a player can see in a single ride's printed pages, from the first viewing to the revenge.
import tasks
import server/scenarios { start_command }
import ../excuses { Excuse }
import ../main { with_game }
import ../names { own_name }
import ../riders { Rider }
import ../spectator { Tally }
import ./player { each_ride, printed, second_asking }

test "a player who only watches the front catches the cheat" with scenarios {
  seed = each_ride()
  with_game(() => {
    viewing = spectator.pages(printed(seed), "The ride")
    expect viewing.size == 120 and viewing.all(page => page.sightings().size == 6)

    [suspect] = spectator.suspects(viewing) else panic("there should be just one suspect")
    workers = viewing.flat_map(page => page.sweating_in_front())
    for rider in Rider.all {
      if rider != suspect { expect workers.count(worker => worker == rider) >= 14 }
    }

    expect printed(seed, suspect.color).contains("Quite right. {own_name(suspect)} ")
  })
}

test "a player who only counts the mishaps is left with more than one suspect" with scenarios {
  with_game(() => {
    var mishaps = List<(Rider, Excuse)>()
    for page in spectator.pages(printed(1), "The ride") {
      if page.mishap() is some(mishap) { _ = mishaps.push_unique(mishap) }
    }

    // Any replay shows that a cheat has two.
    suspects = Rider.all.filter(rider => mishaps.count(mishap => mishap.0 == rider) == 2)
    expect suspects.size > 1
  })
}

test "the first viewing's words say who leads and what has gone wrong, and no more" with scenarios {
  seed = each_ride()
  with_game(() => {
    for page in spectator.pages(printed(seed), "The ride") {
      (front, trouble) = page.words()
      [leader] =
        Rider.all.filter(rider => front.contains(own_name(rider))) else panic("one rider leads")
      expect page.sightings().all(other => other.left <= page.sighting(leader).left)
      expect trouble == match page.mishap() {
        some((rider, excuse)) => "{own_name(rider)} {excuse.report}"
        none => ""
      }
    }
  })
}

test "no vermilion is printed until the player has named somebody" with scenarios {
  seed = each_ride()
  with_game(() => {
    game = start_command("--ride {seed} --color always")
    game.type_text("who knows\n")
    _ = tasks.sleep(1h)
    so_far = game.stdout()
    expect so_far.contains("Who skipped their turn?") and so_far.contains(second_asking)
    expect not spectator.has_vermilion(so_far)

    game.type_text("ada\n")
    expect game.wait_for_exit(1m) == 0 and spectator.has_vermilion(game.stdout())
  })
}

test "the replay that's printed is the ride that was printed first" with scenarios {
  seed = each_ride()
  with_game(() => {
    output = printed(seed)
    first = spectator.pages(output, "The ride")
    again = spectator.pages(output, "The replay")
    expect first.size == 120 and again.size == 120

    [cheat] = spectator.suspects(first) else panic("there should be just one suspect")
    for at, page in first {
      expect spectator.text(again[at].rows[0]).ends_with(" frame {at + 1} of 120 ")
      seen = page.sighting(cheat)
      for y, row in page.picture() {
        for x, before in row {
          after = again[at].picture()[y][x]
          is_cheat = 0 <= x - seen.left < 6 and 0 <= y - seen.top < 3
          cry_size = seen.cry.map(cry => cry.char_count() + 1) else 0
          could_be_cry = y == seen.top + 1 and -cry_size <= x - seen.left < 6 + cry_size
          expect after.glyph == before.glyph
          if is_cheat { expect after.is_vermilion() }
          if after != before { expect after.is_vermilion() and (is_cheat or could_be_cry) }
        }
      }
    }
  })
}

test "the replay prints each dodge's caption under it, and clears the honest" with scenarios {
  seed = each_ride()
  with_game(() => {
    output = printed(seed)
    first = spectator.pages(output, "The ride")
    [cheat] = spectator.suspects(first) else panic("there should be just one suspect")
    var dodges = List<Text>()
    for at, page in spectator.pages(output, "The replay") {
      (front, trouble) = page.words()
      (first_front, _) = first[at].words()
      is_leading = first_front.contains(own_name(cheat))
      is_malingering = page.sighting(cheat).cry is not none
      expect page.captions().map(row => row.any(mark => mark.is_vermilion()))
        == [is_leading, is_malingering]

      if is_leading {
        expect front.ends_with(
          ": {own_name(cheat)} leads heroically for the exact length of a barn."
        )
        _ = dodges.push_unique(front)
      } else {
        expect front == first_front or front.starts_with("{first_front[..3]} gets a barn by luck")
      }

      match page.mishap() {
        some((rider, excuse)) if rider == cheat => {
          expect trouble.ends_with(": {own_name(cheat)} {excuses.as_dodge(excuse)}")
          _ = dodges.push_unique(trouble)
        }
        some((rider, excuse)) => expect trouble == "{own_name(rider)} {excuses.as_truth(excuse)}"
        none => expect trouble == ""
      }
    }

    expect dodges.map(dodge => "{dodge.cut(':').0}") == ["Dodge 1", "Dodge 2", "Dodge 3"]
  })
}

test "the tally adds up the sweat that was seen" with scenarios {
  seed = each_ride()
  with_game(() => {
    output = printed(seed)
    viewing = spectator.pages(output, "The ride")
    sightings = viewing.flat_map(page => page.sightings())
    [Tally { bars }] = spectator.tallies(output) else panic("there's one")
    for rider in Rider.all {
      bar = bars.first_where(bar => bar.starts_with(" {own_name(rider)}"))
        else panic("each has a bar")
      sweating = sightings.count(seen => seen.rider == rider and seen.is_sweating)
      expect bar.count("▇") == viewing.count(page => {
        page.words().0.contains(own_name(rider)) and page.sighting(rider).is_sweating
      })

      // A rider who is having a mishap doesn't sweat, so the page can't say about those frames.
      troubled = sightings.count(seen => seen.rider == rider and seen.cry is not none)
      expect sweating <= bar.count("▇") + bar.count("░") <= sweating + troubled
    }
  })
}

test "the last kilometer is told in three acts, of 8, 10 and 12 panels" with scenarios {
  with_game(() => {
    told = spectator.pages(printed(7), "The last kilometer").map(page => page.words())
    expect told.size == 30
    expect told[..8].all(
      words => words.0 == "The other five have had a word. Eli is shown to the front."
    )
    expect told[8..18].all(words => words.1 == "Sadly, Eli's old trouble turns out to be catching.")
    expect told[18..].all(words => words.1 == "Eli is sixth.")
  })
}

test "the revenge is taken on the cheat, and the last line has the ride's number" with scenarios {
  seed = each_ride()
  with_game(() => {
    output = printed(seed)
    [cheat] = spectator.suspects(spectator.pages(output, "The ride")) else panic("there's one")
    for heading in ["The last kilometer", "The prize-giving"] {
      pages = spectator.pages(output, heading)
      expect pages.size > 0
      for page in pages {
        branded =
          page.sightings().filter(seen => page.picture()[seen.top][seen.left].is_vermilion())
        expect branded.map(seen => seen.rider) == [cheat]
        (above, below) = page.words()
        expect above != "" and below != "" and above != below
        expect Rider.all.filter(rider => "{above} {below}".contains(own_name(rider))) == [cheat]
      }
    }

    expect output.contains(["weathervane", "windbreak", "umbrella"][Int(seed) % 3])
    expect output.lines().last()?.contains(" --ride {seed} ") == true
  })
}
