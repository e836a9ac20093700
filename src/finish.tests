import ./names { own_name }
import ./stage { Stage }

// Checks that the cheat is in the wind, and that all six can be seen whole.
pub fn expect_comeuppance(panel: Panel, cheat: Rider) {
  expect panel.scene.is_exposed(panel.scene.figure(cheat))
  picture = panel.scene.draw(Names()).print(:plain)
  expect picture.count("(_)(_)") == 6 and Rider.all.all(rider => picture.contains(own_name(rider)))
}

test "the cheat takes the wind for the whole last kilometer, and is the last over the line" {
  outing = Ride.for_stage(u32(each(0..6)), each(Stage.first, Stage.third))
  panels = last_kilometer(outing, Names())
  for panel in panels { expect_comeuppance(panel, outing.cheat) }

  last = panels[panels.size - 1].scene
  finish_x = last.finish_x else panic("the finish is in sight")
  for figure in last.figures {
    expect (figure.x > finish_x) == (figure.rider != outing.cheat)
  }
}

test "the five are struck by an excuse that the cheat used" (seed: u32) {
  outing = Ride(seed)
  used = outing.frames.filter_map(frame => frame.scene.figure(outing.cheat).cry)
  copied = last_kilometer(outing, Names())
    .flat_map(panel => panel.scene.figures[1..].filter_map(figure => figure.cry))

  expect copied.size > 0 and copied.all(cry => used.has(cry))
}

test "stage 3's cheat made no excuse to copy, so the five wait for a barn" (seed: u32) {
  panels = last_kilometer(Ride.for_stage(seed, :third), Names())
  cries = panels.flat_map(panel => panel.scene.figures[1..].filter_map(figure => figure.cry))
  expect cries.size > 0 and cries.all(cry => cry == :ahead("No barn?"))
  expect panels.all(panel => not panel.lines.1.contains("old trouble"))
}
