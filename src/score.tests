// Eli cheats in every stage. Each call is whom the player accused, and whether they looked twice.
fn total_for(calls: [(Rider?, Bool)]) -> Int {
  var card = Scorecard()
  for at, (accused, looked_twice) in calls {
    card.record(Outcome { stage: Stage.all[at], cheat: :eli, accused, looked_twice })
  }

  card.total()
}

test "a right answer earns 2, 4 or 6, and half that after a second look" {
  expect total_for([(:eli, false)]) == 2
  expect total_for([(:eli, false), (:eli, false)]) == 6
  expect total_for([(:eli, false), (:eli, false), (:eli, false)]) == 12 and perfect == 12
  expect total_for([(:eli, false), (:eli, false), (:eli, true)]) == 9
  expect total_for([(:eli, true), (:eli, true), (:eli, true)]) == 6
}

test "a wrong answer, or none, earns nothing and costs nothing" {
  expect total_for([]) == 0
  expect total_for([(:ada, each(false, true)), (:eli, false), (:eli, false)]) == 10
  expect total_for([(:eli, false), (none, each(false, true))]) == 2
}
