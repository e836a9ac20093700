// What the player earns on a tour.
import ./accusation { Verdict }
import ./riders { Rider }
import ./stage { Stage }

pub const perfect = Stage.all.sum(stage => stage.stake)

// How one stage was called.
pub data Outcome { stage: Stage, cheat: Rider, accused: Rider?, looked_twice: Bool }

pub fn Outcome.verdict(self) -> Verdict { accusation.judge(@accused, @cheat) }

pub fn Outcome.points(self) -> Int {
  claim result == earned(self)

  // Naming the cheat always earns something, and nothing else ever does.
  claim (result > 0) == (@accused == @cheat) and result >= 0

  if @verdict() is not :caught { return 0 }
  if @looked_twice { @stage.stake / 2 } else { @stage.stake }
}

spec fn earned(outcome: Outcome) -> Int {
  if outcome.accused != outcome.cheat { return 0 }
  match outcome.stage {
    :first => if outcome.looked_twice { 1 } else { 2 }
    :second => if outcome.looked_twice { 2 } else { 4 }
    :third => if outcome.looked_twice { 3 } else { 6 }
  }
}

pub type Scorecard { pub readonly outcomes: List<Outcome> }
  // The stages are on it in order, and none is on it twice.
  claim every at in 0..@outcomes.size { Int(@outcomes[at].stage) == at }

pub fn Scorecard.new() -> Scorecard { Scorecard { outcomes: [] } }

pub fn Scorecard.record(edit self, outcome: Outcome) {
  proved require Int(outcome.stage) == @outcomes.size
  claim @outcomes == old @outcomes + [outcome]

  @outcomes.push(outcome)
}

pub fn Scorecard.total(self) -> Int {
  claim result == @outcomes.sum(outcome => earned(outcome))

  @outcomes.sum(outcome => outcome.points())
}
