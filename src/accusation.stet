// Reads the player's accusation, and judges it.
import ./riders { Rider }

const punctuation = ascii_set_where(c => c is not 'a'..='z')

// Returns the one rider whom the line names, by name, jersey color or a lone initial.
pub fn read(line: [u8]) -> Rider? {
  lower = line.utf8_lossy().lower_ascii()
  words = lower.split_in(punctuation).filter(word => not word.is_empty())
  named = Rider.all.filter(rider => {
    words.has(rider.name) or words.has(rider.color) or words == [rider.name[..1]]
  })

  [accused] = named else return none
  accused
}

pub type Verdict = caught | wronged(Rider) | no_charge

pub fn judge(accused: Rider?, cheat: Rider) -> Verdict {
  claim (result is :caught) == (accused == cheat)
  claim if result is :wronged(rider) { accused == rider and rider != cheat }
  claim (result is :no_charge) == (accused is none)

  rider = accused else return :no_charge
  if rider == cheat { :caught } else { :wronged(rider) }
}
