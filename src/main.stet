// Who Skipped Their Turn: six cyclists in a woodcut gale, one of whom is a cheat.
import cli
import colors { ColorSupport }
import io
import tasks
import terminal
import ./accusation
import ./captions
import ./finish
import ./names { Names }
import ./plate
import ./revenge
import ./ride { Ride }
import ./riders { Figure, Rider }
import ./score { Outcome, Scorecard }
import ./show { Sheet }
import ./stage { Stage }

// Until the player has answered, or the input has ended, no sheet has any vermilion.
claim before Press.print(_, sheets) {
  hear_accusation returned _ or every sheet in sheets { sheet.has_no_vermilion() }
}

// Nor is there a verdict, a dodge's caption or a branded rider, which would tell without color.
claim before show.verdict(_, _, _) { hear_accusation returned _ }
claim before captions.hindsight(_, _, _, _) { hear_accusation returned _ }
claim before Figure.brand(_, _, _, _) { hear_accusation returned _ }

// Six cyclists take turns in the wind. Watch for a minute, and name the one who doesn't.
data Options {
  ride: u32?,                  // the number of a ride to see again (default: a new one)
  tour: Bool,                  // play three stages for a score, with --ride as the tour's number
  frame_time: Duration?,       // how long each frame stays (default: 500ms, or 0s in a pipe)
  color: ColorChoice = :auto,  // when to print in color

  // one to six names, as in Hanna,Jo,Kim, for the riders in yellow, green, purple, blue, black and
  // pink (each has two to eight letters, from A to Z)
  names: Text?,
}

type ColorChoice = auto | always | off

Options is cli.Cli { names as "--names LIST", color as "--color" }

fn read_names(options: Options) -> Names {
  list = options.names else return Names()
  Names.parse(list, is_tour: options.tour)
}

fn color_support(choice: ColorChoice) -> ColorSupport {
  detected = terminal.palette(:output)
  match choice {
    :auto => detected
    :always => if detected is :plain | :no_color { :true_color } else { detected }
    :off => :plain
  }
}

// How sheets reach the player.
data Press { support: ColorSupport, frame_time: Duration }

fn Press.print(self, sheets: [Sheet]) {
  for sheet in sheets {
    io.write_stdout(sheet.block.print(@support))
    if tasks.sleep(@frame_time * sheet.beats) != :woke { fail NoAnswer {} }
  }
}

// What the player did at the question. Nobody is accused if the input ended first.
data Hearing { accused: Rider?, looked_twice: Bool }

// Asks until a line accuses a rider. A tour's stage passes the sheets that a second look prints.
fn hear_accusation(
  press: Press,
  edit input: io.Reader,
  names: Names,
  second_look: [Sheet]? = none,
) -> Hearing {
  // It gives up only when the input ends, and accuses only the rider who was read from a line.
  claim if succeeds and result.accused is none { last io.Reader.read_line returned none }
  claim if succeeds and result.accused is some(rider) {
    last accusation.read returned answer and answer == :accuses(rider)
  }

  // A second look is spent just when it's shown, and only one who has it gets it.
  claim look_again.calls.size <= 1
  claim if second_look is none { look_again never called }
  claim if succeeds { result.looked_twice == (look_again called) }

  press.print([show.question(names, second_look is not none)])
  var looked_twice = false
  loop {
    invariant look_again.calls.size == if looked_twice { 1 } else { 0 }

    line = input.read_line() else return Hearing { accused: none, looked_twice }
    offers_look = second_look is not none and not looked_twice
    match accusation.read(line, names) {
      :accuses(rider) => return Hearing { accused: rider, looked_twice }
      :shared_name(rider) => press.print([show.which_jersey(names.of(rider), offers_look)])
      :again if looked_twice => press.print([show.no_third_look()])
      :again if second_look is some(viewing) => {
        looked_twice = true
        look_again(press, viewing, names)
      }
      :again | :stray => press.print([show.question_again(names, offers_look)])
    }
  }
}

fn look_again(press: Press, viewing: [Sheet], names: Names) {
  press.print(viewing)
  press.print([show.question(names)])
}

fn play(press: Press, seed: u32, names: Names) {
  // The game prints nothing but sheets.
  claim never uses Stdout except [Press.print]

  // There's one ride, and it's the one with this number. Both viewings are laid out from it.
  claim Ride.new.calls.size <= 1
  claim before Ride.new(number) { number == seed }
  claim before show.first_viewing(spells, frames, _) {
    last Ride.new returned dealt and spells == dealt.spells and frames == dealt.frames
  }

  claim before show.replay(outing, _) { last Ride.new returned dealt and outing == dealt }
  claim before hear_accusation(_, _, _, _) { show.first_viewing returned _ }
  claim if succeeds { show.verdict called and show.replay called }
  claim look_again never called

  // The verdict is laid out as right just when the player accused that ride's cheat.
  claim before show.verdict(outing, judged, _) {
    last Ride.new returned dealt
      and outing == dealt
      and last hear_accusation returned heard
      and (judged is :caught) == (heard.accused == dealt.cheat)
  }

  ride = Ride(seed)
  press.print([show.title(seed, names)])
  press.print(show.first_viewing(ride.spells, ride.frames, names))
  var input = io.stdin()
  accused = hear_accusation(press, edit input, names).accused
  verdict = accusation.judge(accused, ride.cheat)
  press.print([show.verdict(ride, verdict, names)])
  press.print(show.replay(ride, names))
  press.print([show.tally(ride, names)])
  print_finish(press, seed, ride, names)
  press.print([show.closing_line(seed, names)])
}

fn print_finish(press: Press, seed: u32, ride: Ride, names: Names) {
  last_kilometer = finish.last_kilometer(ride, names)
  press.print(show.finish_panels("The last kilometer", last_kilometer, ride.cheat, names))
  prize_giving = revenge.for_ride(seed).panels(ride.cheat, names)
  press.print(show.finish_panels("The prize-giving", prize_giving, ride.cheat, names))
}

fn play_tour(press: Press, seed: u32, names: Names) {
  claim never uses Stdout except [Press.print]

  // The standings are of just the stages that were played, each as it was called.
  claim before show.standings(_, scored, _) {
    scored.outcomes.size == play_stage.calls.size
      and every play_stage(_, _, _, _, _) returned played { scored.outcomes.has(played.0) }
  }

  var input = io.stdin(), card = Scorecard()
  for stage in Stage.all {
    (outcome, goes_on) = play_stage(press, edit input, seed, stage, names)
    card.record(outcome)
    if not goes_on { break }
  }

  press.print([show.standings(seed, card, names)])
}

// Returns how the stage was called, and whether the player chose to go on.
fn play_stage(
  press: Press,
  edit input: io.Reader,
  seed: u32,
  stage: Stage,
  names: Names,
) -> (Outcome, Bool) {
  // The rules at the top of this file start again for each stage.
  claim before Press.print(_, sheets) {
    hear_accusation returned _ or every sheet in sheets { sheet.has_no_vermilion() }
  }

  claim before show.stage_verdict(_, _, _) { hear_accusation returned _ }
  claim before captions.hindsight(_, _, _, _) { hear_accusation returned _ }
  claim before Figure.brand(_, _, _, _) { hear_accusation returned _ }

  // There's one ride, which the tour's number fixes, and every viewing is laid out from it.
  claim Ride.for_stage.calls.size <= 1
  claim before Ride.for_stage(number, which) { number == seed and which == stage }
  claim before show.first_viewing(spells, frames, _, _) {
    last Ride.for_stage returned dealt and spells == dealt.spells and frames == dealt.frames
  }

  claim before look_again(_, sheets, _) {
    last show.first_viewing returned first and sheets == first
  }

  claim before show.replay(outing, _, _) { last Ride.for_stage returned dealt and outing == dealt }

  // It's judged once. The verdict and the score both go by what the player really did.
  claim hear_accusation.calls.size <= 1 and show.stage_verdict.calls.size <= 1
  claim before show.stage_verdict(outing, judged, _) {
    last Ride.for_stage returned dealt and outing == dealt and is_as_played(judged, stage)
  }

  claim if succeeds { is_as_played(result.0, stage) }

  ride = Ride.for_stage(seed, stage)
  press.print([show.stage_title(seed, stage, names)])
  viewing = show.first_viewing(ride.spells, ride.frames, names, stage)
  press.print(viewing)
  Hearing { accused, looked_twice } =
    hear_accusation(press, edit input, names, second_look: viewing)
  outcome = Outcome { stage, cheat: ride.cheat, accused, looked_twice }
  verdict = show.stage_verdict(ride, outcome, names)
  press.print([verdict])

  // If nobody is accused, the input has ended. A terminal would wait for more if it were read
  // again.
  goes_on = accused is not none and hear_choice(press, edit input, ride, stage, verdict, names)
  if goes_on and stage == :third { print_finish(press, seed, ride, names) }
  (outcome, goes_on)
}

spec fn is_as_played(outcome: Outcome, stage: Stage) -> Bool {
  outcome.stage == stage
    and last Ride.for_stage returned dealt
    and outcome.cheat == dealt.cheat
    and last hear_accusation returned heard
    and outcome.accused == heard.accused
    and outcome.looked_twice == (look_again called)
}

// Shows the replay as often as it's asked for, and prints the verdict again whenever its top has
// left the screen. Returns whether the player chose to go on.
fn hear_choice(
  press: Press,
  edit input: io.Reader,
  ride: Ride,
  stage: Stage,
  verdict: Sheet,
  names: Names,
) -> Bool {
  var spare_rows = verdict.spare_rows()
  loop {
    line = input.read_line() else return false
    match accusation.read_choice(line, names) {
      some(:next) => return true
      some(:stop) => return false
      some(:replay) => {
        press.print(show.replay(ride, names, stage))
        press.print([show.tally(ride, names)])
        spare_rows = 0
      }
      none => spare_rows -= echoed_rows(line)
    }

    if spare_rows > 0 {
      press.print([show.choice()])
      spare_rows -= 1
    } else {
      press.print([copy verdict])
      spare_rows = verdict.spare_rows()
    }
  }
}

// The most rows that a terminal takes to echo this line. An escape shows as ^[.
fn echoed_rows(line: [u8]) -> Int {
  columns = line.sum(byte => if byte == '\t' { 8 } else if byte < ' ' { 2 } else { 1 })
  1 + columns / plate.width
}

fn main() -> u8 {
  options = cli.read<Options>("skipped") catch e { return cli.report(e) }
  names = read_names(options) catch e { return cli.report(cli.invalid("skipped", "--names: {e}")) }
  frame_time = options.frame_time else if Terminal.is_terminal(:output) { 500ms } else { 0s }

  // A chosen seed is kept short enough to pass on to a friend.
  seed = options.ride else u32(Random.below(1_000_000))
  press = Press { support: color_support(options.color), frame_time }
  (if options.tour { play_tour(press, seed, names) } else { play(press, seed, names) }) catch e {
    // A reader that has seen enough, such as `head`, needs no message.
    if e is io.Error { reason: :closed, .. } { return 141 }
    return io.report(1, "skipped: {e}")
  }

  0
}
