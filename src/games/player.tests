// What the tests in this folder share. They all run the real main on a simulated machine.
import server/scenarios { run_command }
import ../names { own_name }
import ../ride { Ride }
import ../stage { Stage }

pub const second_asking = "Type just one name or color: Ada, Bas, Cor, Dot, Eli, Fay."
pub const offer = `Or type "again" for a second look, at half the points.`
pub const choice = "Type replay, next or stop."

// These rides end with different revenges.
pub fn each_ride() -> u32 { u32(each(7, 999_999, 4_294_967_294)) }

// All that a single ride prints in true color, given this input.
pub fn printed(seed: u32, answer: Str = "") -> Text {
  run_command("--ride {seed} --color always", input: answer).stdout
}

// Plays tour 7 with these lines, after which the input ends.
pub fn toured(lines: [Text], options: Str = "") -> Text {
  played = run_command("--tour --ride 7 {options}", input: lines.map(line => "{line}\n").join(""))
  expect played.exit_code == 0 and played.stderr == ""
  played.stdout
}

// The name of the rider who cheats in this stage of tour 7.
pub fn cheat_of(stage: Stage) -> Text { own_name(Ride.for_stage(7, stage).cheat) }
