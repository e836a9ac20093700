// Who Skipped Their Turn: six cyclists in a woodcut gale, one of whom is a cheat.
import cli
import colors { ColorSupport }
import io
import terminal
import ./line
import ./riders { Rider }
import ./road
import ./scene { Scene }

// Six cyclists take turns in the wind. Watch for a minute, and name the one who doesn't.
data Options {
  color: ColorChoice = :auto,  // when to print in color
}

type ColorChoice = auto | always | off

Options is cli.Cli { color as "--color" }

fn color_support(choice: ColorChoice) -> ColorSupport {
  detected = terminal.palette(:output)
  match choice {
    :auto => detected
    :always => if detected is :plain | :no_color { :true_color } else { detected }
    :off => :plain
  }
}

fn main() -> u8 {
  options = cli.read<Options>("skipped") catch e { return cli.report(e) }
  barn = road.Roadside { landmark: :barn, distance: 24, verge: :upper }
  still = Scene(road.Road { first_tilt: 4, roadside: [barn] }, 0, line.formed(Rider.all, 4))
  io.write_stdout(still.draw().print(color_support(options.color))) catch e {
    return io.report(1, "skipped: {e}")
  }

  0
}
