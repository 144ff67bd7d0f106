import cli
import io
import system
import ./fjord { Mistake }
import ./report
import ./scene { Scene }
import ./simulation

// Plays a scene of ice falling into a fjord, and prints when the waves arrive at each marker.
data Options {
  scene: cli.File,  // a JSON file with the map, the splashes and the markers
}

Options is cli.Cli { scene as "SCENE" }

const exit_bad_input: u8 = 2
const exit_lost_output: u8 = 3

fn complain(exit_code: u8, message: Str) -> u8 {
  io.report(exit_code, "ripples: {system.unquoted_line(message)}")
}

fn main() -> u8 {
  options = cli.read<Options>("ripples") catch e { return cli.report(e) }
  scene = Scene.parse(io.read_text(options.scene.path())) catch e {
    return match e {
      Mistake(mistake) => complain(exit_bad_input, mistake.message)
      io.Error(problem) => complain(exit_bad_input, "{problem}")
    }
  }

  survey = simulation.survey(scene)
  io.write_stdout(report.summary(scene, survey)) catch e {
    return complain(exit_lost_output, "{e}")
  }

  0
}
