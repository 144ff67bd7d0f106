import cli
import io
import system
import ./display { Display }
import ./fjord { Mistake }
import ./frame_files
import ./layout { Layout, Width }
import ./playback
import ./report
import ./scene { Scene }
import ./simulation { Survey }
import ./warnings

// Plays a scene of ice falling into a fjord, and prints when the waves arrive at each marker.
data Options {
  scene: cli.File,     // a JSON file with the map, the splashes and the markers
  out: cli.File?,      // save the frames in this folder, in place of any that are there
  width: Width = 960,  // of a frame, in pixels
}

Options is cli.Cli {
  scene as "SCENE", out as "-o --out FOLDER", width as "--width PIXELS"
}

const exit_bad_input: u8 = 2
const exit_lost_output: u8 = 3

fn complain(exit_code: u8, message: Str) -> u8 {
  io.report(exit_code, "ripples: {system.unquoted_line(message)}")
}

fn save_frames(scene: Scene, survey: Survey, layout: Layout, folder: Path) {
  display = Display.new(scene, survey, layout)
  frame_files.prepare(folder)
  playback.for_each_frame(scene, (number, snapshot) => {
    frame_files.save(folder, number, scene.frames, display.frame(snapshot).ppm())
  })
}

fn main() -> u8 {
  options = cli.read<Options>("ripples") catch e { return cli.report(e) }
  scene = Scene.parse(io.read_text(options.scene.path())) catch e {
    return match e {
      Mistake(mistake) => complain(exit_bad_input, mistake.message)
      io.Error(problem) => complain(exit_bad_input, "{problem}")
    }
  }

  for warning in warnings.about(scene) { io.print_error("ripples: warning: {warning}") }

  survey = simulation.survey(scene)
  if options.out is some(folder) {
    save_frames(scene, survey, Layout.of_width(scene, options.width), folder.path()) catch e {
      return complain(exit_lost_output, "{e}")
    }
  }

  io.write_stdout(report.summary(scene, survey)) catch e {
    return complain(exit_lost_output, "{e}")
  }

  0
}
