import cli
import io
import system
import ./display { Display }
import ./fjord { Mistake }
import ./frame_files
import ./layout { Layout, Width }
import ./playback
import ./report
import ./scales { Scales }
import ./scene { Scene }
import ./screen { Screen, most_markers }
import ./simulation { Survey }
import ./warnings

// Plays a scene of ice falling into a fjord, and prints when the waves arrive at each marker.
data Options {
  scene: cli.File,  // a JSON file with the map, the splashes and the markers
  out: cli.File?,   // save the frames in this folder, in place of any that are there
  width: Width?,    // of a frame, in pixels, which is 960 by default
  screen: Screen?,  // make each frame fill a screen of this size, such as 1920x1080
} where width is none or screen is none, "--screen sets the width, so leave out --width"

Options is cli.Cli {
  scene as "SCENE",
  out as "-o --out FOLDER",
  width as "--width PIXELS",
  screen as "--screen WIDTHxHEIGHT"
}

const default_width: Width = 960

fn Options.layout_for(self, scene: Scene) -> Layout {
  if @screen is some(screen) { return screen.layout_for(scene) }
  Layout.of_width(scene, @width else default_width)
}

const exit_bad_input: u8 = 2
const exit_lost_output: u8 = 3

fn complain(exit_code: u8, message: Str) -> u8 {
  io.report(exit_code, "ripples: {system.unquoted_line(message)}")
}

fn save_frames(scene: Scene, survey: Survey, layout: Layout, folder: Path) {
  display = Display.new(scene, survey, layout)
  frame_files.prepare(folder)
  playback.for_each_frame(scene, (number, snapshot) => {
    frame_files.save(folder, number, scene.frames, display.frame(snapshot).ppm())
  })
}

fn main() -> u8 {
  options = cli.read<Options>("ripples") catch e { return cli.report(e) }
  scene = Scene.parse(io.read_text(options.scene.path())) catch e {
    return match e {
      Mistake(mistake) => complain(exit_bad_input, mistake.message)
      io.Error(problem) => complain(exit_bad_input, "{problem}")
    }
  }

  if options.screen is not none and scene.markers.size > most_markers {
    return complain(exit_bad_input, "markers: a screen holds {most_markers} at most")
  }

  for warning in warnings.about(scene) { io.print_error("ripples: warning: {warning}") }

  survey = simulation.survey(scene)
  if options.out is some(folder) {
    save_frames(scene, survey, options.layout_for(scene), folder.path()) catch e {
      return complain(exit_lost_output, "{e}")
    }
  }

  var text = report.summary(scene, survey)
  if options.screen is some(screen) { text.add(report.caption(screen, Scales.new(scene, survey))) }
  io.write_stdout(text) catch e { return complain(exit_lost_output, "{e}") }

  0
}
