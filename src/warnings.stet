// Finds what would mislead visitors, in a scene that can still be played.
import ./lettering
import ./scene { Scene }

fn box_warning(label: Str, text: Str) -> Text? {
  character = try lettering.first_boxed(text)
  "{label}: U+{Int(character).hex(4).upper_ascii()} is drawn as a box"
}

// Each warning is one line.
pub fn about(scene: Scene) -> List<Text> {
  var found = List<Text>()
  if box_warning("title", scene.title) is some(warning) { found.push(warning) }
  for index, marker in scene.markers {
    if box_warning("markers[{index}]", marker.name) is some(warning) { found.push(warning) }
  }

  found
}
