import json
import ./scene { Marker }

fn about_names(title: Text, names: [Text]) -> List<Text> {
  markers = names.map(name => Marker { name, column: 0, row: 0 })
  about(Scene.parse("""
    \{
      "title": {json.encode(title)}, "markers": {json.encode(markers)}, "splashes": [],
      "cell_size": 10, "duration": 1, "frames": 1, "arrival_height": 1,
      "depths": \{".": 40}, "map": ["."]
    }
    """))
}

test "the title and then each marker gets one warning, for its first box" {
  expect about_names("Ice 🧊 氷", ["жук", "Łódź", "Pier\n氷"]) == [
    "title: U+1F9CA is drawn as a box",
    "markers[0]: U+0436 is drawn as a box",
    "markers[2]: U+000A is drawn as a box",
  ]
}

test "a box is named as the scene wrote it, and not as its capital or its parts" {
  (title, code) = each(("й", "0439"), ("и\u{306}", "0438"), ("ßé한", "D55C"), ("ŉ", "0149"))
  expect about_names(title, []) == ["title: U+{code} is drawn as a box"]
}

test "an accent that's left off gets no warning, and nor does an empty name" {
  expect about_names("Hạ Long", ["C\u{35c}", "\u{309}", ""]) == []
}
