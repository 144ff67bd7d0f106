// Maps for the tests of several modules.
import ./fjord { Fjord, Measure }
import ./grid { Spot }

pub fn spot(column: Int, row: Int) -> Spot { Spot { column, row } }

// Cells are 10 m wide. Waves travel at 20 m/s in `.` and `~`, and at 10 m/s in `s`.
pub fn fjord_of(lines: [Text]) -> Fjord {
  deep: Measure = 400.0 / 9.81
  shallow: Measure = 100.0 / 9.81
  Fjord.parse(10.0, Map.of_pairs([(".", deep), ("~", deep), ("s", shallow)]), lines)
}

// A small scene, with a lake whose corner touches the fjord's, and a marker in each.
pub const cove = """
  \{
    "cell_size": 10, "duration": 12, "frames": 3, "arrival_height": 0.05,
    "splashes": [\{"column": 1, "row": 1, "time": 2, "volume": 300, "period": 4}],
    "markers": [
      \{"name": "Buoy", "column": 9, "row": 1},
      \{"name": "Lake", "column": 6, "row": 4}
    ],
    "depths": \{".": 40, "s": 10, "~": 40},
    "map": [
      "*...........~~",
      "*...........~~",
      "*sssss......~~",
      "#sssss########",
      "######sss#####",
      "######sss#####"
    ]
  }
  """
