// Maps for the tests of several modules.
import ./fjord { Fjord, Measure }
import ./grid { Spot }

pub fn spot(column: Int, row: Int) -> Spot { Spot { column, row } }

// Cells are 10 m wide. Waves travel at 20 m/s in `.` and `~`, and at 10 m/s in `s`.
pub fn fjord_of(lines: [Text]) -> Fjord {
  deep: Measure = 400.0 / 9.81
  shallow: Measure = 100.0 / 9.81
  Fjord.parse(10.0, Map.of_pairs([(".", deep), ("~", deep), ("s", shallow)]), lines)
}
