// Scenes whose texts and numbers are as long as they can be, and ways to see where things are
// drawn.
import shading { vec2 }
import ./canvas { Canvas }
import ./grid { Grid }
import ./layout { Layout }
import ./pen { Area, Label, Pen }
import ./playback { Snapshot }
import ./samples { Design, depths_of, splash_at, spot }
import ./scene { Marker, Scene }
import ./simulation { Survey, Trace }

// `peak` is a round number, so the traces reach their charts' very top and bottom.
pub table Numbers | duration: F64 | cell_size: F64 | depth: F64         | peak: F64 | last_height: F64 {
  ordinary        | 220.0         | 20.0           | 16.0               | 2.0       | 0.183
  tiny            | 0.001         | 0.001          | 0.001234           | 0.001     | 0.000123
  uneven          | 1234.567      | 12.5           | 1234.567           | 2e3       | -1234.567
  large           | 8e6           | 2e5            | 7654321.0          | 5e6       | 1234.567
  too_long        | 1e9           | 1e9            | 40.774719673802245 | 1e15      | 1e-12
}

pub table Words | title: Str | name_part: Str | repeats: Size {
  short         | "Ice"      | "Buoy"         | 1
  longest       | "ÅÇÅÇ"     | "ÅÇ"           | 10
  spread        | "ßﬃﬃß"     | "ßﬃ"           | 10
  too_long      | "ÅÇÅÇ"     | "ÅÇ"           | 50
}

pub type Cells = Int where 1 <= it <= 70
pub type MarkerCount = Int where 0 <= it <= 12

pub data Exhibit {
  columns: Cells,
  rows: Cells,
  markers: MarkerCount,
  numbers: Numbers,
  words: Words,
}

// The markers are in the map's corners, and so is the ice, which falls at the start and the end.
pub fn Exhibit.scene(self) -> Scene {
  corners = [spot(0, 0), spot(@columns - 1, @rows - 1), spot(@columns - 1, 0), spot(0, @rows - 1)]
  markers = List.filled_by(@markers, index => Marker {
    name: @words.name_part.repeat(@words.repeats),
    column: corners[index % 4].column,
    row: corners[index % 4].row,
  })

  Design {
    title: @words.title.repeat(@words.repeats),
    cell_size: @numbers.cell_size,
    duration: @numbers.duration,
    frames: 1,
    arrival_height: 0.001,
    splashes: List.filled_by(4, at => splash_at(corners[at], F64(at % 2) * @numbers.duration)),
    markers,
    depths: depths_of([(".", @numbers.depth)]),
    map: List.filled(@rows, ".".repeat(@columns)),
  }.scene()
}

pub fn Exhibit.survey(self) -> Survey {
  (peak, last) = (@numbers.peak, @numbers.last_height)
  trace = Trace { heights: [0.0, peak, -peak, 0.0, peak, peak, -peak, last, -peak], arrival: 1 }
  Survey { time_step: @numbers.duration / 8.0, traces: List.filled(@markers, trace) }
}

pub fn Exhibit.snapshot(self, step: Int) -> Snapshot {
  heights = Grid.filled_by(@columns, @rows, _ => 0.0)
  Snapshot { time: F64(step) * @numbers.duration / 8.0, step, heights, fallen: @scene().splashes }
}

// In pixels, with the strokes' soft edges. Only letters with accents go past the capitals' lines.
pub fn ink_of(label: Label, unit: F32) -> Area {
  (above, below) = if label.text.is_ascii() { (F32(0.57), F32(0.57)) } else { (0.9, 0.74) }
  Area {
    low: (label.start - vec2(0.0, above * label.size)) * unit,
    high: (label.start + vec2(label.width, below * label.size)) * unit,
  }.widened(0.5)
}

pub fn overlap(a: Area, b: Area) -> Bool {
  a.low.x < b.high.x and b.low.x < a.high.x and a.low.y < b.high.y and b.low.y < a.high.y
}

pub fn holds(outer: Area, inner: Area) -> Bool {
  outer.low.min(inner.low) == outer.low and outer.high.max(inner.high) == outer.high
}

// In pixels.
pub fn map_area(layout: Layout) -> Area {
  low = vec2(F32(layout.map_corner.column), F32(layout.map_corner.row))
  Area { low, high: low + vec2(F32(layout.map.width), F32(layout.map.height)) }
}

const unpainted = shading.rgb(1.0, 0.0, 1.0)

// Which pixels a drawing changes.
pub fn touched_by(layout: Layout, draw: fn(edit Pen)) -> Grid<Bool> {
  var pen = Pen { canvas: Canvas.filled(layout.width, layout.height, unpainted), unit: layout.unit }
  draw(edit pen)
  pen.canvas.pixels.map((_, pixel) => pixel != unpainted)
}
