import ./canvas { Canvas }
import ./grid { Grid }
import ./map_view { MapView }
import ./palette { night }
import ./samples { scene_of, spot }
import ./scene { Scene }
import ./screen { Screen }
import ./simulation

fn legend_of(scene: Scene, layout: Layout) -> Legend {
  Legend.new(layout, Scales.new(scene, simulation.survey(scene)), scene.fjord.cell_size)
}

fn drawn(legend: Legend, layout: Layout) -> Grid<Rgb> {
  var pen = Pen { canvas: Canvas.filled(layout.width, layout.height, night), unit: layout.unit }
  legend.draw(edit pen)
  pen.canvas.pixels
}

// The pixels along the middle of an area, as far as they aren't the background or a border.
fn colors_along(pixels: Grid<Rgb>, area: Area, unit: F32) -> List<Rgb> {
  row = (area.center().y * unit).to_int_clamped()
  (left, right) = ((area.low.x * unit).to_int_clamped(), (area.high.x * unit).to_int_clamped())
  List
    .filled_by(right - left + 6, column => pixels.at(spot(left - 3 + column, row)))
    .filter(pixel => pixel != night and pixel != muted)
}

test "the bar is as long as the cells that it says, to the nearest pixel" {
  (columns, rows, text, cells) = each(
    (23, 3, "50 m", 5.0),
    (7, 41, "100 m", 10.0),
    (1, 1, "2 m", 0.2),
    (900, 1, "2000 m", 200.0),
  )
  scene = scene_of(List.filled(rows, ".".repeat(columns)), [], [], 1)
  layout = each([
    Layout.of_width(scene, 320),
    Layout.of_width(scene, 777),
    Screen { width: 480, height: 1440 }.layout_for(scene),
    Screen { width: 801, height: 601 }.layout_for(scene),
  ])
  legend = legend_of(scene, layout)
  length = colors_along(drawn(legend, layout), legend.bar, layout.unit).size
  map_side = max(layout.map.width, layout.map.height)
  expect F64(length).is_near(F64(map_side) * cells / F64(max(columns, rows)), 0.501)
  expect legend.labels[0].text == text and legend.labels[0].start.x > legend.bar.high.x
}

fn looks_like(a: Rgb, b: Rgb) -> Bool {
  (a.r - b.r).abs() + (a.g - b.g).abs() + (a.b - b.b).abs() < 0.003
}

test "the key has the map's own colors, from the shallowest to the deepest, and crest and trough" {
  scene = scene_of(["s#.#.#."], [], [], 1)
  layout = Layout.of_width(scene, 700)
  legend = legend_of(scene, layout)
  heights = scene.fjord.terrain.map((at, _) => [0.0, 0.0, 0.0, 0.0, 1e30, 0.0, -1e30][at.column])
  map = MapView.new(scene.fjord, layout.map).shade(scene.fjord, heights, 0.01)
  pixels = drawn(legend, layout)
  ramp = colors_along(pixels, legend.ramp, layout.unit)
  expect looks_like(ramp[0], map.at(spot(50, 50)))
  expect looks_like(ramp[ramp.size - 1], map.at(spot(250, 50)))
  expect every index in 1..ramp.size { ramp[index].g < ramp[index - 1].g }
  expect looks_like(colors_along(pixels, legend.crest, layout.unit)[0], map.at(spot(450, 50)))
  expect looks_like(colors_along(pixels, legend.trough, layout.unit)[0], map.at(spot(650, 50)))
}

test "each of the key's labels is next to its own color" {
  scene = samples.cove.scene()
  legend = legend_of(scene, Layout.of_width(scene, 960))
  swatches: List<(F32, Text)> = [
    (legend.ramp.low.x, "[ramp]"),
    (legend.crest.low.x, "[light]"),
    (legend.trough.low.x, "[dark]"),
  ]
  parts = swatches + legend.labels.map(label => (label.start.x, label.text))
  expect parts.sorted_by(part => part.0).map(part => part.1).join(" ")
    == "20 m depth 10 m [ramp] 40 m [light] crest [dark] trough"
}

test "with the longest numbers, a legend takes just the width that a screen allows for" {
  layout = Layout.of_width(samples.cove.scene(), 960)
  scales = Scales { height: 1.0, ticks: [], bar: 1e9, shallowest: 1234.567, deepest: 1e9 }
  legend = Legend.new(layout, scales, cell_size: 1e9)
  [bar_label, .., first_in_key] = legend.labels else panic("a legend has labels")
  after_bar = bar_label.start.x + bar_label.width - legend.bar.high.x
  key_width = layout.key_end.x - first_in_key.start.x
  expect (after_bar + least_gap + key_width - legend_width_without_bar).abs() < 0.001
}

test "the trough's color has a border all round, even on the smallest screens" {
  scene = scene_of(["...", "..."], [], [spot(0, 0)], 1)
  layout = Screen { width: 480, height: each(480..490) }.layout_for(scene)
  pixels = drawn(legend_of(scene, layout), layout)
  var shown = 0
  pixels.for_each((at, pixel) => if looks_like(pixel, map_view.trough) {
    shown += 1
    expect at.neighbors().all(next => pixels.at(next) != night)
  })

  expect shown >= 70
}
