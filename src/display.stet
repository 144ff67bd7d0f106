// Draws a whole frame: the title and the clock, the map and its legend, and a chart for each
// marker.
import shading { vec2 }
import ./axis { Axis }
import ./canvas { Canvas }
import ./chart { Chart }
import ./grid { Grid, Spot }
import ./layout { Layout, margin }
import ./legend { Legend }
import ./map_view { MapView }
import ./palette { bright, muted, night }
import ./pen { Label, Pen }
import ./playback { Snapshot }
import ./report
import ./scales { Scales }
import ./scene { Scene }
import ./simulation { Survey }
import ./symbols { draw_badge, draw_iceberg }

const clock_room: F32 = 128.0

pub type Display {
  scene: read Scene,
  survey: read Survey,
  scales: Scales,
  layout: Layout,
  legend: Legend,
  map: MapView,
}

pub fn Display.new(scene: read Scene, survey: read Survey, layout: Layout) -> Display {
  scales = Scales.new(scene, survey)
  legend = Legend.new(layout, scales, scene.fjord.cell_size)
  Display { scene, survey, scales, layout, legend, map: MapView.new(scene.fjord, layout.map) }
}

fn Display.chart(self, index: Int) -> Chart {
  Chart { scene: @scene, survey: @survey, scales: @scales, index, area: @layout.chart(index) }
}

fn Display.axis(self) -> Axis? {
  if @scene.markers.is_empty() { none } else { @chart(@scene.markers.size - 1).axis() }
}

// All that's written, apart from the numbers in the badges.
fn Display.labels(self, snapshot: Snapshot) -> List<Label> {
  title = vec2(margin, @layout.title_middle)
  clock = vec2(@layout.right() - clock_room, title.y)
  time = report.seconds(snapshot.time, @survey.time_step)
  var labels: List<Label> = [
    Label(@scene.title, title, 18.0, room: clock.x - title.x - margin, paint: bright),
    Label(time, clock, 18.0, room: clock_room, paint: muted),
  ]
  labels += @legend.labels
  for index in 0..@scene.markers.size { labels += @chart(index).labels(snapshot.step) }
  if @axis() is some(axis) { labels += axis.labels() }
  labels
}

pub fn Display.frame(self, snapshot: Snapshot) -> Canvas {
  map = @map.shade(@scene.fjord, snapshot.heights, @scene.arrival_height)
  corner = @layout.map_corner
  pixels = Grid.filled_by(
    @layout.width,
    @layout.height,
    pixel => map.get(Spot { column: pixel.column - corner.column, row: pixel.row - corner.row })
      else night,
  )
  var pen = Pen { canvas: Canvas { pixels }, unit: @layout.unit }
  for label in @labels(snapshot) { pen.write(label) }
  @legend.draw(edit pen)
  for splash in snapshot.fallen { draw_iceberg(edit pen, @layout.place_of(splash.spot())) }
  for index, marker in @scene.markers {
    has_arrived = @survey.traces[index].arrival_by(snapshot.step) is not none
    draw_badge(edit pen, index, @layout.place_of(marker.spot()), has_arrived)
    @chart(index).draw(edit pen, snapshot.step)
  }

  if @axis() is some(axis) { axis.draw(edit pen, snapshot.fallen) }
  pen.canvas
}
