// Says how to read the map: a bar for its distances, and a key to its colors.
import shading { Rgb, Vec2, vec2 }
import ./layout { Layout }
import ./map_view
import ./palette { bright, muted }
import ./pen { Area, Label, Pen, number_room, small_text }
import ./report
import ./scales { Scales }

const ramp_width: F32 = 120.0
const swatch_width: F32 = 20.0
const swatch_height: F32 = 9.0
const bar_height: F32 = 4.0

// Between a thing and its label, and between one thing and the next.
const near: F32 = 5.0
const apart: F32 = 14.0

fn text_width(text: Str) -> F32 { label(text, vec2(0.0, 0.0)).width }

// The two halves of the key that `Legend.new` lays out. The depths have the longest numbers.
const depths_width = text_width("depth") + small_text + 2.0 * (number_room + near) + ramp_width
const waves_width = text_width("crest") + text_width("trough") + 2.0 * (apart + swatch_width + near)

// Between the bar's label and the key, when they share a line.
const least_gap: F32 = 21.0

// What a line needs after the bar's end, if the key is to go on it too.
pub const legend_width_without_bar = near + number_room + least_gap + depths_width + waves_width

pub type Legend {
  scales: Scales,
  bar: Area,
  ramp: Area,  // calm water, from the shallowest to the deepest
  crest: Area,
  trough: Area,
  pub readonly labels: List<Label>,
}

fn label(text: Str, start: Vec2) -> Label {
  Label(text, start, small_text, room: number_room, paint: muted)
}

// The key is laid out from right to left. These put one more part before `end`, and move that on.
fn label_before(edit end: Vec2, text: Str, gap: F32) -> Label {
  placed = label(text, end).ending()
  end.x -= placed.width + gap
  placed
}

fn swatch_before(edit end: Vec2, width: F32, gap: F32) -> Area {
  placed = Area {
    low: end - vec2(width, swatch_height / 2.0),
    high: end + vec2(0.0, swatch_height / 2.0),
  }

  end.x -= width + gap
  placed
}

pub fn Legend.new(layout: Layout, scales: Scales, cell_size: F64) -> Legend {
  length = F32(scales.bar / cell_size) * layout.map.pixels_per_cell / layout.unit

  // It starts on a whole pixel, so that only one of its ends is rounded.
  bar_start = (layout.bar_start * layout.unit).map(value => value.round()) / layout.unit
  bar_end = bar_start + vec2(length, 0.0)
  var end = layout.key_end, labels = List<Label>()
  labels.push(label(report.exact_meters(scales.bar), bar_end + vec2(near, 0.0)))
  labels.push(label_before(edit end, "trough", near))
  trough = swatch_before(edit end, swatch_width, apart)
  labels.push(label_before(edit end, "crest", near))
  crest = swatch_before(edit end, swatch_width, apart)
  labels.push(label_before(edit end, report.exact_meters(scales.deepest), near))
  ramp = swatch_before(edit end, ramp_width, near)
  labels.push(label_before(edit end, report.exact_meters(scales.shallowest), small_text))
  labels.push(label_before(edit end, "depth", 0.0))
  rise = vec2(0.0, bar_height / 2.0)
  bar = Area { low: bar_start - rise, high: bar_end + rise }
  Legend { scales, bar, ramp, crest, trough, labels }
}

// The calm water's color, this share of the way from the shallowest to the deepest.
fn Legend.ramp_color(self, share: F32) -> Rgb {
  shallowest = F32(@scales.shallowest / @scales.deepest)
  map_view.calm_color(shallowest + share * (1.0 - shallowest))
}

// All but the labels.
pub fn Legend.draw(self, edit pen: Pen) {
  pen.rectangle(@bar.low, @bar.high, bright)

  // Without its border, the trough would be lost in the background. It's a pixel on the smallest
  // screen.
  for swatch in [@ramp, @crest, @trough] {
    border = swatch.widened(1.5)
    pen.rectangle(border.low, border.high, muted)
  }

  pen.gradient(@ramp, share => @ramp_color(share))
  pen.rectangle(@crest.low, @crest.high, map_view.crest)
  pen.rectangle(@trough.low, @trough.high, map_view.trough)
}
