// The colors of all that's around the map.
import shading { Rgb }
import ./canvas { color }

pub const night = color(0x0a1420)
pub const panel = color(0x132336)
pub const faint = color(0x3a5068)
pub const muted = color(0x93a7ba)
pub const bright = color(0xf2f6fa)

const marker_colors = [
  color(0xffc845),
  color(0xff7f6b),
  color(0x7fe08f),
  color(0xf59af0),
  color(0xffffff),
  color(0x6fd8ff),
]

pub fn marker_color(index: Int) -> Rgb { marker_colors[index % marker_colors.size] }
