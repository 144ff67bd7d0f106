import ./samples { fjord_of, spot }

fn view_of(fjord: Fjord, max_width: Size, max_height: Size) -> MapView {
  MapView.new(fjord, MapSize.within(fjord, max_width, max_height))
}

test "a map keeps its shape, and fills the width or the height" {
  wide = view_of(fjord_of(["....", "...."]), 40, 30)
  tall = view_of(fjord_of(["..", "..", ".."]), 40, 30)
  thread = view_of(fjord_of([".".repeat(200)]), 40, 30)
  expect [wide, tall, thread].map(view => (view.backdrops.columns, view.backdrops.rows()))
    == [(40, 20), (20, 30), (40, 1)]
}

test "crests are lighter than calm water, troughs are darker, and so is deep water" {
  fjord = fjord_of([".#.#.#s"])
  heights = fjord.terrain.map((at, _) => [1.0, 0.0, 0.0, 0.0, -1.0, 0.0, 0.0][at.column])
  pixels = view_of(fjord, 70, 10).shade(fjord, heights, 0.5)
  [high, calm, low, shallow] =
    [5, 25, 45, 65].map(column => pixels.at(spot(column, 5)).g) else panic("four pixels")
  expect high > calm + 0.1 and calm > low + 0.03 and shallow > calm + 0.05
}

test "no wave is drawn in a lake that touches the fjord at its corners" {
  fjord = fjord_of([".#.", "#.#", ".#."])
  view = view_of(fjord, 60, 60)
  calm = view.shade(fjord, fjord.terrain.map((_, _) => 0.0), 0.1)
  heights =
    fjord.terrain.map((at, cell) => if cell.is_water() and at != spot(1, 1) { 50.0 } else { 0.0 })
  view.shade(fjord, heights, 0.1).for_each((pixel, paint) => {
    if 20 <= pixel.column < 40 and 20 <= pixel.row < 40 { expect paint == calm.at(pixel) }
    if pixel == spot(10, 10) { expect paint != calm.at(pixel) }
  })
}

test "no wave is drawn on a spit of land, or behind it" {
  fjord = fjord_of([".{each("#", "*")}."])
  view = view_of(fjord, 60, 20)
  calm = view.shade(fjord, fjord.terrain.map((_, _) => 0.0), 0.1)
  heights = fjord.terrain.map((at, _) => if at.column == 0 { 50.0 } else { 0.0 })
  view.shade(fjord, heights, 0.1).for_each((pixel, paint) => {
    // A smaller change than this is under half of one level in a PPM.
    expect ((paint.r - calm.at(pixel).r).abs() > 0.001) == (pixel.column < 20)
  })
}
