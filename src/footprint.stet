// Finds a splash's footprint: the cells of water that share its volume.
import ./decimals { written_ratio }
import ./fjord { Fjord, Measure }
import ./grid { Spot }

pub type Radius = F64 where 0.0 <= it <= 1e9, "must be from 0 to 1000000000"

// The square of the radius in cells, rounded down. It's worked out in decimal so that a tie is
// exact, since 0.3 / 0.1 is just under 3 in binary.
fn squared_reach(radius: Radius, cell_size: Measure) -> i128 {
  (whole_radius, whole_cell) = written_ratio(radius, cell_size)
  division = whole_radius.pow(2).div_rem_floor(whole_cell.pow(2)) else panic("a cell has a width")
  division.quotient.to_i128() else panic("a radius is at most a trillion cells")
}

// In cells, from center to center.
fn squared_distance(from: Spot, to: Spot) -> i128 {
  (across, down) = (i128(to.column - from.column), i128(to.row - from.row))
  across * across + down * down
}

// The cells are all water, and land seals none of them off from the center.
pub spec fn crosses_no_land(fjord: Fjord, center: Spot, cells: [Spot]) -> Bool {
  every spot in cells { fjord.is_water(spot) } and every region: Set<Spot> {
    if fjord.seals(region) and not region.has(center) {
      every spot in cells { not region.has(spot) }
    }
  }
}

spec fn is_within(reach: Int, center: Spot, spot: Spot) -> Bool {
  (across, down) = (spot.column - center.column, spot.row - center.row)
  across * across + down * down <= reach
}

// The water that's joined to the center without leaving the radius. The rest of the circle is left
// out, or a splash would reach over a spit of land, or into a sealed lake.
pub fn covered_cells(fjord: Fjord, center: Spot, radius: Radius) -> List<Spot> {
  require fjord.is_water(center)

  claim result.has(center)
  claim crosses_no_land(fjord, center, result)

  // It stays within the radius, and only that or a shore stops it.
  claim every spot in result {
    is_within(squared_reach(radius, fjord.cell_size), center, spot)
  }

  claim every spot in result {
    every next in spot.neighbors() {
      if fjord.is_water(next) and is_within(squared_reach(radius, fjord.cell_size), center, next) {
        result.has(next)
      }
    }
  }

  reach = squared_reach(radius, fjord.cell_size)
  var covered = Set.of([center]), explored = 0
  while explored < covered.size {
    invariant 0 <= explored <= covered.size and covered.has(center)
    invariant every spot in covered { fjord.is_water(spot) and is_within(reach, center, spot) }
    invariant every region: Set<Spot> {
      if fjord.seals(region) and not region.has(center) {
        every spot in covered { not region.has(spot) }
      }
    }

    invariant every index in 0..explored {
      every next in covered.key_at(index).neighbors() {
        if fjord.is_water(next) and is_within(reach, center, next) { covered.has(next) }
      }
    }

    spec before = covered
    neighbors = covered.key_at(explored).neighbors()
    for side, next in neighbors {
      invariant covered.size >= before.size
        and every index in 0..before.size { covered.key_at(index) == before.key_at(index) }
      invariant every spot in before { covered.has(spot) }
      invariant every done in neighbors[..side] {
        if fjord.is_water(done) and is_within(reach, center, done) { covered.has(done) }
      }

      if fjord.is_water(next) and squared_distance(center, next) <= reach { covered.add(next) }
    }

    explored += 1
  }

  // In reading order, the widest splashes play twice as fast.
  covered.into_list().sorted_by(spot => (spot.row, spot.column))
}
