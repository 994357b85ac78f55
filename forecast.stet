// Where fire went, in each of several futures.

import ./bits/dice { Chance }
import ./bits/plane { Plane, side }
import ./map/geometry { Point, Region }
import ./map/tiling as tilings { Tiling }
import ./tick/future { Scar }

pub type FutureCount = Size where it >= 1

// One tile's part of a forecast. It has a plane for each future in which fire reached it.
data Threat { area: Region, planes: List<Plane> = [] }

pub type Forecast {
  pub readonly futures: FutureCount,
  threats: Map<Point, Threat>,  // By the tile's north-west corner.
}

// It's a plain function so that the package's users, who get Forecast's methods, don't get it.
pub fn combine(tiling: Tiling, scars: [List<Scar>]) -> Forecast {
  var threats = Map<Point, Threat>()
  for future in scars {
    for Scar { index, cells } in future {
      area = tiling.area_of(index)
      threats.get_or_insert(Point(area.left, area.top), Threat { area }).planes.push(cells.value)
    }
  }

  Forecast { futures: scars.size, threats }
}

// The share of the futures in which a cell was on fire at any time, including the start.
pub fn Forecast.risk(self, point: Point) -> Chance {
  (x, y) = (point.x.floor_mod(side), point.y.floor_mod(side))
  threat = @threats.get(Point(point.x - x, point.y - y)) else return 0.0
  F64(threat.planes.count(cells => plane.is_set(cells[y], x))) / F64(@futures)
}

// How many of a region's cells were on fire at any time, on average.
pub fn Forecast.mean_burned(self, region: Region) -> F64 {
  var burned = 0
  for _, threat in @threats {
    part = threat.area.intersection(region)
    if part.is_empty() { continue }
    mask = tilings.columns_of(part)
    for cells in threat.planes {
      for y in part.top..part.bottom { burned += (cells[y % side] & mask).count_ones() }
    }
  }

  F64(burned) / F64(@futures)
}

// Regions that hold every cell with any risk. They're on the map, and don't overlap.
pub fn Forecast.regions(self) -> List<Region> { @threats.map((_, threat) => threat.area) }
