// What a step tells the game to redraw.

import ../bits/band { Band, Place }
import ../bits/plane { Plane }
import ../map/geometry { Region }
import ../map/grid { Outcome }

// The rows and columns that some of a tile's cells are in.
pub data Footprint { rows: u64 = 0, columns: Band = band.empty }

pub inline fn Footprint.add(edit self, place: Place, cells: Band) {
  @rows |= u64(band.occupied(cells)) << (place * band.height)
  for k in 0..band.height { @columns[k] |= cells[k] }
}

pub simd fn Footprint.add_plane(edit self, cells: Plane) {
  for place in 0..band.count { @add(place, band.of(cells, place)) }
}

// The smallest region that has them all, if their tile covers `area`.
pub inline fn Footprint.region(self, area: Region) -> Region? {
  if @rows == 0 { return none }
  var columns: u64 = 0
  for k in 0..band.height { columns |= @columns[k] }
  Region {
    left: area.left + columns.trailing_zeros(),
    top: area.top + @rows.trailing_zeros(),
    right: area.left + columns.bit_width(),
    bottom: area.top + @rows.bit_width(),
  }
}

// A region around what has changed in each tile. Edited tiles come first, then those that stepping
// changed, and then those that only an ember did.
pub type Changes {
  edited: Map<Size, Region>,
  stepped: List<(Size, Region)> = [],  // In order of their tiles.
  lit_by_embers: Map<Size, Region> = Map(),
}

pub fn Changes.new(take edited: Map<Size, Region>) -> Changes { Changes { edited } }

pub fn Changes.add_stepped(edit self, outcomes: [Outcome]) {
  for outcome in outcomes {
    region = outcome.changed else continue
    if edit @edited.get(outcome.index) is some(noted) {
      noted = noted.hull(region)
    } else {
      @stepped.push((outcome.index, region))
    }
  }
}

// Notes a cell that an ember has lit.
pub fn Changes.add_lit(edit self, index: Size, region: Region) {
  at = @stepped.partition_point(((tile, _)) => tile < index)
  if edit @edited.get(index) is some(noted) {
    noted = noted.hull(region)
  } else if at < @stepped.size and @stepped[at].0 == index {
    @stepped[at].1 = @stepped[at].1.hull(region)
  } else {
    edit noted = @lit_by_embers.get_or_insert(index, region)
    noted = noted.hull(region)
  }
}

pub fn Changes.regions(self) -> List<Region> {
  var regions = @edited.values()
  regions.reserve(@stepped.size + @lit_by_embers.size)
  for (_, region) in @stepped { regions.push(region) }
  for _, region in @lit_by_embers { regions.push(region) }
  regions
}
