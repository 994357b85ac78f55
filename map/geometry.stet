part proofs/geometry

// x grows to the east and y to the south, from (0, 0) in the map's north-west corner.
pub data Point { x: Int, y: Int }

pub fn Point.new(x: Int, y: Int) -> Point { Point { x, y } }

// A rectangle of cells, which stops just short of `right` and `bottom`.
pub data Region { left: Int, top: Int, right: Int, bottom: Int }

pub fn Region.new(left: Int, top: Int, right: Int, bottom: Int) -> Region {
  Region { left, top, right, bottom }
}

// The square that reaches `radius` cells to each side of `center`. It's cut off at the ends of
// Int's range, which no map comes near.
pub fn Region.around(center: Point, radius: Size = 0) -> Region {
  Region {
    left: center.x.saturating_sub(radius),
    top: center.y.saturating_sub(radius),
    right: center.x.saturating_add(radius + 1),
    bottom: center.y.saturating_add(radius + 1),
  }
}

pub fn Region.has(self, point: Point) -> Bool {
  @left <= point.x < @right and @top <= point.y < @bottom
}

// The same, for a proof's numbers, which have no limit.
pub spec fn Region.covers(self, x: Int, y: Int) -> Bool {
  @left <= x < @right and @top <= y < @bottom
}

pub fn Region.is_empty(self) -> Bool { @right <= @left or @bottom <= @top }

pub fn Region.intersection(self, other: Region) -> Region {
  claim every point: Point { result.has(point) == (@has(point) and other.has(point)) }

  Region {
    left: max(@left, other.left),
    top: max(@top, other.top),
    right: min(@right, other.right),
    bottom: min(@bottom, other.bottom),
  }
}

// A region that holds both. If neither is empty, it's the smallest that does.
pub fn Region.hull(self, other: Region) -> Region {
  claim every point: Point {
    if @has(point) or other.has(point) { result.has(point) }
  }

  Region {
    left: min(@left, other.left),
    top: min(@top, other.top),
    right: max(@right, other.right),
    bottom: max(@bottom, other.bottom),
  }
}

// The parts of a region to the north, west, east and south of a hole. Some may be empty.
pub inline fn parts_outside(region: Region, hole: Region) -> [Region; 4] {
  claim every point: Point {
    (any k in 0..4 { result[k].has(point) }) == (region.has(point) and not hole.has(point))
  }

  middle = Region {
    ..region,
    top: max(region.top, hole.top),
    bottom: min(region.bottom, hole.bottom),
  }

  [
    Region { ..region, bottom: min(region.bottom, hole.top) },
    Region { ..middle, right: min(region.right, hole.left) },
    Region { ..middle, left: max(region.left, hole.right) },
    Region { ..region, top: max(region.top, hole.bottom) },
  ]
}

// The cells along the lines from each point of a path to the next.
pub fn trail(path: [Point]) -> List<Point> {
  claim result.first() == path.first() and result.last() == path.last()
  claim every point in path { result.has(point) }

  // A firebreak has no gaps, even where it turns.
  claim every i in 1..result.size { touch(result[i - 1], result[i]) }

  var points = List<Point>()
  for done, end in path {
    invariant points.first() == path[..done].first() and points.last() == path[..done].last()

    points.append(line(path[max(done - 1, 0)], end))
  }

  points
}

// Whether two cells are the same, or meet at a side.
pub spec fn share_side(a: Point, b: Point) -> Bool {
  opaque

  (a.x == b.x and -1 <= b.y - a.y <= 1) or (a.y == b.y and -1 <= b.x - a.x <= 1)
}

// Whether two cells are the same, or meet at a side or a corner.
pub spec fn touch(a: Point, b: Point) -> Bool { -1 <= b.x - a.x <= 1 and -1 <= b.y - a.y <= 1 }

// The cells nearest to a straight line, with both ends. Each touches the next at a side or a
// corner.
pub fn line(start: Point, end: Point) -> List<Point> {
  claim result.first() == start and result.last() == end

  // A firebreak has no gaps.
  claim every i in 1..result.size { touch(result[i - 1], result[i]) }

  steps = max((end.x - start.x).abs(), (end.y - start.y).abs())
  if steps == 0 { return [start] }
  prove every i in 1..=steps {
    -1 <= partway(start.x, end.x, i, steps) - partway(start.x, end.x, i - 1, steps) <= 1
      and -1 <= partway(start.y, end.y, i, steps) - partway(start.y, end.y, i - 1, steps) <= 1
  } by {
    moves_by_one(end.x - start.x, i, steps)
    moves_by_one(end.y - start.y, i, steps)
  }

  List.filled_by(
    steps + 1,
    step => Point(partway(start.x, end.x, step, steps), partway(start.y, end.y, step, steps)),
  )
}

fn partway(start: Int, end: Int, step: Int, steps: Int) -> Int {
  start + (2 * (end - start) * step + steps).floor_div(2 * steps)
}

expect line(Point(3, 0), Point(0, 1)) == [Point(3, 0), Point(2, 0), Point(1, 1), Point(0, 1)]
expect Region.around(Point(5, 9), 2) == Region(3, 7, 8, 12)
expect Region.around(Point(Int.max_value(), Int.min_value()), 2).left == Int.max_value() - 2
expect Region(0, 0, 4, 4).intersection(Region(4, 0, 8, 4)).is_empty()
