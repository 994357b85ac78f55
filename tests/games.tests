// Random games. Their maps are small and ragged, and the action is mostly where tiles meet.

import random { Rng }
import wildfire { Cell, Chance, Ground, Level, Point, Region, Rules, Speed, Wind, World }

pub type Action =
  | wait
  | ignite(Region)
  | extinguish(Region)
  | plant(Region, Level)
  | thin(Region, Level)
  | set_dampness(Region, Level)
  | set_weather(Rules, Wind)
  | cut_firebreak(List<Point>, Size)
  | switch_to_future(Size)

pub fn any_world(edit rng: Rng, width: Int, height: Int) -> World {
  grounds = List.filled_by(width * height, _ => Ground {
    fuel: min(rng.below(12), 7),
    dampness: max(rng.below(16) - 8, 0),
  })

  var world = World(width, height, rng.next(), point => grounds[point.y * width + point.x])
  world.rules = any_rules(edit rng)
  world.wind = any_wind(edit rng)
  world
}

// One action for each tick. The first starts a fire.
pub fn any_actions(edit rng: Rng, bounds: Region, ticks: Size) -> List<Action> {
  List.filled_by(ticks, tick => match if tick == 0 { 0 } else { rng.below(24) } {
    0 | 1 => Action.ignite(any_region(edit rng, bounds))
    2 => :extinguish(any_region(edit rng, bounds))
    3 => :plant(any_region(edit rng, bounds), rng.below(8))
    4 => :set_dampness(any_region(edit rng, bounds), rng.below(8))
    5 => :set_weather(any_rules(edit rng), any_wind(edit rng))
    6 => :cut_firebreak(any_path(edit rng, bounds), [0, 0, 0, 1, 2, 40][rng.below(6)])
    7 => :switch_to_future(rng.below(3))
    8 | 9 => :thin(any_region(edit rng, bounds), rng.below(8))
    else => :wait
  })
}

pub fn Action.apply(self, edit world: World) {
  match self {
    :wait => {}
    :ignite(region) => world.ignite(region)
    :extinguish(region) => world.extinguish(region)
    :plant(region, fuel) => world.plant(region, fuel)
    :thin(region, amount) => world.thin(region, amount)
    :set_dampness(region, dampness) => world.set_dampness(region, dampness)
    :set_weather(rules, wind) => (world.rules, world.wind) = (rules, wind)
    :cut_firebreak(path, radius) => world.cut_firebreak(path, radius)
    :switch_to_future(number) => world = world.future(number)
  }
}

pub fn play(edit world: World, actions: [Action]) {
  for action in actions {
    action.apply(edit world)
    world.step()
  }
}

pub fn any_rules(edit rng: Rng) -> Rules {
  Rules {
    spread: any_chance(edit rng),
    burn: any_chance(edit rng),
    smoke_fade: any_chance(edit rng),
    regrowth: any_chance(edit rng),
    embers: any_chance(edit rng).powi(4),
    ember_reach: rng.below(100),
  }
}

fn any_chance(edit rng: Rng) -> Chance {
  match rng.below(8) {
    0 => 0.0
    1 => 1.0
    else => rng.float()
  }
}

pub fn any_wind(edit rng: Rng) -> Wind {
  Wind { east: any_speed(edit rng), south: any_speed(edit rng) }
}

fn any_speed(edit rng: Rng) -> Speed { 2.0 * any_chance(edit rng) - 1.0 }

// Most are small squares. The rest have any shape, and may cover whole tiles or leave the map.
fn any_region(edit rng: Rng, bounds: Region) -> Region {
  if rng.chance(0.7) {
    return Region.around(any_point(edit rng, bounds), rng.below(5))
  }

  (left, right) = any_span(edit rng, bounds.right)
  (top, bottom) = any_span(edit rng, bounds.bottom)
  Region(left, top, right, bottom)
}

fn any_span(edit rng: Rng, extent: Int) -> (Int, Int) {
  if rng.chance(0.25) { return (-rng.below(2), extent + rng.below(2)) }
  (first, second) = (rng.below(extent), rng.below(extent))
  (min(first, second), max(first, second) + 1)
}

fn any_path(edit rng: Rng, bounds: Region) -> List<Point> {
  List.filled_by(rng.below(5), _ => any_point_on(edit rng, bounds))
}

pub fn any_point_on(edit rng: Rng, bounds: Region) -> Point {
  Point { x, y } = any_point(edit rng, bounds)
  Point(min(x, bounds.right - 1), min(y, bounds.bottom - 1))
}

// It may be just past the map's east or south edge.
fn any_point(edit rng: Rng, bounds: Region) -> Point {
  Point(near_seam(edit rng, bounds.right), near_seam(edit rng, bounds.bottom))
}

fn near_seam(edit rng: Rng, extent: Int) -> Int {
  if extent < 64 or rng.chance(0.25) { return rng.below(extent) }
  64 * (1 + rng.below(extent / 64)) + rng.below(12) - 6
}
