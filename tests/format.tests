// Holds the format still. The plain writer follows README.md, and shares no code with the package.

import codec
import crc
import random
import wildfire { Cell, Ground, Point, Region, Rules, Wind, World }
import ./games { any_actions, any_world, play }
import ./helpers { ragged, run, windy }

fn plain_save(world: World, base: World?) -> List<u8> {
  var save = copy "WILDFIRE".bytes
  for word in [1, 0, Int(base is not none)] { save.put_le64(u64(word)) }
  save.put_le64(if base is some(known) { base_check(known) } else { 0 })

  Region { right, bottom, .. } = world.bounds()
  for word in [u64(right), u64(bottom), world.seed, u64(world.ticks)] { save.put_le64(word) }
  Rules { spread, burn, smoke_fade, regrowth, embers, ember_reach } = world.rules
  floats: List<F64> = [
    world.wind.east,
    world.wind.south,
    spread,
    burn,
    smoke_fade,
    regrowth,
    embers,
  ]
  for number in floats { save.put_le64((number + 0.0).bits()) }
  save.put_le64(u64(ember_reach))

  columns = right.ceil_div(64)
  for index in 0..columns * bottom.ceil_div(64) {
    corner = Point(index % columns * 64, index / columns * 64)
    cells = tile_cells(world, corner)
    if base is some(known) and tile_cells(known, corner) == cells { continue }
    bytes = plain_cells(cells)
    save.put_le64(u64(index))
    save.put_le16(u16(bytes.size))
    save.extend(bytes)
  }

  save.store_le64(16, u64(save.size + 8))
  save.put_le64(crc.crc64(0, save))
  save
}

fn base_check(take base: World) -> u64 {
  base.wind = Wind { east: 0.0, south: 0.0 }
  base.rules = Rules {
    spread: 0.1,
    burn: 0.25,
    smoke_fade: 0.125,
    regrowth: 0.02,
    embers: 0.0005,
    ember_reach: 32,
  }

  plain_save(base, none).last_items(8).load_le64(0)
}

// Row by row, with none past the map's edges.
fn tile_cells(world: World, corner: Point) -> List<Cell?> {
  List.filled_by(4096, i => world.cell(Point(corner.x + i % 64, corner.y + i / 64)))
}

fn levels_of(cell: Cell?) -> [Int; 5] {
  Cell { fuel, planted, dampness, burn_age, smoke } = (cell else Cell {})
  [fuel, planted, dampness, burn_age, smoke]
}

fn plain_cells(cells: [Cell?]) -> List<u8> {
  if cells.all(cell => cell is none or cell == cells[0]) {
    return levels_of(cells[0]).map(level => u8(level))
  }

  var bytes = List<u8>()
  for layer in 0..5 {
    var above = [u64(0); 3]
    for y in 0..64 {
      var row = [u64(0); 3]
      for x in 0..64 {
        level = levels_of(cells[y * 64 + x])[layer]
        for bit in 0..3 { row[bit] |= u64((level >> bit) & 1) << x }
      }

      if y > 0 and row == above {
        bytes[bytes.size - 25] += 1
      } else {
        bytes.push(1)
        for word in row { bytes.put_le64(word) }
      }

      above = row
    }
  }

  bytes
}

test "both kinds of save are just what README.md describes" (seed: u64) {
  set_time_limit(120s)
  var rng = random.new(seed)
  (width, height) = [(65, 65), (129, 3), (2, 70), (64, 64)][rng.below(4)]
  base = any_world(edit rng, width, height)
  var world = copy base
  play(edit world, any_actions(edit rng, world.bounds(), rng.below(12)))
  expect world.save() == plain_save(world, none)
  expect world.save_changes(base) == plain_save(world, base)
}

// Three tiles: one with fire, smoke and a scar, one that's left alone, and one that's replanted.
fn first_base() -> World { World(130, 3, 7, _ => Ground { fuel: 3, dampness: 1 }) }

fn first_world() -> World {
  var world = first_base()
  world.wind = Wind { east: 0.7, south: -0.25 }
  world.rules = Rules { spread: 0.3, burn: 0.5, ember_reach: 9 }
  world.plant(Region(128, 0, 130, 3), 6)
  world.ignite(Region.around(Point(5, 1)))
  run(edit world, 12)
  world
}

// Version 1 wrote these. Players have such saves, so never change them to make a test pass.
const first_full_save = """
  57494c444649524501000000000000004802000000000000000000000000000000000000000000008200000000000000
  030000000000000007000000000000000c00000000000000666666666666e63f000000000000d0bf333333333333d33f
  000000000000e03f000000000000c03f7b14ae47e17a943ffca9f1d24d62403f09000000000000000000000000000000
  9001011ff9ffffffffffff0ffaffffffffffff0000000000000000010ff6ffffffffffff0ff8ffffffffffff00000000
  00000000011ff8ffffffffffff0ff0ffffffffffff00000000000000003d000000000000000000000000000000000000
  00000000000003ffffffffffffffffffffffffffffffff00000000000000003d00000000000000000000000000000000
  000000000000000003ffffffffffffffff000000000000000000000000000000003d0000000000000000000000000000
  000000000000000000000100030000000000000001000000000000100300000000000001000e000000000000000a0000
  000000000006000000000000011808000000000000100800000000000010000000000000003d00000000000000000000
  000000000000000000000000000001d01f000000000000f0bf000000000000f0bf00000000000001701f000000000000
  f05f010000000000f05f01000000000001183e000000000000783f000000000000783f0000000000003d000000000000
  000000000000000000000000000000000000010000000000000005000303010000020000000000000005000606010000
  04261a5714f15f9b
  """

const first_change_save = """
  57494c4446495245010000000000000039020000000000000100000000000000620ca10131e5a4bc8200000000000000
  030000000000000007000000000000000c00000000000000666666666666e63f000000000000d0bf333333333333d33f
  000000000000e03f000000000000c03f7b14ae47e17a943ffca9f1d24d62403f09000000000000000000000000000000
  9001011ff9ffffffffffff0ffaffffffffffff0000000000000000010ff6ffffffffffff0ff8ffffffffffff00000000
  00000000011ff8ffffffffffff0ff0ffffffffffff00000000000000003d000000000000000000000000000000000000
  00000000000003ffffffffffffffffffffffffffffffff00000000000000003d00000000000000000000000000000000
  000000000000000003ffffffffffffffff000000000000000000000000000000003d0000000000000000000000000000
  000000000000000000000100030000000000000001000000000000100300000000000001000e000000000000000a0000
  000000000006000000000000011808000000000000100800000000000010000000000000003d00000000000000000000
  000000000000000000000000000001d01f000000000000f0bf000000000000f0bf00000000000001701f000000000000
  f05f010000000000f05f01000000000001183e000000000000783f000000000000783f0000000000003d000000000000
  00000000000000000000000000000000000002000000000000000500060601000084364e94fcf0aaa8
  """

fn from_hex(lines: Str) -> List<u8> {
  codec.from_hex(lines.replace("\n", "")) else panic("the saves are in hex")
}

test "the saves of version 1 still load" {
  expect World.load(from_hex(first_full_save), 130, 3) == first_world()
  expect World.load_changes(from_hex(first_change_save), first_base()) == first_world()
}

test "a full save keeps its bytes" { expect first_world().save() == from_hex(first_full_save) }

// This was written when a change save knew its base by the wind and the rules too. Never change it.
const windy_change_save = """
  57494c444649524501000000000000007b0100000000000001000000000000009e6870efb6e84c394100000000000000
  420000000000000007000000000000000000000000000000000000000000e03f00000000000000009a9999999999c93f
  000000000000d03f000000000000c03f7b14ae47e17a943ffca9f1d24d62403f20000000000000000300000000000000
  e100020100000000000000000000000000000001000000000000003e0000000000000000000000000000000000000000
  00000000020100000000000000000000000000000001000000000000003e000000000000000000000000000000000000
  000000000000010000000000000000000000000000000000000000000000000101000000000000000100000000000000
  00000000000000003e000000000000000000000000000000000000000000000000400000000000000000000000000000
  0000000000000000000040000000000000000000000000000000000000000000000000eba8c3d0ddc3cfd6
  """

test "a change save that knows its base's wind and rules still loads against that base" {
  (save, base) = (from_hex(windy_change_save), windy(ragged(seed: 7)))
  var world = base.future()
  world.set_dampness(Region.around(Point(64, 65)), 3)
  expect World.load_changes(save, base).save() == world.save()
  expect World.load_changes(save, world) fails :wrong_base
  expect World.load_changes(save, base.future(1)) fails :wrong_base
}

test "an old change save needs its base's wind and rules, until it's saved again" {
  (calm_base, windy_base) = (ragged(seed: 7), windy(ragged(seed: 7)))
  expect World.load_changes(from_hex(windy_change_save), calm_base) fails :wrong_base

  save = World.load_changes(from_hex(windy_change_save), windy_base).save_changes(windy_base)
  expect save.size == 379

  loaded = World.load_changes(save, calm_base)
  expect loaded.rules == Rules { spread: 0.2 } and loaded.wind == Wind { east: 0.5 }
  expect loaded.cell(Point(64, 65)) == Cell { fuel: 5, planted: 5, dampness: 3 }
}

test "an old change save whose base had the default wind and rules loads once they're tuned" {
  var base = first_base()
  (base.rules.regrowth, base.wind.east) = (0.03, 0.5)
  expect World.load_changes(from_hex(first_change_save), base) == first_world()
}
