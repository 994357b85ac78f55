// Saves that have been damaged, and forged ones whose checks match. Offsets are as in README.md.

import crc
import random
import tasks { Limits }
import wildfire { Point, Region, SaveError, World }
import ./games { any_actions, any_world, play }
import ./helpers { cells_of, ragged, run }

fn burned() -> World {
  var world = ragged()
  world.ignite(Region.around(Point(63, 63)))
  run(edit world, 50)
  world
}

type Kind = full | changes

fn Kind.save(self, world: World, against: World) -> List<u8> {
  if self is :full { world.save() } else { world.save_changes(against) }
}

fn Kind.load(self, save: [u8], against: World) -> World fails SaveError {
  if self is :full { World.load(save, 8192, 8192) } else { World.load_changes(save, against) }
}

// Makes a save's length and its check match the rest of it.
fn resealed(take save: List<u8>) -> List<u8> {
  end = save.size - 8
  save.store_le64(16, u64(save.size))
  save.store_le64(end, crc.crc64(0, save[..end]))
  save
}

fn with_word(take save: List<u8>, at: Size, word: u64) -> List<u8> {
  save.store_le64(at, word)
  resealed(save)
}

// A save of `ragged()`'s header, with these tiles.
fn with_tiles(kind: Kind, tiles: [(u64, List<u8>)]) -> List<u8> {
  var save = copy kind.save(ragged(), ragged())[..136]
  for (index, cells) in tiles {
    save.put_le64(index)
    save.put_le16(u16(cells.size))
    save.extend(cells)
  }

  save.put_le64(0)
  resealed(save)
}

const grown: List<u8> = [5, 5, 0, 0, 0]

// The last tile has just two cells on the map, at the west end of its first two rows.
fn with_last_tile(kind: Kind, cells: List<u8>) -> List<u8> {
  with_tiles(kind, [(0, grown), (1, grown), (2, grown), (3, cells)])
}

// A tile with a level of 1 in some cells of the first rows of one layer, and nothing else.
fn marked(layer: u8, rows: u8, cells: u64) -> List<u8> {
  var bytes = List<u8>()
  for other in u8(0)..5 {
    for (count, ones) in [(rows, if other == layer { cells } else { 0 }), (64 - rows, u64(0))] {
      bytes.push(count)
      for word in [ones, 0, 0] { bytes.put_le64(word) }
    }
  }

  bytes
}

test "a save that's cut short, lengthened or has a byte changed is refused" {
  set_time_limit(120s)
  (kind, against) = (each(Kind.all), ragged())
  save = kind.save(burned(), against)
  expect kind.load(save, against) == burned()
  expect kind.load(save + [0], against) fails :damaged
  for at in 0..save.size {
    expect kind.load(save[..at], against) fails cut
      and cut == if at == 0 { SaveError.not_a_save } else { SaveError.damaged }

    var altered = copy save
    altered[at] ^= u8(1 + at * 37 % 255)
    expect kind.load(altered, against) fails changed
      and changed == if at < 8 { SaveError.not_a_save } else { SaveError.damaged }
  }
}

test "other bytes are not a save, and a higher version is newer" {
  kind = each(Kind.all)
  expect kind.load("hello, this is no wildfire".bytes, ragged()) fails :not_a_save
  expect kind.load(with_word(kind.save(burned(), ragged()), 8, 2), ragged()) fails :newer_version
}

test "a save's check, its version and its kind are tested before its size" {
  world = ragged(seed: 7)
  var save = world.save()
  expect World.load(save, 1, 1) fails :too_large

  save.store_le64(8, 2)
  expect World.load(save, 1, 1) fails :damaged
  expect World.load(resealed(save), 1, 1) fails :newer_version
  expect World.load(world.save_changes(world), 1, 1) fails :wrong_base
}

test "a forged cell that can't exist is damaged" {
  kind = each(Kind.all)
  expect kind.load(with_last_tile(kind, grown), ragged()) == ragged()

  impossible: List<List<u8>> = [
    [0, 5, 0, 1, 7],  // It burns without fuel.
    [5, 4, 0, 0, 0],  // It has more fuel than was planted.
    [5, 5, 0, 2, 6],  // It has burned through a tick, and has too little smoke.
    [5, 8, 0, 0, 0],
  ]

  for cells in impossible {
    expect kind.load(with_last_tile(kind, cells), ragged()) fails :damaged
  }
}

test "forged ground, dampness or smoke past the map's edge is damaged" {
  (kind, layer) = (each(Kind.all), each(u8(1), 2, 4))
  expect kind.load(with_last_tile(kind, marked(layer, 2, 1)), ragged()) succeeds
  expect kind.load(with_last_tile(kind, marked(layer, 2, 3)), ragged()) fails :damaged
  expect kind.load(with_last_tile(kind, marked(layer, 3, 1)), ragged()) fails :damaged
}

test "a forged kind, size, count of ticks, wind or rule that can't exist is damaged" {
  kind = each(Kind.all)
  (at, word) = each(
    (24, u64(2)),
    (40, 0),
    (40, 64),
    (48, 129),
    (64, 1 << 56),
    (72, (1.5).bits()),
    (88, (0.0 / 0.0).bits()),
  )

  expect kind.load(with_word(kind.save(burned(), ragged()), at, word), ragged()) fails :damaged
}

test "a forged tile that's off the map, missing or given twice is damaged" {
  kind = each(Kind.all)
  for last in [u64(2), 4, 1 << 56, u64.max_value()] {
    save = with_tiles(kind, [(0, grown), (1, grown), (2, grown), (last, grown)])
    expect kind.load(save, ragged()) fails :damaged
  }

  expect Kind.full.load(with_tiles(:full, [(0, grown), (1, grown)]), ragged()) fails :damaged
}

test "a forged map of a billion cells each way is refused at once, whatever the game accepts" {
  extent = each(u64(1_000_000_000), 1 << 56)
  save = with_word(with_word(ragged().save(), 40, extent), 48, extent)
  tasks.isolated(limits: Limits { cpu: :total(1ms), memory: 1 << 16 }, () => {
    expect World.load(save, 8192, 8192) fails :too_large
    expect World.load(save, Size.largest(), Size.largest()) fails :damaged
  })
}

test "a world with the most ticks and the longest reach that load can be played" {
  var world = World.load(with_word(with_word(burned().save(), 64, 1 << 55), 128, 1 << 56), 65, 66)
  world.rules.embers = 1.0
  world.ignite(world.bounds())
  expect world.forecast(40).risk(Point(0, 0)) == 1.0
  run(edit world, 40)
  expect world.ticks == (1 << 55) + 40
}

test "any forgery is refused, or gives a world that keeps the rules" (seed: u64) {
  set_time_limit(120s)
  var rng = random.new(seed)
  against = any_world(edit rng, 67, 5)
  var world = copy against
  play(edit world, any_actions(edit rng, world.bounds(), 6))
  kind = Kind.all[rng.below(2)]
  for _ in 0..10 {
    var save = kind.save(world, against)
    save[8 + rng.below(min(save.size - 8, 128 << rng.below(6)))] ^= u8(1) << rng.below(8)
    if rng.chance(0.1) { save.truncate(rng.between(32, save.size)) }
    var loaded = kind.load(resealed(save), against) catch _ { continue }
    cells = cells_of(loaded)
    expect cells.all(cell => cell.fuel <= cell.planted and (cell.fuel > 0 or cell.burn_age == 0))
    expect loaded.burning_cells() == cells.count(cell => cell.is_burning())

    var sleepless = Kind.full.load(loaded.save(), against)
    for _ in 0..3 { expect loaded.step() == sleepless.step_every_tile() }
    expect loaded == sleepless
  }
}
