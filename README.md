# wildfire

This is a package for games. It spreads fire, smoke and regrowth across a map of millions of cells,
following the wind and the fuel. A game steps the world a tick at a time, and is told which regions to
redraw. It can also forecast where a fire will go, to show the player whether a firebreak would help.
The same seed and the same actions give the same world, on any number of cores.

## Getting started
Add the package to your program with `stet add PATH_TO_THIS_FOLDER games/wildfire`. This game starts a
fire, plays 100 ticks, and then asks whether a firebreak would save a town. Put it in src/main.stet,
and run `stet build && tmp/main`.

```stet
import games/wildfire { Ground, Point, Region, Wind, World }

fn main() {
  var world = World(2048, 2048, seed: 7, ground_at: _ => Ground { fuel: 6, dampness: 1 })
  world.wind = Wind { east: 0.7 }
  world.ignite(Region.around(Point(900, 1000), 2))

  // Each tick says what to redraw.
  var redrawn = 0
  for _ in 0..100 {
    for region in world.step() {
      world.each_cell(region, (_point, _cell) => { redrawn += 1 })
    }
  }

  Console.print("{world.burning_cells()} cells are burning, after {redrawn} were redrawn")

  // Would a firebreak save the town? Try it on a copy.
  town = Region(1100, 950, 1200, 1050)
  var plan = world.future()
  plan.cut_firebreak([Point(1050, 700), Point(1050, 1300)], radius: 12)
  before = world.forecast(ticks: 400, futures: 8).mean_burned(town)
  after = plan.forecast(ticks: 400, futures: 8).mean_burned(town)
  Console.print("The town loses {before} cells without it, and {after} with it")
}
```

It prints:

```text
1336 cells are burning, after 214445 were redrawn
The town loses 9940.875 cells without it, and 0 with it
```

Your game's first `stet release` also proves the package's claims that it depends on, which takes
about 5 minutes on 4 cores.

For a larger example, the demo forecasts a fire with and without a firebreak, plays it out, and draws
all that in a picture. Run it from this folder:

    stet build demo/main.stet -o tmp/demo && tmp/demo tmp/fire.bmp

## The map
A point's x grows to the east and its y to the south. `Region(left, top, right, bottom)` stops just
short of `right` and `bottom`. Each cell holds five *levels*, which are whole numbers from 0 to 7:

| Level | What it means |
|-|-|
| `fuel` | This is how much the cell has left to burn. |
| `planted` | This is the fuel that it grows back to. On a new map, every cell has all of it. |
| `dampness` | The higher this is, the less likely the cell is to catch. |
| `burn_age` | This is 0 if the cell isn't burning. Otherwise it counts the ticks alight, up to 7. |
| `smoke` | This is how thick the smoke over the cell is. |

The package keeps the cells in *tiles* of 64 by 64, as planes of bits, so that it can roll a chance
for 64 cells at once. A tile where nothing can happen *sleeps*, and a tick skips it.

## The rules of a tick
The world's `wind` has a speed to the `east` and one to the `south`, each from -1 to 1, and starts
still. Its `rules` hold the numbers that are named below, and each is given here with its default.
- **Spread.** Each of a cell's eight neighbors that's burning may spark it. In still air, one that's
  beside it does so with the chance `spread` (0.1). In a wind, that's `spread × (1 + tailwind / 2)³`,
  where the tailwind is the part of the wind that blows from that neighbor to the cell. A diagonal
  neighbor has half the chance, and no spark passes diagonally between two cells without fuel. A
  sparked cell that has fuel then catches with a chance of `(fuel + 1) / 8 × (8 − dampness) / 8`.
- **Burning.** A burning cell loses a level of fuel with the chance `burn` (0.25), and goes out with
  its last.
- **Embers.** A cell whose burn age is 4 or more throws an ember with the chance `embers` (0.0005). It
  lands up to `ember_reach × wind` cells downwind, give or take an eighth of `ember_reach` (32 cells),
  and catches as a spark does. `embers: 0.0` turns them off.
- **Smoke.** A burning cell has smoke 7. Any other takes the smoke of a cell beside it, most likely
  the one upwind, and that thins by a level with the chance `smoke_fade` (0.125).
- **Regrowth.** Once in 16 ticks, a cell that has less fuel than was planted, and isn't burning,
  gains a level with the chance `regrowth` (0.02).

## What a game can do
| To | Call |
|-|-|
| Advance a tick, and get the regions that changed | `step()` |
| Read the map | `cell(point)`, `each_cell(region, visit)`, `burning_cells()`, `awake_tiles()` |
| Change the map | `ignite`, `extinguish`, `plant`, `thin`, `set_dampness`, `cut_firebreak` |
| Change the weather or the rates | Set `wind` or `rules` |
| Get a cheap copy to try things on | `future()`, or `future(n)` for other luck |
| See where the fire may go | `forecast(ticks, futures)`, and its `risk(point)`, `mean_burned(region)` and `regions()` |
| Save all of it, and load that | `save()`, `World.load(bytes, max_width, max_height)` |
| Save how it differs from a base, and load that | `save_changes(base)`, `World.load_changes(bytes, base)` |

Chances, wind speeds, levels and the map's size have ranges in their types, and passing a value that's
outside one panics.

**Edits.** `ignite` lights each cell of a region that has fuel, and `extinguish` puts each out. `plant`
sets both the fuel that a cell has and the fuel that it grows back to.

**Firebreaks.** `cut_firebreak(path, radius)` plants 0 along straight lines from each point of the path
to the next, and for `radius` cells to each side. Only embers can cross it. The call fails with
`OffMap`, and cuts nothing, if a point of the path is off the map.

**Thinning.** `thin(region, amount)` slows a fire for a while. Each cell of the region loses `amount`
levels of the fuel that it has now, or all of it if it has fewer. What was planted, its dampness and its
smoke stay as they are, and it grows back as burned ground does. A burning cell goes on burning at the
same burn age, unless it's left with no fuel, and then it goes out. To see what thinning would do for
the town above, call `plan.thin(Region(1020, 700, 1080, 1300), 4)` in place of `cut_firebreak`.

**Forecasts.** `forecast(ticks, futures)` plays several futures, each with its own luck, and leaves the
world alone. `risk(point)` is the share of them in which a cell is ever on fire, and
`mean_burned(region)` is how many of a region's cells are, on average. So a thinned cell counts as
burned only if fire reaches it.

## Saving
A save is bytes, which the game stores. A *full save* holds the whole world. A *change save* holds just
how the world differs from another, which is called its *base*. This game's base is its map as it was
first made. If the game's package.stet has limits, add `may edit autosave` to them.

```stet
import io
import games/wildfire { Ground, Point, Region, World }

fn new_map() -> World { World(2048, 2048, seed: 7, ground_at: _ => Ground { fuel: 6 }) }

fn main() {
  base = new_map()
  var world = base.future()
  if io.exists("autosave") {
    // A refusal ends this game with its reason, and leaves the file alone.
    world = World.load_changes(io.read("autosave"), base)
  } else {
    world.ignite(Region.around(Point(900, 1000), 2))
  }

  // A loaded world reports no earlier edits, so a game draws all of it here.
  for _ in 0..1000 {
    world.step()
    if world.ticks % 500 == 0 { io.save("autosave", world.save_changes(base)) }
  }

  Console.print("{world.burning_cells()} cells are burning at tick {world.ticks}")
}
```

A change save loads against any world that has its base's size, cells, seed and count of ticks,
whatever that world's wind and rules are. The loaded world has the save's wind and rules, so to tune a
game that's under way, set them after loading.

There's one limit. Older releases of the package wrote change saves that know their base by its wind
and rules too. If such a save's base had a wind, or rules other than the defaults, the save loads only
against a base with that wind and those rules. Load it against one and save it again, and the new save
has no such limit.

Loading fails with a `SaveError`, which prints as a sentence:

| Reason | When |
|-|-|
| `:not_a_save` | It's empty, or doesn't begin as a save does |
| `:newer_version` | It's intact, but its format's version is higher than 1 |
| `:damaged` | It was cut short, lengthened or altered, or describes a world that can't exist |
| `:too_large` | A full save's map is wider than `max_width` or higher than `max_height` |
| `:wrong_base` | A change save was given another base or none, or a full save was given one |

`save_changes` fails with `:wrong_base` if the base is of another size. The checks catch accidents.
A player can still forge a save, and it loads if its world keeps the rules. "The save format", below,
gives every byte.

## What's proved, and what's tested
The compiler proves the claims in the code, and the main ones are in wildfire.stet and proved.stet.
The proofs say what a call does if it returns. Unless a rule below says so, they don't show that it
can't panic, and the indexes and sums that aren't proved safe are checked at run time.

These are proved, for every map and whatever the game does:
- **A new world** has the size and the seed that it was given. It's fully grown, with no fire or smoke.
- **Fuel.** A cell without fuel never burns. Fuel never drops below zero, and never grows past what
  was planted.
- **Drawing.** Each cell that `each_cell` gives is in the region, and is what `cell` returns, so it
  keeps those rules too. That it gives every cell, once and in order, is only tested.
- **Firebreaks.** Without embers, a cell catches only beside a fire, and `step` never takes fire
  across an unbroken firebreak, in any weather and any number of ticks. Unbroken means that no move
  to the north, south, east or west leads out of the fire's side onto planted ground. That a ring, or
  a path from edge to edge, closes off a side in that way is only tested.
- **Cutting one.** `cut_firebreak` clears each cell within `radius` of its line, and changes no other.
  The line goes through each point of the path, and has no gaps. That it runs straight from point to
  point is only tested. A firebreak is refused just when a point of its path is off the map, and then
  nothing changes.
- **Thinning** takes its amount of fuel from each cell of its region, or all that the cell has. It never
  adds fuel, changes what was planted or changes a cell outside the region. It puts a fire out just
  where it leaves no fuel, and changes nothing else in a cell. With no tick between, thinning a region
  by two amounts gives the same cells as thinning it once by their sum, or by 7 if that's less.
- **Other edits** change just the cells of their region. `ignite` lights each one that has fuel,
  `extinguish` puts each out, `plant` sets its fuel and what it grows back to, and `set_dampness` sets
  its dampness. No edit changes the map's size, its seed, the count of ticks, the wind or the rules.
- **Sleep.** `step` and `step_every_tile` give the same cells, for any number of ticks, embers
  included. That they report the same regions, and leave worlds that are `==`, is only tested.
- **Counting.** Each tile's count of its burning cells is always right. That `burning_cells()` adds
  those up is only tested.
- **A tick** grows, burns and smokes each cell as the plain rules in tick/plain.stet say, given how the
  dice fall. How a tile is stored makes no difference. That the dice follow the game's `rules` and
  `wind` is only tested, even for a chance of 0 or 1. The exception is `embers: 0.0`, which is proved
  to stop embers.
- **Saving and loading.** A world's save loads, by either kind, and gives the same size, cells, seed,
  count of ticks, wind and rules. The world must have at most 2^55 ticks, and a size that the game
  accepts. A change save loads against any base with the same size, cells, seed and count of ticks as
  its own, whatever that one's wind and rules are. Given the same weather, the saved world and the
  loaded one then have the same cells after any number of ticks. That their futures and forecasts
  match too is only tested.
- **Loading any bytes** ends without a panic. If it gives a world, the rules above hold for it, apart
  from those of a new world.
- **Damage.** A save that's cut short, lengthened or has any one byte changed never loads.

These are only tested:
- The dice are fair, and the chances and the embers' flights are those in "The rules of a tick". Random
  games, with firebreaks, futures and edits of any size, are compared cell by cell with a model that
  shares no code with the package. Counts of what happens are compared with the chances. A long game
  on a large map is compared with a record of its answers.
- A forecast matches what happens in its futures, stays behind a firebreak, and leaves the real world
  alone. A forecast steps the map in its own way, so the proofs about `step` don't cover it.
- The changed regions hold every changed cell.
- A new map has the ground that it was given.
- Quiet tiles do sleep.
- A save has just the bytes that the format below gives, so it depends on no history and keeps to its
  sizes. They're compared with those of a plain writer, and saves from older releases are
  kept and loaded.
- Each refusal has the right reason, a wrong base is refused, and a forged size takes no memory.
- A loaded world reports no earlier edits, and stores its tiles as the saved one did. A wind or a
  chance of -0.0, which is saved as 0.0, acts the same.
- Ticks, edits, forecasts and saving don't panic.
- A game that uses the package can be released.
- Quiet, level ground, as "Speed" describes it, costs a change save little, on a map of any shape.
- A step's or a forecast's memory goes with its tiles, whatever the wind and the rules are.
- A forecast's memory doesn't grow with each future or tick. An edit, or one line of a firebreak,
  takes time at most in proportion to the map, and thinning's goes with the part of its region that's
  on the map. Reading a cell doesn't go through the map.

## Speed
Memory goes mostly to what's happening. A quiet tile takes about 200 bytes where its ground is
the same all over, and up to about 3 KB where every row differs. Burned or thinned ground adds
1.5 KB to its tile until it has grown back. A fire adds 4.7 KB in place of that, and smoke 1.6 KB. A
tile's embers take up to about 3 KB during a tick, however many it throws.

A forecast runs on up to 32 cores, and each has its own copy of the tiles that are burning. Each tile
that its fire reaches also takes 0.5 KB for each future up to 32, and 0.5 KB for each binary digit of
their number.

These times are for 4096 by 4096 cells on a shared server with AVX-512. With only AVX2, a large fire
takes about twice as long. To measure your own, run
`stet build bench/main.stet -o tmp/bench && tmp/bench`.

| | 1 core | 4 cores |
|-|-:|-:|
| A tick with no fire | under 0.001 ms | under 0.001 ms |
| A tick with one fire of 21,000 cells | 0.15 ms | 0.08 ms |
| A tick with 4 million cells burning, all over the map | 10 ms | 3.2 ms |
| `future()` | 0.05 ms | 0.04 ms |
| A forecast of that one fire, with 8 futures of 200 ticks | 82 ms | 33 ms |

bench/long_game.stet plays 1,500 ticks on 8192 by 8192 cells, with up to 440,000 burning at once. It
draws a view of 1920 by 1080 cells, and makes six forecasts of 8 futures and 200 ticks. On 4 cores
that takes 5 to 6 seconds and 110 MB. A tick is about 1 ms of it, and a forecast 0.6 s.

Thinning all of a map that size takes about 20 ms on one core, whether or not it's burning. Each thinned
tile then wakes once in 16 ticks until it has grown back, so a tick with no fire takes about 0.3 ms.

A save takes 144 bytes, and 15 to 8,010 more for each tile that it lists. These are for 8192 by 8192
cells, against the map as it was first made. Saving and loading use one core.

| | Size | Saving | Loading |
|-|-:|-:|-:|
| The end of the long game, in full | 15.2 MB | 60 ms | 50 ms |
| The same, as changes | 12.7 MB | 70 ms | 60 ms |
| Ground that differs in each cell, with no fire, in full | 80 MB | 100 ms | 80 ms |
| The same, as changes | 144 bytes | 100 ms | 90 ms |
| That ground with fire in every tile, in full | 122 MB | 150 ms | 130 ms |
| The same, as changes | 122 MB | 310 ms | 270 ms |

A new map of that size whose ground is the same all over takes 245,904 bytes in full. Saving briefly
takes two or three times the save's size in memory.

Quiet, level ground costs a save very little. That's a tile that's fully grown, with no fire or smoke,
and one fuel and one dampness in all of its cells. These are for 32,768 by 32,768 cells of it:

| | Size | Saving | Loading |
|-|-:|-:|-:|
| No changes | 144 bytes | 17 ms | 28 ms |
| The changes from one fire of 1,343 cells | 10.5 KB | 17 ms | 28 ms |

Some of a change save's cost still goes with the whole map, however little has changed:
- Saving and loading both encode each of the base's tiles, to find its check. That takes about 0.06 µs
  for a quiet, level tile, and 2 to 10 µs for any other, including one that's burned or thinned. It
  briefly takes up to twice the size of the base's full save in memory.
- Saving compares each tile with the base's, and loading makes a new list of all the tiles.

## The save format
A *word* is 8 bytes. Integers are unsigned and little-endian. A speed or a chance is a word that holds
an IEEE 754 double, and zero is written without a sign.

| Offset | Holds |
|-|-|
| 0 | `WILDFIRE`, in ASCII |
| 8 | The version, which is 1 |
| 16 | The length of the whole save, in bytes |
| 24 | 0 in a full save, and 1 in a change save |
| 32 | 0 in a full save. In a change save, the base's check |
| 40, 48 | The width and the height, from 1 to 2^56 |
| 56 | The seed |
| 64 | The count of ticks, up to 2^55 |
| 72, 80 | The wind's `east` and `south`, from -1 to 1 |
| 88, 96, 104, 112, 120 | `spread`, `burn`, `smoke_fade`, `regrowth` and `embers`, from 0 to 1 |
| 128 | `ember_reach`, up to 2^56 |
| 136 | The tiles' entries, one after another |
| The last word | The check, which is the CRC-64/XZ of all the bytes before it |

The *base's check* is the check that the base's full save would have with still air, and with the rules
0.1, 0.25, 0.125, 0.02, 0.0005 and 32, in the order above. Those numbers are part of the format, and
stay as they are even if the rules' defaults change. A change save from an older release holds the
check of the base's own full save instead, and loading accepts that too. It differs in nothing else,
and its version is also 1.

Every version of the format will keep the first three words and the check. A reader should test the
signature, the length and the check before the version.

Tiles are numbered from 0, row by row from the north-west, with `ceil(width / 64)` to a row. Entries
are in rising order of those numbers. A full save has one for each tile, and a change save has one for
each tile whose cells differ from the base's. An entry is the tile's number in a word, the size of its
cells in 2 bytes, and then its cells. Those have five *layers*, in the order fuel, planted, dampness,
burn age and smoke, and take one of two forms:
- **5 bytes,** whenever all of the tile's cells that are on the map are alike. Each is a layer's level.
- **Runs of 25 bytes** otherwise. A run is a byte that counts its rows, which is at least 1, and three
  words. Bit x of those words, counting from the lowest, adds 1, 2 and 4 to the level in column x of
  each of its rows. The runs make 320 rows in all, which are the 64 of each layer from north to south.
  A run is written for as long as the rows are equal, but never past the end of a layer.

No cell has a level above 7, more fuel than was planted, or a burn age with no fuel. One whose burn age
is 2 or more has smoke 7. Where a tile reaches past the map, every level is 0.

## Working on the package
| Where | What it holds |
|-|-|
| wildfire.stet, forecast.stet | These have the calls that a game makes. |
| proved.stet | It has the claims that take several calls to state. |
| bits/ | It has planes of bits, levels and dice, and knows nothing of fire. |
| map/ | It stores the cells and edits them. map/cell.stet says what makes a cell valid. |
| tick/ | It steps the world and its futures. tick/plain.stet states the rules for one cell. |
| save/ | It writes and reads saves. |
| proofs/, here and in those four | These hold most lemmas. proofs/found/ keeps the prover's long searches. |
| tests/ | It has the tests of the public calls, and the slow model that they're compared with. A module's own tests are beside it. |
| checks/ | It has programs that check maps too large for those tests, in an optimized build. |
| test/ | It has the shell scripts that `stet test --scripts` runs, and what they should print. They run those checks, the demo, the long game and the first example above. |
| slow/ | It has the check that a game can be released. |
| bench/, demo/ | These have the two benchmarks and the demo. |

NOTES.md has the rules that must always hold, and the finer points that this page leaves out. A change
has to pass `stet prove --thorough` and `stet test --thorough --scripts`.

Also run slow/released.sh after changing the code, a proof or the version of Stet, since a game's
release can miss a proof that `stet prove` finds here. It releases both examples above, a game with one
cell and one that makes every call. That takes about 20 minutes, so `stet test` doesn't run it.
