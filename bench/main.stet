// Times a large map with no fire, with one, and with fire everywhere.

import cli
import wildfire { Extent, Ground, Point, Region, Wind, World }

// Times a square map.
data Options {
  side: Extent = 4096,  // cells along each side
}

Options is cli.Cli { side as "--side" }

fn report(job: Str, time: Duration, detail: Str = "") {
  Console.print(
    "{job.pad_end(28)}{(time.float_seconds() * 1000.0).to_fixed(3).pad_start(10)} ms  {detail}"
  )
}

fn timed(work: fn()) -> Duration {
  start = Clock.monotonic()
  work()
  Clock.monotonic() - start
}

fn time_ticks(job: Str, edit world: World, ticks: Extent) {
  time = timed(() => {
    for _ in 0..ticks { world.step() }
  })

  report(
    job,
    time / ticks,
    "{world.awake_tiles()} tiles awake, {world.burning_cells().with_commas()} cells burning",
  )
}

fn main() -> u8 {
  Options { side } = cli.read<Options>("bench") catch e { return cli.report(e) }
  start = Clock.monotonic()
  var world = World(side, side, 1, point => Ground { fuel: 4 + (point.x / 50 + point.y / 70) % 4 })
  report("making the map", Clock.monotonic() - start, "{(side * side).with_commas()} cells")

  world.wind = Wind { east: 0.6, south: 0.2 }
  time_ticks("a tick with no fire", edit world, 1000)

  world.ignite(Region.around(Point(side / 4, side / 3), 2))
  for _ in 0..900 { world.step() }
  time_ticks("a tick with one large fire", edit world, 200)

  var sleepless = world.future()
  report(
    "the same, with no sleep",
    timed(() => {
      for _ in 0..20 { sleepless.step_every_tile() }
    }) / 20,
  )

  var futures = List<World>()
  report(
    "copying the world",
    timed(() => {
      for number in 0..20 { futures.push(world.future(number)) }
    }) / 20,
  )

  var burned = 0.0
  time = timed(() => {
    burned = world.forecast(200, futures: 8).mean_burned(world.bounds())
  })

  report("8 futures of 200 ticks", time, "{burned.to_fixed(0).with_commas()} cells burn")

  for y in 0..side by 64 {
    for x in 0..side by 64 { world.ignite(Region.around(Point(x + 20, y + 30), 2)) }
  }

  time_ticks("a tick with fire everywhere", edit world, 100)
  0
}
