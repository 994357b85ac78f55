import ../bits/dice { Chance }
import ../map/direction { Direction }

pub type Speed = F64 where -1.0 <= it <= 1.0

// Where the wind blows to. 1.0 is a gale, and a negative speed blows to the west or the north.
pub data Wind { east: Speed = 0.0, south: Speed = 0.0 }

pub data Rules {
  // That a burning cell sparks the cell beside it, in each tick of still air.
  spread: Chance = 0.1,
  // That a burning cell uses up a level of fuel, in each tick.
  burn: Chance = 0.25,
  // That a cell's smoke thins by a level, in each tick.
  smoke_fade: Chance = 0.125,
  // That a cell which has lost fuel, and isn't burning, gains a level back, once in 16 ticks.
  regrowth: Chance = 0.02,
  // That a cell whose burn age is 4 or more throws an ember, in each tick. 0.0 turns embers off.
  embers: Chance = 0.0005,
  // How many cells a gale can carry an ember. It may stray by an eighth of that, even in still air.
  ember_reach: Size = 32,
}

// How much likelier than in still air it is for something to come from the neighbor at `source`.
// It has no exp or cos, whose last bits can differ between machines.
pub fn wind_boost(wind: Wind, source: Direction) -> F64 {
  (dx, dy) = (F64(source.dx), F64(source.dy))
  tailwind = -(dx * wind.east + dy * wind.south) / (dx * dx + dy * dy).sqrt()
  gain = 1.0 + tailwind / 2.0
  gain * gain * gain
}

// The chance that a cell is sparked by a burning neighbor at `source`.
pub fn spark_chance(spread: Chance, wind: Wind, source: Direction) -> Chance {
  claim if spread == 0.0 { result == 0.0 }

  squared_distance = F64(source.dx * source.dx + source.dy * source.dy)
  min(spread * wind_boost(wind, source) / squared_distance, 1.0)
}

expect wind_boost(Wind { east: 1.0 }, :west) == 3.375
  and wind_boost(Wind { east: 1.0 }, :east) == 0.125

expect spark_chance(0.5, Wind {}, :south_east) == 0.25
expect spark_chance(0.5, Wind { south: 1.0 }, :north) == 1.0
