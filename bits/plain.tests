// The slow way to roll, which the tests of dice and of rolls both check against.

import ./dice { Dice, digits }
import ./plane { Offset }

// A cell's whole roll, put together a digit at a time.
pub fn plain_roll(dice: Dice, x: Offset, y: Offset) -> Int {
  var roll = 0
  for digit in 0..digits {
    roll = 2 * roll + Int(plane.is_set(dice.digit(u8(digit), y), x))
  }

  roll
}
