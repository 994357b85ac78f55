// Weighted random bits, 64 to a word.
//
// Each cell rolls a number of 24 binary digits, and wins if that's below the odds. One random word
// supplies the same digit of the rolls of a whole row. Comparing from the top digit down settles
// half of the undecided cells with each word, so most digits are never needed.
//
// A word is a hash of where it's used, and there's no generator to advance. That's why skipping a
// digit, a row or a whole tile can't change any other cell's luck.

import ./band { Band, Place }
import ./levels { Level, LevelBand }
import ./plane { Offset, Plane, is_within, side }

pub const digits = 24

// Asking whether a band is settled costs about as much as a digit, so it isn't asked after each.
const digits_per_round = 4

// SplitMix64's increment.
const gamma: u64 = 0x9e37_79b9_7f4a_7c15

// What takes a row's counter from one digit to the next.
pub const digit_step = gamma *% side

pub const certain = 1 << digits

// How many of the 2^24 possible rolls win.
pub type Odds = Int where 0 <= it <= certain

pub type Chance = F64 where 0.0 <= it <= 1.0

// Rounds up, so that only a chance of zero never happens.
pub fn odds_of(chance: Chance) -> Odds {
  (chance * F64(certain)).ceil().to_int(0, certain) else panic("a chance is from 0 to 1")
}

// Returns a seed that's unrelated to `seed`, and to the one for any other number.
pub fn other_seed(seed: u64, number: Size) -> u64 { Dice(seed).word(-1 - number) }

// The same dice always give the same rolls. Use `derive` to get others.
pub type Dice { key: u64 }

pub fn Dice.new(seed: u64) -> Dice { Dice { key: mix(seed) } }

// Returns dice that are independent of those for any other label.
pub inline fn Dice.derive(self, label: Int) -> Dice { Dice { key: @word(label) } }

// Returns the cells of `among` that win their rolls. It suits a plane that's mostly in play, and
// rolls.stet is quicker for scattered cells.
pub simd fn Dice.winners(self, odds: Odds, among: Plane) -> Plane {
  claim every y in 0..64 { is_within(result[y], among[y]) }

  band.join(place => @band_winners(odds, place, band.of(among, place)))
}

inline fn Dice.band_winners(self, odds: Odds, place: Place, among: Band) -> Band {
  claim every k in 0..8 { is_within(result[k], among[k]) }

  if odds == certain { return among }

  var won = band.empty, undecided = among, counters = @counters(place)
  for first_digit in 0..digits by digits_per_round {
    invariant every j in 0..8 { is_within(won[j] | undecided[j], among[j]) }

    rest = left_aligned(odds) <<% first_digit
    if rest == 0 or band.is_empty(undecided) { break }
    words = next_digits<digits_per_round>(edit counters)
    for digit in 0..digits_per_round {
      invariant every j in 0..8 { is_within(won[j] | undecided[j], among[j]) }

      for k in 0..band.height {
        invariant every j in 0..8 { is_within(won[j] | undecided[j], among[j]) }

        compare(words[digit][k], top_digit(rest <<% digit), edit won[k], edit undecided[k])
      }
    }
  }

  won
}

// What `mix` turns into the first digit of each row of a band.
pub inline fn Dice.counters(self, place: Place) -> Band {
  band.of_rows(k => @key +% row_steps[place][k])
}

const row_steps = make_row_steps()

fn make_row_steps() -> [Band; band.count] {
  var steps = [band.empty; band.count]
  for y in 0..side {
    steps[y / band.height][y % band.height] = u64(y + 1) *% gamma
  }

  steps
}

// One digit of the rolls of row y. Digit 0 is the highest. It's the plain form of `next_digits`.
pub inline fn Dice.digit(self, digit: u8, y: Offset) -> u64 { @word(Int(digit) * side + y) }

// A level for each cell of a band, with each level equally likely.
pub inline fn Dice.levels(self, place: Place) -> LevelBand {
  var counters = @counters(place)
  words = next_digits<3>(edit counters)
  LevelBand { fours: words[0], twos: words[1], ones: words[2] }
}

// The dice for labels 0 to 7.
pub inline fn Dice.first_eight(self) -> [Dice; 8] {
  counters = @counters(0)
  keys = band.of_rows(k => mix(counters[k]))
  var derived = [self; 8]
  for label in 0..8 { derived[label].key = keys[label] }
  derived
}

// A single roll, from 0 up to just below 1.
pub fn Dice.fraction(self, label: Int) -> F64 { F64(@word(label) >> 11) / F64(1 << 53) }

// A single roll, with each level equally likely.
pub fn Dice.level(self, label: Int) -> Level { Int(@word(label) >> 61) }

// Compares one digit of a row's rolls with the same digit of their odds.
pub inline fn compare(rolled: u64, odds_digit: u64, edit won: u64, edit undecided: u64) {
  won |= undecided & ~rolled & odds_digit
  undecided &= ~(rolled ^ odds_digit)
}

pub inline fn left_aligned(odds: Odds) -> u64 { u64(odds) <<% (64 - digits) }

// Fills a word with the highest bit of `odds`.
pub inline fn top_digit(odds: u64) -> u64 { u64.wrap(Int.wrap(odds) >> 63) }

inline fn Dice.word(self, index: Int) -> u64 { mix(@counter(index)) }

inline fn Dice.counter(self, index: Int) -> u64 { @key +% (u64.wrap(index) +% 1) *% gamma }

// Returns the next few digits of each row's rolls, and moves the counters past them.
pub inline fn next_digits<n>(edit counters: Band) -> [Band; n] {
  var words = [band.empty; n]
  for digit in 0..n {
    for k in 0..band.height {
      words[digit][k] = mix(counters[k])
      counters[k] +%= digit_step
    }
  }

  words
}

// SplitMix64's output function.
pub inline fn mix(counter: u64) -> u64 {
  var word = counter
  word = (word ^ (word >> 30)) *% 0xbf58_476d_1ce4_e5b9
  word = (word ^ (word >> 27)) *% 0x94d0_49bb_1331_11eb
  word ^ (word >> 31)
}
