// Weighted random bits, 64 to a word.
//
// Each cell rolls a number of 24 binary digits, and wins if that's below the odds. One random word
// supplies the same digit of the rolls of a whole row. Comparing from the top digit down settles
// half of the undecided cells with each word, so most digits are never needed.
//
// A word is a hash of where it's used, and there's no generator to advance. That's why skipping a
// digit, a row or a whole tile can't change any other cell's luck.

import ./band { Band, Lane, Place }
import ./levels { Level, LevelBand }
import ./plane { Offset, Plane, is_within, side }

pub const digits = 24

// Asking whether a band is settled costs about as much as a digit, so it isn't asked after each.
const digits_per_round = 4

// SplitMix64's increment.
const gamma: u64 = 0x9e37_79b9_7f4a_7c15

// What takes a row's counter from one digit to the next.
pub const digit_step = gamma *% side

pub const certain = 1 << digits

// How many of the 2^24 possible rolls win.
pub type Odds = Int where 0 <= it <= certain

pub type Chance = F64 where 0.0 <= it <= 1.0

// Rounds up, so that only a chance of zero never happens.
pub fn odds_of(chance: Chance) -> Odds {
  claim if chance == 0.0 { result == 0 }

  (chance * F64(certain)).ceil().to_int(0, certain) else panic("a chance is from 0 to 1")
}

// Returns a seed that's unrelated to `seed`, and to the one for any other number.
pub fn other_seed(seed: u64, number: Size) -> u64 { Dice(seed).word(-1 - number) }

// The same dice always give the same rolls. Use `derive` to get others.
pub type Dice { key: u64 }

pub fn Dice.new(seed: u64) -> Dice { Dice { key: mix(seed) } }

// Returns dice that are independent of those for any other label.
pub inline fn Dice.derive(self, label: Int) -> Dice { Dice { key: @word(label) } }

// The cells of row y that win their rolls. Every way of rolling has to agree with it.
pub spec fn Dice.winning(self, odds: Odds, y: Offset) -> u64 {
  opaque

  // A chance of zero never wins, and a chance of one always does.
  claim if odds == 0 { result == 0 }
  claim if odds == certain { result == plane.all_ones }

  if odds == certain { plane.all_ones } else { rolls_below(@first_counter(y), left_aligned(odds)) }
}

pub spec fn Dice.wins(self, odds: Odds, x: Offset, y: Offset) -> Bool {
  has_bit(@winning(odds, y), x)
}

// The cells whose digits, from `counter` on, make a smaller number than the bits of `odds` do.
pub spec fn rolls_below(counter: u64, odds: u64) -> u64 {
  opaque

  decreases 64 - odds.trailing_zeros()
  claim if odds == 0 { result == 0 }

  if odds == 0 { return 0 }
  (rolled, digit) = (mix(counter), top_digit(odds))
  (~rolled & digit) | (~(rolled ^ digit) & rolls_below(counter +% digit_step, odds <<% 1))
}

pub spec fn Dice.first_counter(self, y: Offset) -> u64 {
  opaque

  @key +% row_steps[y / band.height][y % band.height]
}

// Returns the cells of `among` that win their rolls. It suits a plane that's mostly in play, and
// rolls.stet is quicker for scattered cells.
pub simd fn Dice.winners(self, odds: Odds, among: Plane) -> Plane {
  claim every y in 0..64 { result[y] == among[y] & @winning(odds, y) }

  band.join(place => @band_winners(odds, place, band.of(among, place)))
}

inline fn Dice.band_winners(self, odds: Odds, place: Place, among: Band) -> Band {
  claim every k in 0..8 { result[k] == among[k] & @winning(odds, place * 8 + k) }

  if odds == certain { return among }

  var standing = @start(place, among), rest = left_aligned(odds)
  for round in 0..digits / digits_per_round {
    invariant rest == left_aligned(odds) <<% (round * digits_per_round)
    invariant every k in 0..8 {
      standing.winners(k, rest) == among[k] & @winning(odds, place * 8 + k)
    }

    if rest == 0 or band.is_empty(standing.undecided) { break }
    standing.roll<digits_per_round>(_ => rest)
    rest = rest <<% digits_per_round
  }

  standing.won
}

// How a band's rolls stand after their first digits.
pub data Standing { won: Band = band.empty, undecided: Band, counters: Band }

// The cells of row k that will have won in the end, if `odds` has the digits that are left.
pub spec fn Standing.winners(self, k: Lane, odds: u64) -> u64 {
  outcome(@won[k], @undecided[k], @counters[k], odds)
}

pub spec fn outcome(won: u64, undecided: u64, counter: u64, odds: u64) -> u64 {
  opaque

  won | (undecided & rolls_below(counter, odds))
}

pub inline fn Dice.start(self, place: Place, among: Band) -> Standing {
  Standing { undecided: among, counters: @counters(place) }
}

// Whether the winners may turn out to be `cells`.
pub spec fn Standing.allows(self, cells: Band) -> Bool {
  every k in 0..8 {
    is_within(@won[k], cells[k]) and is_within(cells[k], @won[k] | @undecided[k])
  }
}

// Rolls the first n digits for the cells of `among`.
pub inline fn Dice.first_digits<n>(self, odds: Odds, place: Place, among: Band) -> Standing {
  claim every k in 0..8 {
    result.winners(k, left_aligned(odds) <<% n) == among[k] & @winning(odds, place * 8 + k)
  }

  var standing = @start(place, among)
  if odds < certain >> n {
    standing.sift<n>(proof_only([left_aligned(odds); 8]))
  } else if odds == certain {
    (standing.won, standing.undecided) = (among, band.empty)
  } else {
    standing.roll<n>(_ => left_aligned(odds))
  }

  standing
}

// Compares the next n digits of each row's rolls with the highest bits of its odds.
pub inline fn Standing.roll<n>(edit self, odds_of_row: fn(Lane) -> u64) {
  claim every k in 0..8 {
    @winners(k, odds_of_row(k) <<% n) == (old self).winners(k, odds_of_row(k))
  }

  for digit in 0..n {
    invariant every k in 0..8 {
      @winners(k, odds_of_row(k) <<% digit) == (old self).winners(k, odds_of_row(k))
    }

    prove every k in 0..8 {
      (odds_of_row(k) <<% digit) <<% 1 == odds_of_row(k) <<% (digit + 1)
    }

    @roll_digit(k => odds_of_row(k) <<% digit)
  }
}

inline fn Standing.roll_digit(edit self, odds_of_row: fn(Lane) -> u64) {
  claim every k in 0..8 {
    @winners(k, odds_of_row(k) <<% 1) == (old self).winners(k, odds_of_row(k))
  }

  for k in 0..band.height {
    compare(edit @won[k], edit @undecided[k], edit @counters[k], odds_of_row(k))
  }
}

// The same, for odds whose next n digits are zeros, so that a cell can only lose or stay undecided.
pub inline fn Standing.sift<n>(edit self, odds: ProofOnly<Band>) {
  proved require every k in 0..8 { odds[k] >> (64 - n) == 0 }
  claim @won == old @won
  claim every k in 0..8 { @winners(k, odds[k] <<% n) == (old self).winners(k, odds[k]) }

  for digit in 0..n {
    invariant every k in 0..8 {
      @winners(k, odds[k] <<% digit) == (old self).winners(k, odds[k])
    }

    for k in 0..band.height {
      invariant every j in 0..k {
        @winners(j, odds[j] <<% (digit + 1)) == (old self).winners(j, odds[j])
      }

      compare_with_zero(
        @won[k],
        edit @undecided[k],
        edit @counters[k],
        proof_only(odds[k] <<% digit),
      )
    }
  }
}

// Rolls one digit for a row, against the highest bit of its odds.
inline fn compare(edit won: u64, edit undecided: u64, edit counter: u64, odds: u64) {
  claim outcome(won, undecided, counter, odds <<% 1)
    == outcome(old won, old undecided, old counter, odds)

  spec later = rolls_below(counter +% digit_step, odds <<% 1)
  (rolled, digit) = (mix(counter), top_digit(odds))
  prove rolls_below(counter, odds) == (~rolled & digit) | (~(rolled ^ digit) & later)
  proof one_digit(won, undecided, rolled, digit, later)
  won |= undecided & ~rolled & digit
  undecided &= ~(rolled ^ digit)
  counter +%= digit_step
}

inline fn compare_with_zero(
  won: u64,
  edit undecided: u64,
  edit counter: u64,
  odds: ProofOnly<u64>,
) {
  proved require odds >> 63 == 0
  claim outcome(won, undecided, counter, odds <<% 1)
    == outcome(won, old undecided, old counter, odds)

  spec later = rolls_below(counter +% digit_step, odds <<% 1)
  rolled = mix(counter)
  prove rolls_below(counter, odds) == (~rolled & 0) | (~(rolled ^ 0) & later)
  proof one_digit(won, undecided, rolled, 0, later)
  undecided &= ~rolled
  counter +%= digit_step
}

proof fn one_digit(won: u64, undecided: u64, rolled: u64, digit: u64, later: u64) {
  claim won | (undecided & ((~rolled & digit) | (~(rolled ^ digit) & later)))
    == (won | (undecided & ~rolled & digit)) | ((undecided & ~(rolled ^ digit)) & later)
}

// What `mix` turns into the first digit of each row of a band.
pub inline fn Dice.counters(self, place: Place) -> Band {
  claim every k in 0..8 { result[k] == @first_counter(place * 8 + k) }

  band.of_rows(k => @key +% row_steps[place][k])
}

const row_steps = make_row_steps()

fn make_row_steps() -> [Band; band.count] {
  var steps = [band.empty; band.count]
  for y in 0..side {
    steps[y / band.height][y % band.height] = u64(y + 1) *% gamma
  }

  steps
}

// One digit of the rolls of row y. Digit 0 is the highest. It's the plain form of `next_digits`.
pub inline fn Dice.digit(self, digit: u8, y: Offset) -> u64 { @word(Int(digit) * side + y) }

// A level for each cell of a band, with each level equally likely.
pub inline fn Dice.levels(self, place: Place) -> LevelBand {
  var counters = @counters(place)
  words = next_digits<3>(edit counters)
  LevelBand { fours: words[0], twos: words[1], ones: words[2] }
}

pub spec fn Dice.level_at(self, x: Offset, y: Offset) -> Level {
  opaque

  @levels(y / band.height).row(y % band.height).at(x)
}

// The dice for labels 0 to 7.
pub inline fn Dice.first_eight(self) -> [Dice; 8] {
  counters = @counters(0)
  keys = band.of_rows(k => mix(counters[k]))
  var derived = [self; 8]
  for label in 0..8 { derived[label].key = keys[label] }
  derived
}

// A single roll, from 0 up to just below 1.
pub fn Dice.fraction(self, label: Int) -> F64 { F64(@word(label) >> 11) / F64(1 << 53) }

// A single roll, with each level equally likely.
pub fn Dice.level(self, label: Int) -> Level { Int(@word(label) >> 61) }

pub inline fn left_aligned(odds: Odds) -> u64 { u64(odds) <<% (64 - digits) }

// Fills a word with the highest bit of `odds`.
pub inline fn top_digit(odds: u64) -> u64 { u64.wrap(Int.wrap(odds) >> 63) }

inline fn Dice.word(self, index: Int) -> u64 { mix(@counter(index)) }

inline fn Dice.counter(self, index: Int) -> u64 { @key +% (u64.wrap(index) +% 1) *% gamma }

// Returns the next few digits of each row's rolls, and moves the counters past them.
inline fn next_digits<n>(edit counters: Band) -> [Band; n] {
  var words = [band.empty; n]
  for digit in 0..n {
    for k in 0..band.height {
      words[digit][k] = mix(counters[k])
      counters[k] +%= digit_step
    }
  }

  words
}

// SplitMix64's output function.
pub inline fn mix(counter: u64) -> u64 {
  var word = counter
  word = (word ^ (word >> 30)) *% 0xbf58_476d_1ce4_e5b9
  word = (word ^ (word >> 27)) *% 0x94d0_49bb_1331_11eb
  word ^ (word >> 31)
}
