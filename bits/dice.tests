import ../tests/helpers { is_likely }
import ./plain { plain_roll }
import ./plane { all_ones }

const everywhere: Plane = [all_ones; side]

test "the words are SplitMix64's" {
  dice = Dice { key: 1_234_567 }
  expect dice.word(0) == 6_457_827_717_110_365_317
  expect dice.word(1) == 3_203_168_211_198_807_973
}

test odds_of {
  0.0   => 0
  1e-30 => 1
  0.25  => 0x40_0000
  1.0   => 0x100_0000
}

test "a cell wins exactly when its roll is below the odds" (seed: u64, odds: Odds, among: Plane) {
  dice = Dice(seed)
  winners = dice.winners(odds, among)
  for y in 0..side {
    for x in 0..side {
      should_win = plane.is_set(among[y], x) and plain_roll(dice, x, y) < odds
      expect plane.is_set(winners[y], x) == should_win
    }
  }
}

test "a roll that equals the odds loses" (seed: u64, x: Offset, y: Offset) {
  dice = Dice(seed)
  roll = plain_roll(dice, x, y)
  expect not plane.is_set(dice.winners(roll, everywhere)[y], x)
  expect plane.is_set(dice.winners(roll + 1, everywhere)[y], x)
}

test "cells win as often as their chance says" {
  chance = each(0.0, 0.0005, 0.125, 0.3, 0.5, 0.99, 1.0)
  var wins = 0
  for label in 0..100 {
    wins += Dice(1).derive(label).winners(odds_of(chance), everywhere).sum(row => row.count_ones())
  }

  expect is_likely(wins, 100 * side * side, chance)
}

test "neighboring cells and neighboring labels win independently" {
  var beside = 0, below = 0, next_label = 0
  for label in 0..100 {
    won = Dice(2).derive(2 * label).winners(odds_of(0.3), everywhere)
    next = Dice(2).derive(2 * label + 1).winners(odds_of(0.3), everywhere)
    beside += won.sum(row => (row & (row >> 1) & 0x5555_5555_5555_5555).count_ones())
    for y in 0..side by 2 {
      below += (won[y] & won[y + 1]).count_ones()
      next_label += (won[y] & next[y]).count_ones()
    }
  }

  for pairs in [beside, below, next_label] { expect is_likely(pairs, 50 * side * side, 0.09) }
}
