// Rows of rolls that are waiting for their next digits, packed together.

part proofs/queue

import ./band { Band }
import ./dice { Standing, digits, rolls_below }
import ./plane { Offset }

// How many rows can wait, with a band's room to spare after them.
pub const capacity = 1536
const column_size = capacity + band.height
type Column = [u64; column_size]

pub const digits_per_pass = 2

// The rows of cells that have won.
pub const winner_rows = 1024
pub type Winners = [u64; winner_rows]

// A tag has the unused digits of a row's odds at its top, and where its winners go at its bottom.
pub const odds_bits = plane.all_ones <<% (64 - digits)
const row_bits: u64 = winner_rows - 1

pub data Queue {
  undecided: Column = [0; column_size],
  counters: Column = [0; column_size],
  tags: Column = [0; column_size],
}

// One bit of the Winners.
pub data Spot { row: WinnerRow, x: Offset }
pub type WinnerRow = Int where 0 <= it < winner_rows

// How many digits of its tags' odds a queue has rolled. If it's negative, that many zeros come
// first.
pub type Stage = Int where -digits_per_pass <= it <= digits

// Whether one of the first `size` rows will win a spot.
pub spec fn Queue.wins(self, size: Int, stage: Stage, spot: Spot) -> Bool {
  opaque

  any i in 0..min(size, column_size) {
    row_wins(@undecided[i], @counters[i], @tags[i], stage, spot)
  }
}

// Adds the rows of a band that have an undecided cell, and moves `size` past them. Their winners go
// to `first_row` and those after it.
pub inline fn Queue.add_band(
  edit self,
  edit size: Size,
  standing: Standing,
  first_row: WinnerRow,
  odds: u64,
) {
  proved require first_row % 8 == 0 and odds & odds_bits == odds
  claim size <= old size + 8
  claim every stage: Stage {
    every spot: Spot {
      k = spot.row % 8
      is_added = spot.row / 8 == first_row / 8
        and has_bit(
          standing.undecided[k] & rolls_below(standing.counters[k], odds_at(odds, stage)),
          spot.x,
        )
      @wins(size, stage, spot) == ((old self).wins(old size, stage, spot) or is_added)
    }
  }

  lanes = band.occupied(standing.undecided)
  order = band.packing_order(lanes)
  first_tag = odds | u64(first_row)
  tags = band.of_rows(k => first_tag | order[k])
  prove every at in 0..8 {
    tags[at] & odds_bits == odds and tags[at] & row_bits == first_row + order[at]
  }

  (undecided, counters) =
    (band.shuffled(standing.undecided, order), band.shuffled(standing.counters, order))
  prove every stage: Stage {
    every spot: Spot {
      k = spot.row % 8
      is_added = spot.row / 8 == first_row / 8
        and has_bit(
          standing.undecided[k] & rolls_below(standing.counters[k], odds_at(odds, stage)),
          spot.x,
        )
      (not is_added or has_bit(u64(lanes), k))
        and (every at in 0..8 {
          row_wins(undecided[at], counters[at], tags[at], stage, spot)
            == (is_added and order[at] == k)
        })
        and rows_win(lanes.count_ones(), undecided, counters, tags, stage, spot) == is_added
    }
  }

  @push(edit size, lanes.count_ones(), undecided, counters, tags)
}

// The same, for rows that have their tags.
inline fn Queue.add(edit self, edit size: Size, standing: Standing, tags: Band) {
  claim size <= old size + 8 and @has_rows_of(old self, old size + 8)
  claim every stage: Stage {
    every spot: Spot {
      is_added = rows_win(8, standing.undecided, standing.counters, tags, stage, spot)
      @wins(size, stage, spot) == ((old self).wins(old size, stage, spot) or is_added)
    }
  }

  lanes = band.occupied(standing.undecided)
  order = band.packing_order(lanes)
  (undecided, counters) =
    (band.shuffled(standing.undecided, order), band.shuffled(standing.counters, order))
  packed_tags = band.shuffled(tags, order)
  prove every stage: Stage {
    every spot: Spot {
      rows_win(lanes.count_ones(), undecided, counters, packed_tags, stage, spot)
        == rows_win(8, standing.undecided, standing.counters, tags, stage, spot)
    }
  }

  @push(edit size, lanes.count_ones(), undecided, counters, packed_tags)
}

// Adds a band's first few rows. It writes all eight.
inline fn Queue.push(
  edit self,
  edit size: Size,
  count: Size,
  undecided: Band,
  counters: Band,
  tags: Band,
) {
  proved require count <= 8
  claim size == old size + count and @has_rows_of(old self, old size + 8)
  claim every stage: Stage {
    every spot: Spot {
      is_added = rows_win(count, undecided, counters, tags, stage, spot)
      @wins(size, stage, spot) == ((old self).wins(old size, stage, spot) or is_added)
    }
  }

  store(edit @undecided, size, undecided)
  store(edit @counters, size, counters)
  store(edit @tags, size, tags)

  size += count
}

// Blanks the rest of the last band, and returns how many bands there are.
inline fn Queue.pad(edit self, size: Size) -> Size {
  claim every stage: Stage {
    every spot: Spot {
      @wins(result * 8, stage, spot) == (old self).wins(size, stage, spot)
    }
  }

  store(edit @undecided, size, band.empty)
  size.ceil_div(band.height)
}

// Returns the rolls and the tags of eight rows.
inline fn Queue.band_at(self, at: Size) -> (Standing, Band) {
  claim result.0.won == band.empty and at <= capacity
  claim @holds(at, result.0.undecided, result.0.counters, result.1)

  (Standing { undecided: load(@undecided, at), counters: load(@counters, at) }, load(@tags, at))
}

// Rolls the zeros that come before each row's odds, and moves the rows that are left to `others`.
pub inline fn Queue.sift(edit self, size: Size, edit others: Queue, edit other_size: Size) {
  claim every spot: Spot {
    others.wins(other_size, 0, spot)
      == ((old others).wins(old other_size, 0, spot) or (old self).wins(size, -2, spot))
  }

  for done in 0..@pad(size) {
    invariant every spot: Spot {
      others.wins(other_size, 0, spot)
        == ((old others).wins(old other_size, 0, spot) or @wins(done * 8, -2, spot))
    }

    (waiting, tags) = @band_at(done * band.height)
    others.add(edit other_size, sifted(waiting, tags), tags)
  }
}

inline fn sifted(waiting: Standing, tags: Band) -> Standing {
  proved require waiting.won == band.empty
  claim every spot: Spot {
    rows_win(8, result.undecided, result.counters, tags, 0, spot)
      == rows_win(8, waiting.undecided, waiting.counters, tags, -2, spot)
  }

  var standing = waiting
  spec odds = band.of_rows(k => odds_at(tags[k], -2))
  standing.sift<digits_per_pass>(proof_only(odds))

  proof same_winners(waiting, -2, standing, 0, tags)
  standing
}

// Rolls each row's next digits, and keeps the rows that are still undecided. Those with a winner go
// in `late`, and it returns how many they are.
pub inline fn Queue.roll(edit self, edit size: Size, stage: Stage, edit late: Queue) -> Size {
  require 0 <= stage <= digits - digits_per_pass

  claim every spot: Spot {
    (@wins(size, stage + 2, spot) or late.has_won(result, spot))
      == (old self).wins(old size, stage, spot)
  }

  bands = @pad(size)
  spec padded = self
  var kept: Size = 0, late_size: Size = 0
  for done in 0..bands {
    invariant kept <= done * 8 and @has_rows_of(padded, done * 8)
    invariant every spot: Spot {
      (@wins(kept, stage + 2, spot) or late.has_won(late_size, spot))
        == padded.wins(done * 8, stage, spot)
    }

    (waiting, tags) = @band_at(done * band.height)
    standing = rolled(waiting, tags, stage)
    @add(edit kept, standing, tags)
    late.add_winners(edit late_size, standing.won, tags)
  }

  size = kept
  late_size
}

inline fn rolled(waiting: Standing, tags: Band, stage: Stage) -> Standing {
  require 0 <= stage <= digits - digits_per_pass

  proved require waiting.won == band.empty
  claim every spot: Spot {
    (rows_win(8, result.undecided, result.counters, tags, stage + 2, spot)
        or rows_have(8, result.won, tags, spot))
      == rows_win(8, waiting.undecided, waiting.counters, tags, stage, spot)
  }

  var standing = waiting
  standing.roll<digits_per_pass>(k => (tags[k] & odds_bits) <<% stage)

  proof same_winners(waiting, stage, standing, stage + 2, tags)
  standing
}

// A queue of winners keeps them in place of its undecided cells.
inline fn Queue.add_winners(edit self, edit size: Size, won: Band, tags: Band) {
  claim every spot: Spot {
    @has_won(size, spot) == ((old self).has_won(old size, spot) or rows_have(8, won, tags, spot))
  }

  lanes = band.occupied(won)
  order = band.packing_order(lanes)
  (packed, packed_tags) = (band.shuffled(won, order), band.shuffled(tags, order))
  prove every spot: Spot {
    rows_have(lanes.count_ones(), packed, packed_tags, spot) == rows_have(8, won, tags, spot)
  }

  store(edit @undecided, size, packed)
  store(edit @tags, size, packed_tags)
  prove every spot: Spot { @has_won(size, spot) == (old self).has_won(size, spot) }
  proof more_winners(self, size, lanes.count_ones(), packed, packed_tags)
  size += lanes.count_ones()
}

pub inline fn Queue.pay_out(self, size: Size, edit winners: Winners) {
  claim every spot: Spot {
    spot.is_in(winners) == (spot.is_in(old winners) or @has_won(size, spot))
  }

  for i in 0..size {
    spec before = winners
    winners[Int(@tags[i] & row_bits)] |= @undecided[i]
    prove every spot: Spot {
      spot.is_in(winners) == (spot.is_in(before) or row_has(@undecided[i], @tags[i], spot))
    }
  }
}

inline fn load(column: Column, at: Int) -> Band {
  require 0 <= at <= capacity

  band.of_rows(k => column[at + k])
}

inline fn store(edit column: Column, at: Int, rows: Band) {
  require 0 <= at <= capacity

  claim every i in 0..column_size {
    column[i] == if at <= i < at + 8 { rows[i - at] } else { (old column)[i] }
  }

  for k in 0..band.height { column[at + k] = rows[k] }
}
