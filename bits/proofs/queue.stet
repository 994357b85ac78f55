part of queue

pub spec fn Spot.is_in(self, winners: Winners) -> Bool { has_bit(winners[@row], @x) }

// The digits of a tag's odds that are left at a stage.
pub spec fn odds_at(tag: u64, stage: Stage) -> u64 {
  if stage < 0 { (tag & odds_bits) >> -stage } else { (tag & odds_bits) <<% stage }
}

spec fn row_has(cells: u64, tag: u64, spot: Spot) -> Bool {
  opaque

  claim if result { cells != 0 }

  tag & row_bits == spot.row and has_bit(cells, spot.x)
}

spec fn row_wins(undecided: u64, counter: u64, tag: u64, stage: Stage, spot: Spot) -> Bool {
  opaque

  claim if result { undecided != 0 and stage < digits }

  row_has(undecided & rolls_below(counter, odds_at(tag, stage)), tag, spot)
}

spec fn rows_have(count: Int, cells: Band, tags: Band, spot: Spot) -> Bool {
  opaque

  any k in 0..8 { k < count and row_has(cells[k], tags[k], spot) }
}

spec fn rows_win(
  count: Int,
  undecided: Band,
  counters: Band,
  tags: Band,
  stage: Stage,
  spot: Spot,
) -> Bool {
  opaque

  any k in 0..8 {
    k < count and row_wins(undecided[k], counters[k], tags[k], stage, spot)
  }
}

// Whether a queue of winners has a spot.
pub spec fn Queue.has_won(self, size: Int, spot: Spot) -> Bool {
  opaque

  any i in 0..min(size, column_size) { row_has(@undecided[i], @tags[i], spot) }
}

spec fn Queue.has_rows_of(self, other: Queue, from: Int) -> Bool {
  every i in max(from, 0)..column_size {
    @undecided[i] == other.undecided[i]
      and @counters[i] == other.counters[i]
      and @tags[i] == other.tags[i]
  }
}

spec fn Queue.holds(self, at: Int, undecided: Band, counters: Band, tags: Band) -> Bool {
  0 <= at <= capacity and every k in 0..8 {
    undecided[k] == @undecided[at + k]
      and counters[k] == @counters[at + k]
      and tags[k] == @tags[at + k]
  }
}

proof fn more_winners(queue: Queue, size: Int, count: Int, won: Band, tags: Band) {
  require 0 <= count <= 8, 0 <= size <= capacity
  require every k in 0..8 {
    won[k] == queue.undecided[size + k] and tags[k] == queue.tags[size + k]
  }

  claim every spot: Spot {
    queue.has_won(size + count, spot)
      == (queue.has_won(size, spot) or rows_have(count, won, tags, spot))
  }
}

// Rolling some digits doesn't change which spots a band will have won.
proof fn same_winners(before: Standing, stage: Stage, after: Standing, next: Stage, tags: Band) {
  require before.won == band.empty
  require every k in 0..8 {
    after.winners(k, odds_at(tags[k], next)) == before.winners(k, odds_at(tags[k], stage))
  }

  claim every spot: Spot {
    (rows_win(8, after.undecided, after.counters, tags, next, spot)
        or rows_have(8, after.won, tags, spot))
      == rows_win(8, before.undecided, before.counters, tags, stage, spot)
  } by {
    prove every k in 0..8 {
      (row_wins(after.undecided[k], after.counters[k], tags[k], next, spot)
          or row_has(after.won[k], tags[k], spot))
        == row_wins(before.undecided[k], before.counters[k], tags[k], stage, spot)
    } by {
      prove after.won[k]
          | (after.undecided[k] & rolls_below(after.counters[k], odds_at(tags[k], next)))
        == before.undecided[k] & rolls_below(before.counters[k], odds_at(tags[k], stage))
    }
  }
}
