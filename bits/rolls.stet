// Rolls the dice for many bands together.
//
// Each digit of a roll settles half of the undecided cells, so most rows of a band are settled long
// before its last one is. Here the rows that are still undecided wait in a queue, packed together
// with those of other bands, tiles and dice. So nearly every random word that's made is needed, and
// no branch depends on luck.

import ./band { Band, Place }
import ./dice { Dice, Odds, Standing, certain, digits, left_aligned }
import ./plane

// How many bands of winners it can hold. Each has a ticket.
pub const ticket_count = 128
pub type Ticket = Int where 0 <= it < ticket_count

// How many rows can wait, with a band's room to spare after them.
const capacity = 1536
const column_size = capacity + band.height
type Column = [u64; column_size]

const digits_per_pass = 2

// A tag has the unused digits of a row's odds at its top, and where its winners go at its bottom.
const row_bits: u64 = ticket_count * band.height - 1
const odds_bits = plane.all_ones <<% (64 - digits)

// Rows that are waiting for their next digits.
data Queue {
  undecided: Column = [0; column_size],
  counters: Column = [0; column_size],
  tags: Column = [0; column_size],
}

// Adds the rows that have an undecided cell, and moves `size` past them.
inline fn Queue.add(edit self, edit size: Size, undecided: Band, counters: Band, tags: Band) {
  lanes = band.occupied(undecided)
  order = band.packing_order(lanes)
  store(edit @undecided, size, band.shuffled(undecided, order))
  store(edit @counters, size, band.shuffled(counters, order))
  store(edit @tags, size, band.shuffled(tags, order))
  size += lanes.count_ones()
}

// The same, for the rows of one band.
inline fn Queue.add_band(
  edit self,
  edit size: Size,
  undecided: Band,
  counters: Band,
  ticket: Ticket,
  odds: u64,
) {
  lanes = band.occupied(undecided)
  order = band.packing_order(lanes)
  store(edit @undecided, size, band.shuffled(undecided, order))
  store(edit @counters, size, band.shuffled(counters, order))
  first_tag = odds | u64(ticket * band.height)
  store(edit @tags, size, band.of_rows(k => first_tag | order[k]))
  size += lanes.count_ones()
}

pub type Rolls {
  winners: [u64; ticket_count * band.height] = [0; ticket_count * band.height],
  // The next two digits of these rows' odds are zeros, so their cells can only lose or stay
  // undecided. That's quicker to work out, and it's most of a fire's rolls.
  long_shots: Queue = Queue {},
  others: Queue = Queue {},
  long_shot_count: Size = 0,
  other_count: Size = 0,
}

pub inline fn Rolls.new() -> Rolls { Rolls {} }

// The cells that have won under a ticket. Call `settle` first.
pub inline fn Rolls.winners_of(self, ticket: Ticket) -> Band {
  band.of_rows(k => @winners[ticket * band.height + k])
}

pub inline fn Rolls.set_winners(edit self, ticket: Ticket, cells: Band) {
  for k in 0..band.height { @winners[ticket * band.height + k] = cells[k] }
}

// Call this before every few rolls, with their number.
pub inline fn Rolls.make_room(edit self, rolls: Int) {
  if @long_shot_count + @other_count > capacity - rolls * band.height { @settle() }
}

// Rolls for the cells of `among`, whose winners replace the ticket's. The first `eager` digits are
// rolled at once, which is quicker for as long as most rows need them.
pub inline fn Rolls.roll<eager>(
  edit self,
  ticket: Ticket,
  dice: Dice,
  odds: Odds,
  place: Place,
  among: Band,
) -> ignorable Standing {
  var standing = dice.start(place, among)
  if odds < certain >> eager {
    standing.sift<eager>(proof_only([left_aligned(odds); 8]))
  } else if odds == certain {
    (standing.won, standing.undecided) = (among, band.empty)
  } else {
    standing.roll<eager>(_ => left_aligned(odds))
  }

  @set_winners(ticket, standing.won)

  // Once the rest of the odds' digits are zeros, no undecided roll can come out below them.
  rest = left_aligned(odds) <<% eager
  if rest != 0 {
    @others.add_band(edit @other_count, standing.undecided, standing.counters, ticket, rest)
  }

  standing
}

// Rolls for the cells of `among`, whose winners are added to the ticket's.
pub inline fn Rolls.add_roll(
  edit self,
  ticket: Ticket,
  dice: Dice,
  odds: Odds,
  place: Place,
  among: Band,
) {
  counters = dice.counters(place)
  if odds < certain >> digits_per_pass {
    rest = left_aligned(odds) <<% digits_per_pass
    @long_shots.add_band(edit @long_shot_count, among, counters, ticket, rest)
  } else if odds < certain {
    @others.add_band(edit @other_count, among, counters, ticket, left_aligned(odds))
  } else {
    for k in 0..band.height { @winners[ticket * band.height + k] |= among[k] }
  }
}

// Finishes every roll that has been started.
pub simd fn Rolls.settle(edit self) {
  var waiting = @other_count
  store(edit @long_shots.undecided, @long_shot_count, band.empty)
  for at in 0..@long_shot_count by band.height {
    var standing = @long_shots.standing(at)
    tags = load(@long_shots.tags, at)
    standing.sift<digits_per_pass>(proof_only(band.of_rows(k => (tags[k] & odds_bits) >> 2)))
    @others.add(edit waiting, standing.undecided, standing.counters, tags)
  }

  // The long shots' queue is free now, so it holds the rows that have just won.
  edit late = @long_shots
  var first_digit = 0
  while waiting > 0 and first_digit < digits {
    store(edit @others.undecided, waiting, band.empty)
    var kept: Size = 0, late_count: Size = 0
    for at in 0..waiting by band.height {
      var standing = @others.standing(at)
      tags = load(@others.tags, at)
      standing.roll<digits_per_pass>(k => (tags[k] & odds_bits) <<% first_digit)
      @others.add(edit kept, standing.undecided, standing.counters, tags)
      won = standing.won
      lanes = band.occupied(won)
      order = band.packing_order(lanes)
      store(edit late.undecided, late_count, band.shuffled(won, order))
      store(edit late.tags, late_count, band.shuffled(tags, order))
      late_count += lanes.count_ones()
    }

    for i in 0..late_count { @winners[Int(late.tags[i] & row_bits)] |= late.undecided[i] }
    waiting = kept
    first_digit += digits_per_pass
  }

  // Any roll that's left equals its odds, and so has lost.
  (@long_shot_count, @other_count) = (0, 0)
}

inline fn Queue.standing(self, at: Int) -> Standing {
  Standing { undecided: load(@undecided, at), counters: load(@counters, at) }
}

inline fn load(column: Column, at: Int) -> Band {
  require 0 <= at <= capacity

  band.of_rows(k => column[at + k])
}

inline fn store(edit column: Column, at: Int, rows: Band) {
  require 0 <= at <= capacity

  for k in 0..band.height { column[at + k] = rows[k] }
}
