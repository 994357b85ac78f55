// Rolls the dice for many bands together.
//
// Each digit of a roll settles half of the undecided cells, so most rows of a band are settled long
// before its last one is. Here the rows that are still undecided wait in a queue, packed together
// with those of other bands, tiles and dice. So nearly every random word that's made is needed, and
// no branch depends on luck.

import ./band { Band, Place }
import ./dice { Dice, Odds, certain, compare, digit_step, digits, left_aligned, mix, top_digit }

// How many bands of winners it can hold. Each has a ticket.
pub const ticket_count = 256
pub type Ticket = Int where 0 <= it < ticket_count

// How many rows can wait, with a band's room to spare after them.
const capacity = 2048
type Column = [u64; capacity + band.height]

const digits_per_pass = 3

// A tag has the unused digits of a row's odds at its top, and where its winners go at its bottom.
const row_bits: u64 = ticket_count * band.height - 1

pub type Rolls {
  winners: [u64; ticket_count * band.height] = [0; ticket_count * band.height],
  waiting: Int where 0 <= it <= capacity = 0,
  // For each row that's waiting:
  undecided: Column = [0; capacity + band.height],
  counters: Column = [0; capacity + band.height],
  tags: Column = [0; capacity + band.height],
  // For each row that has just won:
  late_winners: Column = [0; capacity + band.height],
  late_tags: Column = [0; capacity + band.height],
}

pub fn Rolls.new() -> Rolls { Rolls {} }

// The cells that have won under a ticket. Call `settle` first.
pub inline fn Rolls.winners_of(self, ticket: Ticket) -> Band {
  band.of_rows(k => @winners[ticket * band.height + k])
}

pub inline fn Rolls.set_winners(edit self, ticket: Ticket, cells: Band) {
  for k in 0..band.height { @winners[ticket * band.height + k] = cells[k] }
}

// Call this before every few rolls, with their number.
pub inline fn Rolls.make_room(edit self, rolls: Int) {
  if @waiting > capacity - rolls * band.height { @settle() }
}

// How a band's rolls stand after their first digits.
pub data Standing { won: Band, undecided: Band }

// Rolls for the cells of `among`, whose winners replace the ticket's. The first `eager` digits are
// rolled at once, which is quicker for as long as most rows need them.
pub inline fn Rolls.roll<eager>(
  edit self,
  ticket: Ticket,
  dice: Dice,
  odds: Odds,
  place: Place,
  among: Band,
) -> ignorable Standing {
  if odds == certain {
    @set_winners(ticket, among)
    return Standing { won: among, undecided: band.empty }
  }

  var won = band.empty, undecided = among, counters = dice.counters(place)
  for digit in 0..eager {
    odds_digit = top_digit(left_aligned(odds) <<% digit)
    for k in 0..band.height {
      compare(mix(counters[k]), odds_digit, edit won[k], edit undecided[k])
      counters[k] +%= digit_step
    }
  }

  @set_winners(ticket, won)
  @enqueue(ticket, left_aligned(odds) <<% eager, counters, undecided)
  Standing { won, undecided }
}

// Rolls for the cells of `among`, whose winners are added to the ticket's.
pub inline fn Rolls.add_roll(
  edit self,
  ticket: Ticket,
  dice: Dice,
  odds: Odds,
  place: Place,
  among: Band,
) {
  if odds == certain {
    for k in 0..band.height { @winners[ticket * band.height + k] |= among[k] }
  } else {
    @enqueue(ticket, left_aligned(odds), dice.counters(place), among)
  }
}

inline fn Rolls.enqueue(edit self, ticket: Ticket, odds: u64, counters: Band, undecided: Band) {
  // Once the rest of the odds' digits are zeros, no undecided roll can come out below them.
  if odds == 0 { return }

  lanes = band.occupied(undecided)
  order = band.packing_order(lanes)
  first_tag = odds | u64(ticket * band.height)
  store(edit @undecided, @waiting, band.shuffled(undecided, order))
  store(edit @counters, @waiting, band.shuffled(counters, order))
  store(edit @tags, @waiting, band.of_rows(k => first_tag | order[k]))
  @waiting += lanes.count_ones()
}

// Finishes every roll that has been started.
pub simd fn Rolls.settle(edit self) {
  var waiting = @waiting
  for first_digit in 0..digits by digits_per_pass {
    if waiting == 0 { break }
    store(edit @undecided, waiting, band.empty)
    var kept = 0, late = 0
    for at in 0..waiting by band.height {
      var won = band.empty, undecided = load(@undecided, at), counters = load(@counters, at)
      tags = load(@tags, at)
      var odds = band.of_rows(k => tags[k] <<% first_digit)
      for _ in 0..digits_per_pass {
        for k in 0..band.height {
          compare(mix(counters[k]), top_digit(odds[k]), edit won[k], edit undecided[k])
          counters[k] +%= digit_step
          odds[k] +%= odds[k]
        }
      }

      still_undecided = band.occupied(undecided)
      order = band.packing_order(still_undecided)
      store(edit @undecided, kept, band.shuffled(undecided, order))
      store(edit @counters, kept, band.shuffled(counters, order))
      store(edit @tags, kept, band.shuffled(tags, order))
      kept += still_undecided.count_ones()

      winning = band.occupied(won)
      winning_order = band.packing_order(winning)
      store(edit @late_winners, late, band.shuffled(won, winning_order))
      store(edit @late_tags, late, band.shuffled(tags, winning_order))
      late += winning.count_ones()
    }

    for i in 0..late { @winners[Int(@late_tags[i] & row_bits)] |= @late_winners[i] }
    waiting = kept
  }

  // Any roll that's left equals its odds, and so has lost.
  @waiting = 0
}

inline fn load(column: Column, at: Int) -> Band {
  require 0 <= at <= capacity

  band.of_rows(k => column[at + k])
}

inline fn store(edit column: Column, at: Int, rows: Band) {
  require 0 <= at <= capacity

  for k in 0..band.height { column[at + k] = rows[k] }
}
