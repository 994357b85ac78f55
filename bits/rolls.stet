// Rolls the dice for many bands together.
//
// Each digit of a roll settles half of the undecided cells, so most rows of a band are settled long
// before its last one is. Here the rows that are still undecided wait in a queue, packed together
// with those of other bands, tiles and dice. So nearly every random word that's made is needed, and
// no branch depends on luck.

import ./band { Band, Place }
import ./dice { Dice, Odds, Standing, certain, digits, left_aligned }
import ./queue { Queue, Spot, Stage, Winners, digits_per_pass, winner_rows }
import ./plane

// How many bands of winners it can hold. Each has a ticket, and those are taken in order.
pub const ticket_count = winner_rows / band.height
pub type Ticket = Int where 0 <= it < ticket_count

pub type Rolls {
  table: Table = Table {},
  // For each ticket that has been taken, the cells that will have won once it's settled.
  pub readonly outcomes: ProofOnly<List<Band>> = proof_only([]),
}
  claim every spot: Spot {
    if spot.row / 8 < @outcomes.size {
      @table.will_win(spot) == has_bit(@outcomes[spot.row / 8][spot.row % 8], spot.x)
    } else {
      not @table.is_queued(spot)
    }
  }

pub spec fn Rolls.is_settled(self) -> Bool { @table.is_settled() }

// How many more rolls are sure to fit in the queues.
pub spec fn Rolls.room(self) -> Int {
  (queue.capacity - @table.long_shot_count - @table.other_count).floor_div(band.height)
}

pub inline fn Rolls.new() -> Rolls { Rolls {} }

// Returns the first ticket. Once the rolls are settled, the tickets can all be taken again.
pub inline fn Rolls.first_ticket(edit self) -> Int {
  proved require @is_settled()
  claim result == 0 and @outcomes.size == 0

  @outcomes = proof_only([])
  0
}

// The cells that have won under a ticket. Call `settle` first.
pub inline fn Rolls.winners_of(self, ticket: Ticket) -> Band {
  claim if @is_settled() and ticket < @outcomes.size { result == @outcomes[ticket] } by {
    prove every k in 0..8 { result[k] == @outcomes[ticket][k] } by {
      prove every x in 0..64 { has_bit(result[k], x) == has_bit(@outcomes[ticket][k], x) } by {
        prove @table.will_win(Spot { row: ticket * 8 + k, x }) == has_bit(result[k], x)
      }

      plane.same_bits(result[k], @outcomes[ticket][k])
    }
  }

  band.of_rows(k => @table.winners[ticket * band.height + k])
}

// Takes the next ticket, whose cells win with no roll.
pub inline fn Rolls.set_winners(edit self, ticket: Ticket, cells: Band) {
  proved require ticket == @outcomes.size
  claim @outcomes == old @outcomes + [cells] and @room() == (old self).room()

  set_winners(edit @table.winners, ticket, cells)
  @outcomes = proof_only(@outcomes + [cells])
}

// Call this before every few rolls, with their number.
pub inline fn Rolls.make_room(edit self, rolls: Int) {
  proved require rolls * band.height <= queue.capacity
  claim @outcomes == old @outcomes and @room() >= rolls

  if @table.long_shot_count + @table.other_count > queue.capacity - rolls * band.height {
    @settle()
  }
}

// Takes the next ticket, and rolls for the cells of `among`. The first `eager` digits are rolled at
// once, which is quicker for as long as most rows need them. Returns how the rolls then stand.
pub inline fn Rolls.roll<eager>(
  edit self,
  ticket: Ticket,
  dice: Dice,
  odds: Odds,
  place: Place,
  among: Band,
) -> ignorable Standing {
  proved require ticket == @outcomes.size and @room() >= 1
  claim @room() >= (old self).room() - 1
  claim @outcomes == old @outcomes + [winning_cells(dice, odds, place, among)]
  claim result.allows(winning_cells(dice, odds, place, among))

  standing = dice.first_digits<eager>(odds, place, among)
  @table.enter(ticket, standing, left_aligned(odds) <<% eager)
  @outcomes = proof_only(@outcomes + [winning_cells(dice, odds, place, among)])
  standing
}

// Rolls for the cells of `among`, whose winners are added to the ticket's.
pub inline fn Rolls.add_roll(
  edit self,
  ticket: Ticket,
  dice: Dice,
  odds: Odds,
  place: Place,
  among: Band,
) {
  proved require ticket < @outcomes.size and @room() >= 1
  claim @room() >= (old self).room() - 1
  claim @outcomes == (old @outcomes).with_item_at(
    ticket,
    either((old @outcomes)[ticket], winning_cells(dice, odds, place, among)),
  )

  @table.add_roll(ticket, dice, odds, place, among)
  spec won = either(@outcomes[ticket], winning_cells(dice, odds, place, among))
  @outcomes = proof_only(@outcomes.with_item_at(ticket, won))
}

// Finishes every roll that has been started.
pub inline fn Rolls.settle(edit self) {
  claim @is_settled() and @outcomes == old @outcomes

  @table.settle()
}

// The winners in row k of a ticket's band.
pub spec fn row_won(outcomes: [Band], ticket: Int, k: band.Lane) -> u64 {
  if 0 <= ticket < outcomes.size { outcomes[ticket][k] } else { 0 }
}

pub spec fn winning_cells(dice: Dice, odds: Odds, place: Place, among: Band) -> Band {
  opaque

  claim every k in 0..8 { result[k] == among[k] & dice.winning(odds, place * 8 + k) }

  band.of_rows(k => among[k] & dice.winning(odds, place * 8 + k))
}

pub spec fn either(cells: Band, others: Band) -> Band {
  opaque

  claim every k in 0..8 { result[k] == cells[k] | others[k] }

  band.of_rows(k => cells[k] | others[k])
}

// The cells that have won so far, and the rolls that are waiting.
data Table {
  winners: Winners = [0; winner_rows],
  // The next two digits of these rows' odds are zeros, so their cells can only lose or stay
  // undecided. That's quicker to work out, and it's most of a fire's rolls.
  long_shots: Queue = Queue {},
  others: Queue = Queue {},
  long_shot_count: Size = 0,
  other_count: Size = 0,
}

spec fn Table.is_settled(self) -> Bool { @long_shot_count == 0 and @other_count == 0 }

// Whether a roll that's waiting will win a spot.
spec fn Table.is_queued(self, spot: Spot) -> Bool {
  @long_shots.wins(@long_shot_count, -digits_per_pass, spot) or @others.wins(@other_count, 0, spot)
}

spec fn Table.will_win(self, spot: Spot) -> Bool { spot.is_in(@winners) or @is_queued(spot) }

inline fn set_winners(edit winners: Winners, ticket: Ticket, cells: Band) {
  claim every row in 0..winner_rows {
    winners[row] == if row / 8 == ticket { cells[row % 8] } else { (old winners)[row] }
  }

  for k in 0..band.height { winners[ticket * band.height + k] = cells[k] }
}

// Gives a new ticket to rolls that have `odds` left to beat.
inline fn Table.enter(edit self, ticket: Ticket, standing: Standing, odds: u64) {
  proved require odds & queue.odds_bits == odds
  claim every spot: Spot {
    if spot.row / 8 == ticket {
      @will_win(spot)
        == ((old self).is_queued(spot) or has_bit(standing.winners(spot.row % 8, odds), spot.x))
    } else {
      @will_win(spot) == (old self).will_win(spot)
        and @is_queued(spot) == (old self).is_queued(spot)
    }
  }

  set_winners(edit @winners, ticket, standing.won)

  // Once the rest of the odds' digits are zeros, no undecided roll can come out below them.
  prove queue.odds_at(odds, 0) == odds
  if odds != 0 {
    @others.add_band(edit @other_count, standing, ticket * band.height, odds)
  }
}

inline fn Table.add_roll(
  edit self,
  ticket: Ticket,
  dice: Dice,
  odds: Odds,
  place: Place,
  among: Band,
) {
  claim every spot: Spot {
    is_added = spot.row / 8 == ticket
      and has_bit(winning_cells(dice, odds, place, among)[spot.row % 8], spot.x)
    @will_win(spot) == ((old self).will_win(spot) or is_added)
  }

  claim every spot: Spot {
    spot.row / 8 == ticket or @is_queued(spot) == (old self).is_queued(spot)
  }

  (standing, first_row) = (dice.start(place, among), ticket * band.height)
  if odds < certain >> digits_per_pass {
    rest = left_aligned(odds) <<% digits_per_pass
    prove queue.odds_at(rest, -2) == left_aligned(odds)
    @long_shots.add_band(edit @long_shot_count, standing, first_row, rest)
  } else if odds < certain {
    prove queue.odds_at(left_aligned(odds), 0) == left_aligned(odds)
    @others.add_band(edit @other_count, standing, first_row, left_aligned(odds))
  } else {
    set_winners(edit @winners, ticket, band.of_rows(k => @winners[first_row + k] | among[k]))
  }
}

simd fn Table.settle(edit self) {
  claim @is_settled()
  claim every spot: Spot { spot.is_in(@winners) == (old self).will_win(spot) }

  var waiting = @other_count, stage: Stage = 0
  @long_shots.sift(@long_shot_count, edit @others, edit waiting)
  while waiting > 0 and stage <= digits - digits_per_pass {
    invariant stage >= 0 and stage % digits_per_pass == 0
    invariant every spot: Spot {
      (spot.is_in(@winners) or @others.wins(waiting, stage, spot)) == (old self).will_win(spot)
    }

    // The long shots' queue is free now, so it holds the rows that have just won.
    late_count = @others.roll(edit waiting, stage, edit @long_shots)
    @long_shots.pay_out(late_count, edit @winners)
    stage += digits_per_pass
  }

  // Any roll that's left equals its odds, and so has lost.
  (@long_shot_count, @other_count) = (0, 0)
}
