import masks
import ./plain { plain_roll }
import ./plane { all_ones }

// Whether a cell's whole roll, put together a digit at a time, is below the odds.
fn plain_winners(dice: Dice, odds: Odds, place: Place, among: Band) -> Band {
  band.of_rows(k => masks.bitmask_x64(x => {
    plane.is_set(among[k], x) and plain_roll(dice, x, place * band.height + k) < odds
  }))
}

const everywhere: Band = [all_ones; band.height]

test "a cell wins when any of its rolls is below its odds" (
  seed: u64,
  odds: [Odds; 2],
  place: Place,
  among: [Band; 2],
) {
  (first, second) = (Dice(seed).derive(0), Dice(seed).derive(1))
  var rolls = Rolls()
  rolls.set_winners(7, everywhere)
  rolls.roll<2>(7, first, odds[0], place, among[0])
  rolls.add_roll(7, second, odds[1], place, among[1])
  rolls.settle()
  by_first = plain_winners(first, odds[0], place, among[0])
  by_second = plain_winners(second, odds[1], place, among[1])
  expect rolls.winners_of(7) == band.of_rows(k => by_first[k] | by_second[k])
  expect rolls.winners_of(6) == band.empty and rolls.winners_of(8) == band.empty
}

test "a roll that equals the odds loses" (seed: u64, x: plane.Offset, place: Place) {
  dice = Dice(seed)
  roll = plain_roll(dice, x, place * band.height)
  var rolls = Rolls()
  for extra in 0..2 {
    rolls.roll<6>(extra, dice, roll + extra, place, everywhere)
    rolls.add_roll(2 + extra, dice, roll + extra, place, everywhere)
  }

  rolls.settle()
  for ticket in 0..4 {
    expect plane.is_set(rolls.winners_of(ticket)[0], x) == (ticket % 2 == 1)
  }
}

test "a queue that fills up loses no roll" {
  among: Band = [3; band.height]
  var rolls = Rolls()
  for label in 0..3 * ticket_count {
    rolls.make_room(1)
    rolls.add_roll(label % ticket_count, Dice(1).derive(label), 0x33_3333, 5, among)
  }

  rolls.settle()
  for ticket in 0..ticket_count {
    won = [0, 1, 2].map(i => {
      plain_winners(Dice(1).derive(i * ticket_count + ticket), 0x33_3333, 5, among)
    })

    expect rolls.winners_of(ticket) == band.of_rows(k => won[0][k] | won[1][k] | won[2][k])
  }
}
