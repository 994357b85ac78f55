part of fire

pub proof fn cells_burn_only_fuel(fuel: Levels, age: Levels) {
  require every x in 0..64 { age.at(x) == 0 or fuel.at(x) > 0 }

  claim burns_only_fuel(fuel, age)
}

pub proof fn same_count(fire: Fire, other: Fire, n: Int) {
  require every place in 0..8 { place >= n or fire.bands[place] == other.bands[place] }

  claim fire.count_before(n) == other.count_before(n)
}

// The bands that a loop skips add nothing, if `rows` has all the fire.
pub proof fn skipped_count(fire: Fire, rows: u64, first: Int, end: Int) {
  require 0 <= first <= end <= 8
  require every place in first..end { not band.has_any(rows, place) }
  require every y in 0..64 { band.has_any(rows, y / 8) or fire.row(y).burning() == 0 }

  claim fire.count_before(end) == fire.count_before(first)

  if first < end {
    skipped_count(fire, rows, first, end - 1)
    prove every k in 0..8 {
      fire.bands[end - 1].burning()[k] == fire.row((end - 1) * 8 + k).burning()
    }
  }
}
