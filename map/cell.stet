import ../bits/levels { Level }

// What a cell starts with.
pub data Ground { fuel: Level, dampness: Level = 0 }

pub data Cell {
  fuel: Level = 0,
  planted: Level = 0,  // The fuel that it grows back to.
  dampness: Level = 0,
  burn_age: Level = 0,  // 0 if it isn't burning. Otherwise its ticks alight, which stop at 7.
  smoke: Level = 0,
}

pub fn Cell.is_burning(self) -> Bool { @burn_age > 0 }

// What a game can do to a cell.
pub type Edit = ignite | extinguish | plant(Level) | dampen(Level) | thin(Level)

pub spec fn Cell.after(self, change: Edit) -> Cell {
  match change {
    :ignite => if @fuel > 0 and @burn_age == 0 { Cell { ..self, burn_age: 1 } } else { self }
    :extinguish => Cell { ..self, burn_age: 0 }
    :plant(fuel) => Cell {
      ..self,
      fuel,
      planted: fuel,
      burn_age: if fuel > 0 { @burn_age } else { 0 },
    }
    :dampen(dampness) => Cell { ..self, dampness }
    :thin(amount) => Cell {
      ..self,
      fuel: max(@fuel - amount, 0),
      burn_age: if @fuel > amount { @burn_age } else { 0 },
    }
  }
}

// The cell after its turn to grow.
pub spec fn Cell.grown(self, is_lucky: Bool) -> Cell {
  if is_lucky and @burn_age == 0 and @fuel < @planted {
    Cell { ..self, fuel: @fuel + 1 }
  } else {
    self
  }
}

// The cell after a tick of fire.
pub spec fn Cell.burned(self, uses_fuel: Bool, catches: Bool) -> Cell {
  if @burn_age == 0 {
    return if catches { @after(:ignite) } else { self }
  }

  fuel = if uses_fuel { max(@fuel - 1, 0) } else { @fuel }
  Cell { ..self, fuel, burn_age: if fuel == 0 { 0 } else { min(@burn_age + 1, 7) } }
}

pub spec fn Cell.is_stirring(self) -> Bool { @burn_age > 0 or @smoke > 0 }

pub spec fn Cell.is_untouched(self) -> Bool { @fuel == @planted and not @is_stirring() }

// This is the rule for what a cell may hold, which every world keeps and loading checks. A sheet's,
// a tile's or a grid's `has_valid_cells` just asks it of each cell.
pub spec fn Cell.is_valid(self, is_on_map: Bool) -> Bool {
  if is_on_map {
    // One that has burned through a tick has smoke 7.
    @fuel <= @planted and (@burn_age == 0 or @fuel > 0) and (@burn_age < 2 or @smoke == 7)
  } else {
    self == Cell {}  // Otherwise fire could go round a firebreak where a tile reaches past the map.
  }
}
