# Notes

## Open questions
- **Is a firebreak unbroken if its cells touch only at their corners?** We say yes, since a thin
  diagonal line looks unbroken to a player. So fire never passes diagonally between two cells that
  have no fuel.
- **Should two burned-out cells stop fire passing diagonally between them too?** We say yes, until one
  grows back. It's the one case where a fire's neighbor has fuel and gets no chance without a
  firebreak in the way. The alternative is to stop it only where nothing is planted.
- **Does a firebreak grow back?** We say no, or it would break by itself. It stays bare until the
  game plants it. A burn scar does grow back, so it only stops fire for a while.
- **Does dampness change by itself?** We say no. The game sets it, for rain or a water drop.
- **How does a map get saved?** The spec doesn't ask, so there's no format. A game can replay its
  actions from the seed.

## Rules that must always hold
1. A cell without fuel never burns.
2. Fuel never drops below zero, and never grows past what was planted.
3. Without embers, fire never crosses an unbroken firebreak.
4. Skipping sleeping tiles gives exactly the same world as stepping every tile with the same seed.
5. Each neighbor of a fire gets its proper chance of catching, for the wind, its fuel and its
   dampness.
6. A game that redraws only the changed regions never shows a stale cell.
7. Trying a future never changes the real world, and a forecast comes true if the game does what
   the forecast did.

## Other rules
- An edit's region may reach off the map, and that part is ignored. A firebreak's path may not.
- `ignite` lights any cell with fuel, however damp. Dampness never puts a fire out.
- `plant` sets both the fuel that a cell has and the fuel that it grows back to.
- A firebreak's `radius` is a square around each cell of its line, so a diagonal one is wider.
- Smoke and embers that leave the map are gone. Smoke affects nothing else.
- A cell that the game or an ember lights starts to smoke in the next tick.
- An edit is reported by the next `step`, even if it changed nothing. A reported region may also hold
  cells that didn't change. A new world reports nothing, so the game draws all of it once.
- A forecast's first future has the real world's luck, so a forecast of one future tells exactly what
  will happen. To hide that from the player, forecast from `future(1)`.
- A firebreak follows the cells nearest to each straight line. A tie goes to the east or the south.
- A forecast counts the cells that are already burning, and not those that a firebreak cleared.
- A chance is rounded up to a multiple of 2^-24, so only zero never happens. A spark's is at most 1.
