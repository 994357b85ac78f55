# Notes

## Open questions
- **Is a firebreak unbroken if its cells touch only at their corners?** We say yes, since a thin
  diagonal line looks unbroken to a player. So fire never passes diagonally between two cells that
  have no fuel.
- **Does a firebreak grow back?** We say no, or it would break by itself. It stays bare until the
  game plants it. A burn scar does grow back, so it only stops fire for a while.
- **Does dampness change by itself?** We say no. The game sets it, for rain or a water drop.

## Rules that must always hold
1. A cell without fuel never burns.
2. Fuel never drops below zero, and never grows past what was planted.
3. Without embers, fire never crosses an unbroken firebreak.
4. Skipping sleeping tiles gives exactly the same world as stepping every tile with the same seed.
5. Each neighbor of a fire gets its proper chance of catching, for the wind, its fuel and its
   dampness.
6. A game that redraws only the changed regions never shows a stale cell.
7. Trying a future never changes the real world, and a forecast comes true if the game does what
   the forecast did.
