# Notes

## Rules that must always hold
1. A cell without fuel never burns.
2. Fuel never drops below zero, and never grows past what was planted.
3. Without embers, fire never crosses an unbroken firebreak, even where its cells touch only at their
   corners.
4. Skipping sleeping tiles gives exactly the same world as stepping every tile with the same seed.
5. Each neighbor of a fire gets its proper chance of catching, for the wind, its fuel and its
   dampness.
6. A game that redraws only the changed regions never shows a stale cell.
7. Trying a future never changes the real world, and a forecast comes true if the game does what
   the forecast did.
8. A step's or a forecast's memory goes with the tiles that it works on, however many embers fly.
9. Thinning never adds fuel, never changes what was planted, and changes no cell outside its region.
10. With no tick between, thinning by two amounts gives the same cells as thinning once by their sum,
    or by 7 if that's less.
11. Saving and loading never changes what happens next. That holds for a full save, and for a change
    save whatever its base's wind and rules have become.
12. A save depends only on the cells, the size, the seed, the count of ticks, the wind and the rules.
13. A save that any version wrote loads in every later one. README.md says which base an old change
    save needs.
14. A save that's cut short, or has any one byte changed, never loads.
15. Loading never crashes or hangs, whatever the bytes are, and a loaded world keeps every rule that
    other worlds keep.
16. A game that adds the package as README.md says can be released at the first try, whichever calls
    it uses.

## Other rules
- Ground that's burned out or thinned bare stops a spark as a firebreak does, but only until it grows
  back. A firebreak stays bare until the game plants it.
- A firebreak follows the cells nearest to each straight line, and a tie goes to the east or the south.
  Its `radius` is a square around each of those cells, so a diagonal firebreak is wider.
- An edit's region may reach off the map, and that part is ignored.
- Only the game changes dampness. It never puts a fire out, or keeps `ignite` from lighting a cell.
- Smoke and embers that leave the map are gone. Smoke affects nothing else.
- A cell that the game or an ember lights starts to smoke in the next tick.
- An edit is reported by the next `step`, even if it changed nothing. A reported region may also hold
  cells that didn't change. A new or loaded world reports nothing, so the game draws all of it once.
- A forecast's first future has the real world's luck, so a forecast of one future tells exactly what
  will happen. To hide that from the player, forecast from `future(1)`.
- A forecast counts the cells that are already burning, and not those that a firebreak cleared or
  thinning put out.
- A chance is rounded up to a multiple of 2^-24, so only zero never happens. A spark's is at most 1.
- A save whose check doesn't match is damaged, whatever version, size or base it names. One that's cut
  within its first eight bytes is damaged too, but one with any of those changed is not a save.
- Loading doesn't ask whether some game could have led to its world, so a forged scar at tick 0 loads.
- A save that claims more than 2^55 ticks is damaged. So a world that's forged to be just under that,
  and is stepped past it, plays on but can't be loaded again.
