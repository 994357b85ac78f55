# Notes

## Open questions
None.

## Rules that must always hold
1. A cell without fuel never burns.
2. Fuel never drops below zero, and never grows past what was planted.
3. Without embers, fire never crosses an unbroken firebreak.
4. Skipping sleeping tiles gives exactly the same world as stepping every tile with the same seed.
5. Each neighbor of a fire gets its proper chance of catching, for the wind, its fuel and its
   dampness.
6. A game that redraws only the changed regions never shows a stale cell.
7. Trying a future never changes the real world, and a forecast comes true if the game does what
   the forecast did.
8. Saving and loading, by either kind of save, never changes what happens next.
9. Whatever bytes it came from, a loaded world keeps every rule that other worlds keep.
10. A save that's cut short, or has any one byte changed, never loads.
11. Loading never crashes or hangs.
12. A save depends only on the cells, the size, the seed, the count of ticks, the wind and the rules.
13. A save that any version wrote loads in every later one.
14. Thinning never adds fuel, never changes what was planted, and changes no cell outside its region.
15. With no tick between, thinning by two amounts gives the same cells as thinning once by their sum,
    or by 7 if that's less.
16. A game that adds the package as README.md says can be released at the first try, whichever calls
    it uses.
17. A step's or a forecast's memory goes with the tiles that it works on, however many embers fly.
18. A change save loads the same world, whatever its base's wind and rules have become. README.md
    gives the limit for those that earlier versions wrote.

## Other rules
- A firebreak whose cells touch only at their corners is unbroken. Two cells that are burned out or
  thinned bare also stop a diagonal spark, until one grows back.
- A firebreak stays bare until the game plants it. Only the game changes dampness.
- An edit's region may reach off the map, and that part is ignored. A firebreak's path may not.
- `ignite` lights any cell with fuel, however damp. Dampness never puts a fire out.
- `plant` sets both the fuel that a cell has and the fuel that it grows back to.
- Ground that's thinned bare isn't a firebreak, since it grows back.
- A firebreak's `radius` is a square around each cell of its line, so a diagonal one is wider.
- Smoke and embers that leave the map are gone. Smoke affects nothing else.
- A cell that the game or an ember lights starts to smoke in the next tick.
- An edit is reported by the next `step`, even if it changed nothing. A reported region may also hold
  cells that didn't change. A new or loaded world reports nothing, so the game draws all of it once.
- A forecast's first future has the real world's luck, so a forecast of one future tells exactly what
  will happen. To hide that from the player, forecast from `future(1)`.
- A firebreak follows the cells nearest to each straight line. A tie goes to the east or the south.
- A forecast counts the cells that are already burning, and not those that a firebreak cleared or
  thinning put out. A thinned cell counts only if fire reaches it.
- A chance is rounded up to a multiple of 2^-24, so only zero never happens. A spark's is at most 1.
- A wind or a chance of -0.0 is saved as 0.0, which is equal and acts the same.
- A save whose check doesn't match is damaged, whatever version, size or base it names. One that's cut
  within its first eight bytes is damaged too, but one with any of those changed is not a save.
- A full save that's loaded against a base is refused as the wrong base, since it was made with none.
- Loading doesn't ask whether some game could have led to its world, so a forged scar at tick 0 loads.
- A save that claims more than 2^55 ticks is damaged. So a world that's forged to be just under that,
  and is stepped past it, plays on but can't be loaded again.
