# Reviews

## 2027-01-08, after thinning was added (6bda878)
**No bug was found.** All of this was tried through callers in optimized builds:
- 1,700 random games of 80 ticks, on ragged maps from 1 by 1 to 1030 by 70 and 3 by 2100, with several
  edits between ticks. Each kept the same cells and save as a twin that never slept and was often saved
  and loaded, by both kinds of save. Thinning, `burning_cells()` and a screen that redrew only the
  changed regions were right in every cell. Forecasts of up to 65 futures or 300 ticks matched stepping
  those futures. A hundred of the games ended the same on one core as on four.
- Each neighbor's chance of catching, over 465,000 fires in each of three winds, against README.md's
  formula. The worst was 2.1 standard deviations off.
- Maps of 1 by 1, 1 by 2,000,000, 2,000,000 by 1, 8192 by 8192 and 20,001 by 20,001, with the largest
  region and an inside-out one, a million thinnings of one cell, firebreaks of radius up to 2^56, and
  saves against an earlier base and a later one. Also `embers: 1.0` with a reach of up to 2^56, and
  forecasts of 2^56 ticks and of 100,000 futures. None panicked or took over 3 seconds.
- 200,000 forged saves with a correct check. The 83,926 that loaded were forecast, stepped, thinned,
  saved and loaded again, with no panic.
- README.md's examples, in a new program that added the package. The autosave resumes, and one that's
  cut short is refused and left alone.

### For the owner to decide
Both are deliberate and documented, but could hurt a user.
1. **Thinning can put a fire out** (NOTES.md's open question). In the ticket's case 4, thin by 6 in
   place of 4. The cell's burn age goes from 4 to 0, and nothing is burning. The ticket says that
   thinning isn't water, but thinning by 7 puts out any fire at once. SPEC.md's "a cell without fuel
   never burns" supports what the package does.
2. **Tuning a base's rules locks players out of their autosaves.** Run README.md's autosave example,
   add `base.rules.regrowth = 0.03`, and run it again. It ends with "this is the wrong base for the
   save", though the base has the same cells and the save holds its own rules. That example's base
   uses the default rules, so a later version that changed a default would have the same effect.

### What README.md called proved
In a scratch copy, `spread`, `burn` and `regrowth` were each read from the wrong field of the rules, and
`burning_cells()` counted tiles in place of cells. All 620 claims were still proved. So "a chance of
zero never wins" is proved of the game's rules only for `embers`, and the count of burning cells only
for each tile. The committed code is right in both, and has tests for both.

## 2027-01-08, a second review, of what the first left out (40c71ff)
**One bug was found.** No call gave a wrong answer.

### Bug: a game that uses the package can't be released
**Input,** with Stet 20270105-b000e3838:

    stet new game tool empty
    cd game
    stet add PATH_TO_THIS_FOLDER games/wildfire
    # Put README.md's first example in src/main.stet.
    stet release

**The right answer** is a release in out/main, as the empty program gets. SPEC.md asks for a package
that other programs import, this is how README.md says to use it, and `stet release` is how they ship.

**What it did.** After about 4 minutes, or seconds with a warm cache, it built nothing and said:

    release: FAILED: 2 claims aren't proved (deps/games.wildfire/map/tile.stet:48, deps/games.wildfire/tick/work.stet:239).

For each, "the search reached its limit", in `Tile.thin` and in `blow_tile`. Neither was shown to be false.
- It fails in the same way on a second try, with `--fresh` or `--thorough`, and with this package's
  proofs/found/ copied into the game. So do README.md's autosave example, and a game that only steps
  a map of 1 by 1 once.
- Before thinning was added (a0d252f), it failed on tick/work.stet:239 alone.
- `stet build` of the game works. In the package itself, `stet prove --thorough` and
  `stet release --no-tests` pass with all 620 claims proved. No test releases a game.

### What else was tried
- 300 random games, with edits, forecasts and both kinds of save, in six builds: plain, `--dev`,
  `--min`, `--no-avx512`, Wasm and JavaScript. All gave the same regions, forecasts and saves.
- Callers on several threads: 24 futures of each of 25 worlds, played at once through `parallel.map`,
  `cores.map` and `cores.compute`, and a forecast and a save while the real world was stepped. All
  matched doing one thing at a time.
- 434 counts against README.md's chances: `burn`, `regrowth` and `smoke_fade` at 16 values from 0 to 1,
  catching at every fuel and dampness, and luck shared between cells, tiles, ticks, seeds or futures of
  futures. The worst was 3.0 standard deviations off. Embers and smoke went the right way in six
  winds, and embers went no further than their reach allows, to the nearest cell.
- 3,000 saves from a Python writer that follows README.md's format, with extreme headers, runs that
  aren't joined and tiles that needn't be listed. Each gave the right cells and bytes, or the right refusal.
- Six forecasts of 4,000 ticks over thinned ground, on 1500 by 1100 cells. Each came true in every cell.
- All 20,736 firebreaks between two points in a box of 12 by 12 where four tiles meet. Each was straight,
  and the same from either end. A path of 100,000 points took 0.2 s at radius 12, and 3.4 s at 2,000.
- A game of 100,000 ticks with fires, thinning and autosaves, which stayed under 15 MB, and then healed
  to its base with no tile awake. Also a map of 65,536 by 65,536, and the demo with other seeds and
  bad arguments.
- bench/long_game.stet and bench/saves.stet print the same as before thinning, and the long game is no slower.

### For the owner to decide
README.md names both of these costs, but they could hurt a user.
1. **A small save can ask for gigabytes.** A save brings its own rules, and `World.load` limits only
   the map's size. Light all of 8192 by 8192 cells with `burn: 0.0`, step 3 ticks, set `embers: 1.0`
   and save. That's 245,904 bytes, and the first step after loading takes 4.3 GB. It matters if players
   share saves, and the game doesn't set `rules` again after loading.
2. **An autosave stalls a very large map, however little has changed.** With no cell changed,
   `save_changes` took 0.65 s to write 144 bytes for 32,768 by 32,768 cells. For 65,536 by 65,536,
   saving and loading them took 4.4 s, where a tick with one fire takes under 1 ms.
