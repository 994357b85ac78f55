# Reviews

## 2027-01-08, after thinning was added (6bda878)
**No bug was found.** All of this was tried through callers in optimized builds:
- 1,700 random games of 80 ticks, on ragged maps from 1 by 1 to 1030 by 70 and 3 by 2100, with several
  edits between ticks. Each kept the same cells and save as a twin that never slept and was often saved
  and loaded, by both kinds of save. Thinning, `burning_cells()` and a screen that redrew only the
  changed regions were right in every cell. Forecasts of up to 65 futures or 300 ticks matched stepping
  those futures. A hundred of the games ended the same on one core as on four.
- Each neighbor's chance of catching, over 465,000 fires in each of three winds, against README.md's
  formula. The worst was 2.1 standard deviations off.
- Maps of 1 by 1, 1 by 2,000,000, 2,000,000 by 1, 8192 by 8192 and 20,001 by 20,001, with the largest
  region and an inside-out one, a million thinnings of one cell, firebreaks of radius up to 2^56, and
  saves against an earlier base and a later one. Also `embers: 1.0` with a reach of up to 2^56, and
  forecasts of 2^56 ticks and of 100,000 futures. None panicked or took over 3 seconds.
- 200,000 forged saves with a correct check. The 83,926 that loaded were forecast, stepped, thinned,
  saved and loaded again, with no panic.
- README.md's examples, in a new program that added the package. The autosave resumes, and one that's
  cut short is refused and left alone.

### For the owner to decide
Both are deliberate and documented, but could hurt a user.
1. **Thinning can put a fire out** (NOTES.md's open question). In the ticket's case 4, thin by 6 in
   place of 4. The cell's burn age goes from 4 to 0, and nothing is burning. The ticket says that
   thinning isn't water, but thinning by 7 puts out any fire at once. SPEC.md's "a cell without fuel
   never burns" supports what the package does.
2. **Tuning a base's rules locks players out of their autosaves.** Run README.md's autosave example,
   add `base.rules.regrowth = 0.03`, and run it again. It ends with "this is the wrong base for the
   save", though the base has the same cells and the save holds its own rules. That example's base
   uses the default rules, so a later version that changed a default would have the same effect.

### What README.md called proved
In a scratch copy, `spread`, `burn` and `regrowth` were each read from the wrong field of the rules, and
`burning_cells()` counted tiles in place of cells. All 620 claims were still proved. So "a chance of
zero never wins" is proved of the game's rules only for `embers`, and the count of burning cells only
for each tile. The committed code is right in both, and has tests for both.
