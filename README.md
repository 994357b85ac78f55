# wildfire

A game package that spreads fire, smoke and regrowth across millions of cells. SPEC.md says what it
is for, and NOTES.md has the rules that it keeps.
