// What the programs in this folder share. Each checks the package at a size that needs an optimized
// build, so a script in test/ builds it and runs it.

pub fn check(holds: Bool, rule: Str) {
  if not holds { panic("broken: {rule}") }
}
