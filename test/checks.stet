// What the scripts in this folder share.

pub fn ensure(holds: Bool, rule: Str) {
  if not holds { panic("broken: {rule}") }
}
