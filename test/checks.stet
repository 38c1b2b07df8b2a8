// What the scripts share.

pub fn confirm(holds: Bool, what: Str) {
  if not holds { panic("expected that {what}") }
}
