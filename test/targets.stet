// How the scripts in this folder fail when a target isn't met.

pub data Unmet { what: Text }

pub fn check(is_met: Bool, what: Str) {
  if not is_met { fail Unmet { what } }
}
