// The words for how bad a defect is, and for where a set stands.

pub table Severity | label: Str {
  unusable         | "Unusable"
  minor            | "Due for attention"
}

pub table Status | label: Str          | counts: Bool {
  ready          | "Ready"             | true
  due            | "Due for attention" | true
  unusable       | "Unusable"          | false
  overdue        | "Service overdue"   | false
  on_bench       | "On the bench"      | false
  awaiting_check | "Awaiting sign-off" | false
  retired        | "Retired"           | false
}

// Whether the set is out of the count, but expected back.
pub fn Status.is_away(self) -> Bool { not @counts and self is not :retired }

// Whether a set won't count even once its recorded work is signed in. This isn't a method of its
// card, since the page gets none of those.
pub fn stays_out(stays_unusable: Bool, stays_overdue: Bool) -> Bool {
  stays_unusable or stays_overdue
}
