// A breathing set as it's saved.

// What's painted on the set's case.
pub type SetNumber = Text
  where not it.is_blank() and it.char_count() <= 16, "Enter a number of up to 16 characters."

pub data BreathingSet { number: SetNumber, model_id: Text, is_retired: Bool = false }

// Whether it could go underground now, and so counts toward a team.
pub fn BreathingSet.counts(self) -> Bool { not @is_retired }
