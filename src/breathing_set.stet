// A breathing set as it's saved, with its open defects.
import ../share/condition { Severity, Status }

// What's painted on the set's case.
pub type SetNumber = Text
  where not it.is_blank() and it.char_count() <= 16, "Enter a number of up to 16 characters."

pub type Note = Text
  where not it.is_blank() and it.char_count() <= 500, "Write a few words, up to 500 characters."

pub data Defect {
  id: Text,
  severity: Severity,
  description: Note,
  reporter_id: Text,
  reported_at: Moment,
}

pub data BreathingSet {
  number: SetNumber,
  model_id: Text,
  is_retired: Bool = false,
  defects: List<Defect> = [],  // Closed ones are only in the log.
}

// Whether it could go underground now, and so counts toward a team.
pub fn BreathingSet.counts(self) -> Bool {
  // One report is enough, however many milder ones there are.
  claim every defect in @defects {
    if defect.severity is :unusable { not result }
  }

  not @is_retired and not @is_unusable()
}

fn BreathingSet.is_unusable(self) -> Bool { @defects.any(defect => defect.severity is :unusable) }

pub fn BreathingSet.status(self) -> Status {
  // A screen never shows a set as fit for use unless it counts.
  claim result.counts == @counts()

  if @is_retired { return :retired }
  if @is_unusable() { return :unusable }
  if @defects.is_empty() { :ready } else { :due }
}
