// A breathing set as it's saved, with its open defects and any work on it.
import ../share/condition { Severity, Status }

// What's painted on the set's case.
pub type SetNumber = Text
  where not it.is_blank() and it.char_count() <= 16, "Enter a number of up to 16 characters."

pub type Note = Text
  where not it.is_blank() and it.char_count() <= 500, "Write a few words, up to 500 characters."

pub data Defect {
  id: Text,
  severity: Severity,
  description: Note,
  reporter_id: Text,
  reported_at: Moment,
}

// One visit to the bench. It lasts from when a set leaves the rack until it's signed back in.
pub data Job {
  mechanic_id: Text,
  earlier_ids: List<Text> = [],  // the mechanics who had it before
  started_at: Moment,
}

pub data BreathingSet {
  number: SetNumber,
  model_id: Text,
  is_retired: Bool = false,
  defects: List<Defect> = [],  // Closed ones are only in the log.
  job: Job? = none,
}

// Whether it could go underground now, and so counts toward a team.
pub fn BreathingSet.counts(self) -> Bool {
  // One report is enough, however many milder ones there are.
  claim every defect in @defects {
    if defect.severity is :unusable { not result }
  }

  not @is_retired and @job is none and not @is_unusable()
}

fn BreathingSet.is_unusable(self) -> Bool { @defects.any(defect => defect.severity is :unusable) }

pub fn BreathingSet.status(self) -> Status {
  // A screen never shows a set as fit for use unless it counts.
  claim result.counts == @counts()

  if @is_retired { return :retired }
  if @job is not none { return :on_bench }
  if @is_unusable() { return :unusable }
  if @defects.is_empty() { :ready } else { :due }
}

pub fn BreathingSet.hand_to(edit self, mechanic_id: Str) {
  edit job = @job else panic("access.stet has seen that it's on the bench")
  job.earlier_ids.push(job.mechanic_id)
  job.mechanic_id = mechanic_id
}
