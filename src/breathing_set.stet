// A breathing set as it's saved, with its open defects and any work on it.
import time { Date }
import ../share/condition { Severity, Status }
import ./brief

// What's painted on the set's case.
pub type SetNumber = Text
  where not it.is_blank() and it.char_count() <= 16, "Enter a number of up to 16 characters."

pub type Note = Text
  where not it.is_blank() and it.char_count() <= 500, "Write a few words, up to 500 characters."

pub data Defect {
  id: Text,
  severity: Severity,
  description: Note,
  reporter_id: Text,
  reported_at: Moment,
}

// `fixed_ids` names the defects that will close when it's signed in. If the work included the
// periodic service, `serviced_on` is the earliest day on which a record of this job did.
pub data Repair { work: Note, fixed_ids: List<Text>, serviced_on: Date? = none }

// One visit to the bench. It lasts from when a set leaves the rack until it's signed back in.
pub data Job {
  mechanic_id: Text,
  earlier_ids: List<Text> = [],  // the mechanics who had it before
  started_at: Moment,
  repair: Repair? = none,
  sent_back_for: Note? = none,  // why the last repair wasn't accepted
}

pub fn Job.was_worked_on_by(self, user_id: Str) -> Bool {
  // A rule and the code both call this.
  claim result == (@mechanic_id == user_id or any id in @earlier_ids { id == user_id })

  @mechanic_id == user_id or @earlier_ids.has(user_id)
}

pub fn Job.hand_to(edit self, mechanic_id: Str) {
  @earlier_ids.push(@mechanic_id)
  @mechanic_id = mechanic_id
}

// How a set came to be overdue. It's saved, so that no later date or interval can undo it.
pub data Lapse { missed: Date, since: Moment }

pub data BreathingSet {
  number: SetNumber,
  model_id: Text,
  is_retired: Bool = false,
  defects: List<Defect> = [],  // Closed ones are only in the log.
  job: Job? = none,
  last_service: Date? = none,
  is_serviced_here: Bool = false,  // Once a service is signed in, the chief can't change the date.
  overdue: Lapse? = none,
}

// Whether it could go underground now, and so counts toward a team.
pub fn BreathingSet.counts(self) -> Bool {
  claim result
    == (not @is_retired
      and @job is none
      and @overdue is none
      and @defects.all(it => it.severity is :minor))

  // One report is enough, however many milder ones there are.
  claim every defect in @defects {
    if defect.severity is :unusable { not result }
  }

  not @is_retired and @job is none and @overdue is none and not @is_unusable()
}

fn BreathingSet.is_unusable(self) -> Bool { @defects.any(defect => defect.severity is :unusable) }

pub fn BreathingSet.status(self, is_due_soon: Bool) -> Status {
  // A screen never shows a set as fit for use unless it counts.
  claim result.counts == @counts()

  if @is_retired { return :retired }
  if @job is some(job) {
    return if job.repair is none { :on_bench } else { :awaiting_check }
  }

  if @is_unusable() { return :unusable }
  if @overdue is not none { return :overdue }
  if @defects.is_empty() and not is_due_soon { :ready } else { :due }
}

pub fn BreathingSet.is_fixed(self, defect: Defect) -> Bool {
  // A rule and the code both call this, so only this claim would notice a mistake in it.
  claim result == any id in @job?.repair?.fixed_ids else [] { id == defect.id }

  @job is some(job) and job.repair is some(repair) and repair.fixed_ids.has(defect.id)
}

// Whether it awaits a signature, and will still be unusable once it has one.
pub fn BreathingSet.stays_unusable(self) -> Bool {
  claim result == brief.stays_unusable(self)

  not @is_retired and @job?.repair is not none and @signed_in().is_unusable()
}

// The set as it's back on the rack. Any defect that its repair doesn't name is still open. After a
// service, `logbook.save_with_date_check` sees whether the new date has passed too.
pub fn BreathingSet.signed_in(self) -> BreathingSet {
  back = BreathingSet {
    ..self,
    job: none,
    defects: @defects.filter(defect => not @is_fixed(defect)),
  }

  day = @recorded_service() else return back
  BreathingSet { ..back, last_service: day, is_serviced_here: true, overdue: none }
}

// The day of a service that awaits its signature.
pub fn BreathingSet.recorded_service(self) -> Date? { @job?.repair?.serviced_on }
