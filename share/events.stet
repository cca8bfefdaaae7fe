// The kinds of entry in the log.

pub table Event      | label: Str {
  added              | "Added to the register"
  reported_unusable  | "Reported unusable"
  reported_minor     | "Reported due for attention"
  repair_started     | "Taken for repair"
  minor_work_started | "Taken for minor work"
  taken_over         | "Taken over"
  repair_recorded    | "Work recorded"
  sent_back          | "Sent back to the bench"
  signed_in          | "Signed back in"
  corrected          | "Entry corrected"
  retired            | "Retired"
  restored           | "Returned to service"
  policy_set         | "Team size or minimum set"
  person_renamed     | "Person renamed"
  model_renamed      | "Model renamed"
  interval_set       | "Service interval set"
  last_service_set   | "Last service entered"
  service_recorded   | "Periodic service recorded"
  service_signed_in  | "Periodic service signed in"
  overdue            | "Service overdue"
}
