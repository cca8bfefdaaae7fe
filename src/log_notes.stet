// The notes in the log that the server words itself. Any other is what a person typed.
import time { Date }
import ../share/readiness { Policy }
import ../share/service { Interval }
import ./breathing_set { BreathingSet }
import ./calendar
import ./state { Model }

pub fn policy_note(policy: Policy) -> Text {
  "{policy.team_size.with_noun("set", "sets")} to a team, and a minimum of {policy.minimum}"
}

pub fn correction_note(old_number: Str, old_model: Model, number: Str, model: Model) -> Text {
  "From {old_number} ({old_model.name}) to {number} ({model.name})"
}

pub fn renaming_note(was: Str, name: Str) -> Text { "From “{was}” to “{name}”" }

pub fn interval_note(was: Model, model: Model) -> Text {
  "{model.name}, from {interval_text(was.interval)} to {interval_text(model.interval)}"
}

fn interval_text(interval: Interval?) -> Text {
  if interval is some(days) { "{days} days" } else { "no interval" }
}

pub fn lapse_note(missed: Date) -> Text { "It was due on {calendar.in_words(missed)}" }

pub fn date_note(was: Date?, day: Date?) -> Text { "From {date_text(was)} to {date_text(day)}" }

pub fn date_text(date: Date?) -> Text {
  if date is some(day) { calendar.in_words(day) } else { "no date" }
}

// `set` is as it was while it awaited the signature.
pub fn signing_note(set: BreathingSet) -> Text {
  closed =
    set.defects.filter(defect => set.is_fixed(defect)).map(defect => Text(defect.description))
  var parts = List<Text>()
  if set.recorded_service() is some(day) { parts.push("Serviced on {calendar.in_words(day)}") }
  if not closed.is_empty() { parts.push("Closed: {closed.join("; ")}") }
  parts.join(". ")
}
