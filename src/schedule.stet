// The chief's part in the service calendar: each model's interval, and services done on paper.
import calls { Edit }
import time { Date }
import server/backend { Now, Staff, Tx }
import ../share/service { Interval }
import ./access
import ./batches { is_batch, new_entry }
import ./breathing_set { BreathingSet }
import ./calendar
import ./history
import ./impact { Impact }
import ./log_notes
import ./logbook
import ./state { Model, State }

export query preview_interval(
  _chief: Staff,
  db: State,
  now: Now,
  model_id: Text,
  interval: Interval?,
) -> Impact? {
  interval_impact(calendar.as_of(db, now), model_id, interval)
}

fn interval_impact(db: State, model_id: Str, interval: Interval?) -> Impact? {
  var changed = copy db
  changed.models.put(model_id, Model { ..access.model(db, model_id), interval })
  impact.of(db, changed)
}

export mutation set_interval(
  _chief: Staff,
  edit db: State,
  edit tx: Tx,
  model_id: Text,
  shown: Impact?,
  change: Edit<Interval?>,
) -> Interval? {
  calendar.check_current(db, tx.now)
  model = access.model(db, model_id)
  interval = change.over(model.interval)
  impact.check_shown(shown, interval_impact(db, model_id, interval))
  if interval != model.interval {
    logbook.save_interval(edit db, edit tx, model_id, model, interval)
    calendar.mark_overdue(edit db, edit tx, :at_once)
  }

  interval
}

// A set, with its last service as the chief saw it. `times_dated` shows a change that was undone.
pub data Dated { key id: Text, last_service: Date?, times_dated: Int }

fn as_saved(db: State, id: Text) -> Dated {
  Dated {
    id,
    last_service: access.set(db, id).last_service,
    times_dated: history.times_dated(db, id),
  }
}

// The sets as they are now, and the words that tell the chief what has changed. They come in one
// reply, so that the page never goes by a date that the chief wasn't told.
pub data Redated { sets: List<Dated>, message: Text }

export query redated(_chief: Staff, db: State, sets: List<Dated>) -> Redated {
  Redated { sets: sets.map(dated => as_saved(db, dated.id)), message: refusal(db, sets) }
}

fn refusal(db: State, sets: [Dated]) -> Text {
  var numbers_by_date = Map<Text, List<Text>>()
  for dated in sets {
    if as_saved(db, dated.id) == dated { continue }
    set = access.set(db, dated.id)
    numbers_by_date.get_or_insert(log_notes.date_text(set.last_service), []).push(set.number)
  }

  var message = "Nothing was saved."
  for date, numbers in numbers_by_date {
    message.add(" The last service of {numbers.join(", ")} has changed to {date} since you saw it.")
  }

  message
}

fn check_unchanged(db: State, sets: [Dated]) {
  if sets.any(dated => as_saved(db, dated.id) != dated) {
    fail calls.invalid(refusal(db, sets)).with_code("dates_changed")
  }
}

export query preview_last_service(
  _chief: Staff,
  db: State,
  now: Now,
  sets: List<Dated>,
  day: Date,
) -> Impact? {
  check_unchanged(db, sets)
  date_impact(calendar.as_of(db, now), sets, day)
}

fn date_impact(db: State, sets: [Dated], day: Date) -> Impact? {
  var changed = copy db
  for dated in sets { changed.sets.put(dated.id, with_date(db, dated.id, day)) }
  impact.of(db, changed)
}

// Changes all of the sets or none.
export mutation set_last_service(
  _chief: Staff,
  edit db: State,
  edit tx: Tx,
  sets: List<Dated>,
  day: Date,
  shown: Impact?,
) {
  // No date is replaced but the one that the chief saw.
  claim if succeeds {
    every dated in sets {
      (old db).sets.row(dated.id) is some(was)
        and was.last_service == dated.last_service
        and (old db).log.count_by(it => it.dated_set, dated.id) == dated.times_dated
    }
  }

  claim if succeeds { has_dated_just(old db, db, sets, day) }

  calendar.check_current(db, tx.now)
  check_unchanged(db, sets)
  impact.check_shown(shown, date_impact(db, sets, day))
  for done, dated in sets {
    invariant is_batch(old db, db, old tx, tx)
    invariant only_dates_sets(old db, db, day) and only_logs_dates(old db, db, tx, day)
    invariant has_dated_just(old db, db, sets[..done], day)

    (was, set) = (access.set(db, dated.id).last_service, with_date(db, dated.id, day))
    if set.last_service == was { continue }
    note = log_notes.date_note(was, set.last_service)
    _ = logbook.save_set(edit db, edit tx, dated.id, set, :last_service_set, note: note)
  }

  calendar.mark_overdue(edit db, edit tx, :at_once)
}

// Whether each of these sets has the date, and no other's has changed.
spec fn has_dated_just(before: State, after: State, sets: [Dated], day: Date) -> Bool {
  every id: Text {
    after.sets.row(id)?.last_service
      == (if sets.any(dated => dated.id == id) { day } else { before.sets.row(id)?.last_service })
  }
}

spec fn only_dates_sets(before: State, after: State, day: Date) -> Bool {
  every id: Text {
    identical(after.sets.row(id), before.sets.row(id)) or is_dated(before, after, id, day)
  }
}

spec fn only_logs_dates(before: State, after: State, tx: Tx, day: Date) -> Bool {
  every key: Text {
    if new_entry(before, after, key) is some(entry) {
      entry.event is :last_service_set
        and entry.at == tx.now
        and entry.set_id is some(id)
        and is_dated(before, after, id, day)
        and entry.note == log_notes.date_note(before.sets.row(id)?.last_service, day)
    }
  }
}

spec fn is_dated(before: State, after: State, id: Text, day: Date) -> Bool {
  before.sets.row(id) is some(was)
    and not was.is_serviced_here
    and was.last_service != day
    and time.days_between(before.today, day) <= 0
    and identical(after.sets.row(id), some(BreathingSet { ..was, last_service: day }))
}

fn with_date(db: State, id: Str, day: Date) -> BreathingSet {
  if time.days_between(db.today, day) > 0 {
    fail calls.invalid("A last service can't be in the future.", field: "day")
  }

  set = access.set(db, id)
  if set.is_serviced_here {
    fail calls.invalid(
      "{set.number} has had a service signed in here, so its date can't be changed."
    )
  }

  BreathingSet { ..set, last_service: day }
}
