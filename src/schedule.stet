// The chief's part in the service calendar: each model's interval, and services done on paper.
import calls { Edit }
import time { Date }
import server/backend { Now, Staff, Tx }
import ../share/service { Interval }
import ./access
import ./breathing_set { BreathingSet }
import ./calendar
import ./impact { Impact }
import ./logbook
import ./state { Model, State }

export query preview_interval(
  _chief: Staff,
  db: State,
  now: Now,
  model_id: Text,
  interval: Interval?,
) -> Impact? {
  interval_impact(calendar.as_of(db, now), model_id, interval)
}

fn interval_impact(db: State, model_id: Str, interval: Interval?) -> Impact? {
  var changed = copy db
  changed.models.put(model_id, Model { ..access.model(db, model_id), interval })
  impact.of(db, changed)
}

export mutation set_interval(
  _chief: Staff,
  edit db: State,
  edit tx: Tx,
  model_id: Text,
  shown: Impact?,
  change: Edit<Interval?>,
) -> Interval? {
  calendar.check_current(db, tx.now)
  model = access.model(db, model_id)
  interval = change.over(model.interval)
  impact.check_shown(shown, interval_impact(db, model_id, interval))
  if interval != model.interval {
    logbook.save_interval(edit db, edit tx, model_id, model, interval)
    calendar.mark_overdue(edit db, edit tx, :at_once)
  }

  interval
}

// A set, with its last service as the chief saw it.
pub data Dated { key id: Text, last_service: Date? }

export query preview_last_service(
  _chief: Staff,
  db: State,
  now: Now,
  sets: List<Dated>,
  day: Date,
) -> Impact? {
  date_impact(calendar.as_of(db, now), sets, day)
}

fn date_impact(db: State, sets: [Dated], day: Date) -> Impact? {
  var changed = copy db
  for dated in sets { changed.sets.put(dated.id, with_date(db, dated, day)) }
  impact.of(db, changed)
}

// Changes all of the sets or none.
export mutation set_last_service(
  _chief: Staff,
  edit db: State,
  edit tx: Tx,
  sets: List<Dated>,
  day: Date,
  shown: Impact?,
) {
  calendar.check_current(db, tx.now)
  impact.check_shown(shown, date_impact(db, sets, day))
  for dated in sets {
    // For the proofs of `State.rules`: the loop only dates sets that it may, and logs each.
    invariant identical(db.models, old db.models) and identical(db.names, old db.names)
    invariant db.team_size == old db.team_size and db.minimum == old db.minimum
    invariant db.today == old db.today
    invariant tx.user_id == old tx.user_id and tx.role == old tx.role and tx.now == old tx.now
    invariant db.sets.has_same_origin(old db.sets) and db.log.has_same_origin(old db.log)
    invariant every id: Text {
      identical(db.sets.row(id), (old db).sets.row(id)) or is_dated(old db, db, id, day)
    }

    invariant every id: Text {
      identical(db.sets.row(id), (old db).sets.row(id)) or any key: Text {
        (old db).log.row(key) is none and db.log.row(key) is some(entry) and entry.set_id == id
      }
    }

    invariant every key: Text {
      identical(db.log.row(key), (old db).log.row(key))
        or ((old db).log.row(key) is none
          and db.log.row(key) is some(entry)
          and entry.author_id == tx.user_id
          and entry.at == tx.now
          and entry.minimum == db.minimum
          and entry.event is :last_service_set
          and entry.set_id is some(id)
          and is_dated(old db, db, id, day)
          and entry.note == logbook.date_note((old db).sets.row(id)?.last_service, day))
    }

    set = with_date(db, dated, day)
    if set.last_service == dated.last_service { continue }
    note = logbook.date_note(dated.last_service, set.last_service)
    _ = logbook.save_set(edit db, edit tx, dated.id, set, :last_service_set, note: note)
  }

  calendar.mark_overdue(edit db, edit tx, :at_once)
}

spec fn is_dated(before: State, after: State, id: Text, day: Date) -> Bool {
  before.sets.row(id) is some(was)
    and not was.is_serviced_here
    and was.last_service != day
    and time.days_between(before.today, day) <= 0
    and identical(after.sets.row(id), some(BreathingSet { ..was, last_service: day }))
}

fn with_date(db: State, dated: Dated, day: Date) -> BreathingSet {
  if time.days_between(db.today, day) > 0 {
    fail calls.invalid("A last service can't be in the future.", field: "day")
  }

  set = access.set(db, dated.id)
  if set.is_serviced_here {
    fail calls.invalid(
      "{set.number} has had a service signed in here, so its date can't be changed."
    )
  }

  if set.last_service != dated.last_service {
    fail calls.invalid("{set.number}'s last service has changed since you saw it.")
  }

  BreathingSet { ..set, last_service: day }
}
