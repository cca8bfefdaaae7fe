// The chief's part in the service calendar: each model's interval, and services done on paper.
import calls { Edit }
import time { Date }
import server/backend { Now, Staff, Tx }
import ../share/service { Interval }
import ./access
import ./breathing_set { BreathingSet }
import ./calendar
import ./impact { Impact }
import ./logbook
import ./state { Model, State }

export query preview_interval(
  _chief: Staff,
  db: State,
  now: Now,
  model_id: Text,
  interval: Interval?,
) -> Impact? {
  interval_impact(calendar.as_of(db, now), model_id, interval)
}

fn interval_impact(db: State, model_id: Str, interval: Interval?) -> Impact? {
  var changed = copy db
  changed.models.put(model_id, Model { ..access.model(db, model_id), interval })
  impact.of(db, changed)
}

export mutation set_interval(
  _chief: Staff,
  edit db: State,
  edit tx: Tx,
  model_id: Text,
  shown: Impact?,
  change: Edit<Interval?>,
) -> Interval? {
  calendar.check_current(db, tx.now)
  model = access.model(db, model_id)
  interval = change.over(model.interval)
  impact.check_shown(shown, interval_impact(db, model_id, interval))
  if interval != model.interval {
    logbook.save_interval(edit db, edit tx, model_id, model, interval)
    calendar.mark_overdue(edit db, edit tx, :at_once)
  }

  interval
}

// A set, with its last service as the chief saw it.
pub data Dated { key id: Text, last_service: Date? }

export query preview_last_service(
  _chief: Staff,
  db: State,
  now: Now,
  sets: List<Dated>,
  day: Date,
) -> Impact? {
  date_impact(calendar.as_of(db, now), sets, day)
}

fn date_impact(db: State, sets: [Dated], day: Date) -> Impact? {
  var changed = copy db
  for dated in sets { changed.sets.put(dated.id, with_date(db, dated, day)) }
  impact.of(db, changed)
}

// Changes all of the sets or none.
export mutation set_last_service(
  _chief: Staff,
  edit db: State,
  edit tx: Tx,
  sets: List<Dated>,
  day: Date,
  shown: Impact?,
) {
  calendar.check_current(db, tx.now)
  impact.check_shown(shown, date_impact(db, sets, day))
  for dated in sets {
    set = with_date(db, dated, day)
    if set.last_service == dated.last_service { continue }
    note = logbook.date_note(dated.last_service, set.last_service)
    _ = logbook.save_set(edit db, edit tx, dated.id, set, :last_service_set, note: note)
  }

  calendar.mark_overdue(edit db, edit tx, :at_once)
}

fn with_date(db: State, dated: Dated, day: Date) -> BreathingSet {
  if time.days_between(db.today, day) > 0 {
    fail calls.invalid("A last service can't be in the future.", field: "day")
  }

  set = access.set(db, dated.id)
  if set.is_serviced_here {
    fail calls.invalid(
      "{set.number} has had a service signed in here, so its date can't be changed."
    )
  }

  if set.last_service != dated.last_service {
    fail calls.invalid("{set.number}'s last service has changed since you saw it.")
  }

  BreathingSet { ..set, last_service: day }
}
