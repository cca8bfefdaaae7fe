// The brief's terms, defined straight from the saved rows, for claims to use. None of this runs. It
// reads no index and calls none of the server's functions, so that one slip can't be in both.
import time { Date }
import server/backend { User }
import ../share/condition { Status }
import ../share/readiness { Stock }
import ./access { Action }
import ./breathing_set { BreathingSet, Defect, Job }
import ./roles { Role }
import ./state { State }

pub spec fn is_fit(set: BreathingSet) -> Bool {
  not set.is_retired
    and set.job is none
    and set.overdue is none
    and set.defects.all(defect => defect.severity is :minor)
}

pub spec fn ready_sets(db: State, model_id: Text) -> Int {
  db.sets.entries().count(row => row.1.model_id == model_id and is_fit(row.1))
}

// Teams are added up by model, so a set without one would be left out.
pub spec fn sets_have_models(db: State) -> Bool {
  every id: Text {
    if db.sets.row(id) is some(set) { db.models.row(set.model_id) is not none }
  }
}

pub spec fn true_teams(db: State) -> Int {
  db.models.entries().sum(model => ready_sets(db, model.0) / db.team_size)
}

pub spec fn is_stock_of(db: State, stock: Stock) -> Bool {
  stock.policy.team_size == db.team_size
    and stock.policy.minimum == db.minimum
    and stock.ready.values().sum(count => count / db.team_size) == true_teams(db)
    and every id: Text {
      stock.ready.get(id) == (if db.models.has(id) { ready_sets(db, id) } else { none })
    }
}

// The number of teams if one model had `extra` more sets that count, or fewer if that's negative.
pub spec fn teams_if(db: State, model_id: Text, extra: Int) -> Int {
  db.models.entries().sum(model => {
    (ready_sets(db, model.0) + (if model.0 == model_id { extra } else { 0 })) / db.team_size
  })
}

// Work on a set that doesn't count is a repair, which never waits.
pub spec fn must_wait(db: State, set: BreathingSet) -> Bool {
  is_fit(set) and teams_if(db, set.model_id, -1) < db.minimum
}

// Whether it's this person's turn to do `action`, leaving the minimum aside.
pub spec fn may_do(db: State, user: User, action: Action, set: BreathingSet) -> Bool {
  if user.role != Role.mechanic.rank() or set.is_retired { return false }
  job = set.job else return action is :start
  match action {
    :start => false
    :take_over =>
      job.repair is none and job.mechanic_id != user.id and not is_last_signer(db, user, set)
    :record => job.repair is none and job.mechanic_id == user.id
    :send_back => job.repair is not none
    :sign_in => job.repair is not none and is_outsider(job, user.id)
  }
}

spec fn is_outsider(job: Job, id: Text) -> Bool {
  job.mechanic_id != id and not job.earlier_ids.has(id)
}

// Whether the set is on another's bench, and no other active mechanic could sign it in.
pub spec fn is_last_signer(db: State, user: User, set: BreathingSet) -> Bool {
  user.role == Role.mechanic.rank()
    and true_status(db, set) is :on_bench
    and set.job is some(job)
    and is_outsider(job, user.id)
    and every id in db.mechanics { id == user.id or not is_outsider(job, id) }
}

// Whether the active mechanics can't get it signed in. That takes one who hasn't had it, and
// another to record the repair if that's still to do.
pub spec fn is_stranded(db: State, set: BreathingSet) -> Bool {
  job = set.job else return false
  not set.is_retired and not any signer in db.mechanics {
    is_outsider(job, signer) and (job.repair is not none or any id in db.mechanics { id != signer })
  }
}

// Whether the repair that's recorded for the set says that it fixed this defect.
pub spec fn is_mended(set: BreathingSet, defect: Defect) -> Bool {
  set.job?.repair is some(repair) and repair.fixed_ids.has(defect.id)
}

pub spec fn true_status(db: State, set: BreathingSet) -> Status {
  if set.is_retired { return :retired }
  if set.job is some(job) {
    return if job.repair is none { :on_bench } else { :awaiting_check }
  }

  if set.defects.any(defect => defect.severity is :unusable) { return :unusable }
  if set.overdue is not none { return :overdue }
  if set.defects.is_empty() and not is_due_soon(db, set) { :ready } else { :due }
}

// Whether its recorded repair leaves an "unusable" report open.
pub spec fn stays_unusable(set: BreathingSet) -> Bool {
  not set.is_retired
    and set.job?.repair is not none
    and set.defects.any(defect => defect.severity is :unusable and not is_mended(set, defect))
}

// The number of teams once a set that counts is taken away, or one that doesn't is back.
pub spec fn teams_once_moved(db: State, set: BreathingSet) -> Int {
  stays_out = stays_unusable(set) or stays_overdue(db, set)
  teams_if(db, set.model_id, if is_fit(set) { -1 } else if stays_out { 0 } else { 1 })
}

// ## The service calendar

// Whether a set of this model that was last serviced then is past its due date on `day`.
pub spec fn is_past_due(db: State, model_id: Text, last_service: Date?, day: Date) -> Bool {
  last_service is some(last)
    and db.models.row(model_id)?.interval is some(interval)
    and time.days_between(last, day) > interval
}

// Whether it's in service and past its date, and isn't marked overdue.
pub spec fn is_late(db: State, set: BreathingSet) -> Bool {
  not set.is_retired
    and set.overdue is none
    and is_past_due(db, set.model_id, set.last_service, db.today)
}

// An overdue set isn't fit, so then no set counts once its due date has passed.
pub spec fn dates_are_kept(db: State) -> Bool {
  every id: Text {
    if db.sets.row(id) is some(set) { not is_late(db, set) }
  }
}

// Whether the set still counts on that day, if nobody does anything.
pub spec fn lasts(db: State, set: BreathingSet, day: Date) -> Bool {
  is_fit(set) and not is_past_due(db, set.model_id, set.last_service, day)
}

pub spec fn lasting_sets(db: State, model_id: Text, day: Date) -> Int {
  db.sets.entries().count(row => row.1.model_id == model_id and lasts(db, row.1, day))
}

pub spec fn teams_on(db: State, day: Date) -> Int {
  db.models.entries().sum(model => lasting_sets(db, model.0, day) / db.team_size)
}

// Whether the late sets have been marked overdue, and nothing else that the teams rest on differs.
pub spec fn has_marked_late_sets(before: State, after: State) -> Bool {
  identical(after.models, before.models)
    and after.team_size == before.team_size
    and after.today == before.today
    and dates_are_kept(after)
    and every id: Text {
      identical(after.sets.row(id), before.sets.row(id)) or is_marked(before, after, id)
    }
}

pub spec fn is_marked(before: State, after: State, id: Text) -> Bool {
  before.sets.row(id) is some(was)
    and is_late(before, was)
    and after.sets.row(id) is some(set)
    and set.overdue is not none
    and identical(set, BreathingSet { ..was, overdue: set.overdue })
}

pub spec fn is_due_soon(db: State, set: BreathingSet) -> Bool {
  is_fit(set)
    and set.last_service is some(last)
    and db.models.row(set.model_id)?.interval is some(interval)
    and time.days_between(last, db.today) >= interval - 7
}

// Whether "Take due sets" is for this set.
pub spec fn is_due_set(db: State, set: BreathingSet) -> Bool {
  if set.is_retired or set.job is not none { return false }
  set.overdue is not none
    or (set.last_service is some(last)
      and db.models.row(set.model_id)?.interval is some(interval)
      and time.days_between(last, db.today) >= interval - 7)
}

// Whether it belongs under "No service date".
pub spec fn lacks_date(db: State, set: BreathingSet) -> Bool {
  not set.is_retired
    and set.last_service is none
    and db.models.row(set.model_id)?.interval is not none
}

// Whether that entry of the log records the set's service, since the set last left the rack.
pub spec fn is_service_record(db: State, id: Text, key: Text) -> Bool {
  db.log.row(key) is some(entry)
    and entry.set_id == id
    and entry.event is :service_recorded
    and every later: Text {
      if later > key and db.log.row(later) is some(other) and other.set_id == id {
        other.event is not :repair_started | :minor_work_started
      }
    }
}

// Whether it will be overdue once its recorded work is signed in.
pub spec fn stays_overdue(db: State, set: BreathingSet) -> Bool {
  repair = set.job?.repair else return false
  if set.is_retired { return false }
  if repair.serviced_on is not none {
    return is_past_due(db, set.model_id, repair.serviced_on, db.today)
  }

  set.overdue is not none or is_past_due(db, set.model_id, set.last_service, db.today)
}
