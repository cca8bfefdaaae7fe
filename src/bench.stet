// A set's way from the rack to a mechanic's bench, and back.
import calls { Seen }
import server/backend { Tx, User }
import ../share/events { Event }
import ../share/readiness { Effect }
import ./access
import ./access { Action }
import ./breathing_set { BreathingSet, Job, Note, Repair }
import ./brief {
  is_fit, is_mended, is_stranded, may_do, must_wait, ready_sets, stays_overdue, teams_once_moved,
  true_teams,
}
import ./calendar
import ./cards { Sight }
import ./history
import ./log_notes { signing_note }
import ./logbook
import ./state { State }
import ./team_proofs { one_model_changes, one_set_changes }

// The set that `user` is deciding about, if it's their turn, and their screen and the calendar are
// up to date.
spec fn allowed(
  db: State,
  now: Moment,
  user: User,
  seen: Seen<Sight>,
  action: Action,
) -> BreathingSet? {
  if db.today != calendar.day_of(now) { return none }
  set = try db.sets.row(seen.value.id)
  if may_do(db, user, action, set) and cards.is_up_to_date(db, seen.value, set) {
    set
  } else {
    none
  }
}

// Changes take effect one at a time. So of two mechanics who act together, the second is judged by
// what the first has left.
export mutation start(user: User, edit db: State, edit tx: Tx, seen: Seen<Sight>) -> Effect {
  spec asked = allowed(old db, old tx.now, user, seen, :start)
  claim succeeds == (asked is some(set) and not must_wait(old db, set))

  // However few teams there are, a repair can start.
  claim if asked is some(set) and set.defects.any(defect => defect.severity is :unusable) {
    succeeds
  }

  claim if asked?.overdue is not none { succeeds }

  claim if succeeds { db.sets.row(seen.value.id)?.job?.mechanic_id == tx.user_id }
  claim if succeeds and asked is some(set) and is_fit(set) {
    true_teams(db) >= db.minimum and true_teams(db) == teams_once_moved(old db, set)
  }

  claim if succeeds {
    result.before == true_teams(old db) and result.after == true_teams(db)
  }

  calendar.check_current(db, tx.now)
  id = seen.value.id
  set = access.set_to_work_on(db, user, id, :start)
  check_minimum(db, set)
  cards.check_unchanged(db, seen, set)

  // The `spec` and `proof` lines never run. They show that `check_minimum` was enough.
  spec before = db
  effect = put_on_bench(edit db, edit tx, id, set)
  proof one_set_changes(before, db, id, set, db.sets.row(id) else set)
  effect
}

// The caller has to see to the minimum.
pub fn put_on_bench(edit db: State, edit tx: Tx, id: Str, set: BreathingSet) -> Effect {
  proved require identical(db.sets.row(id), some(set))
  claim every model_id: Text {
    ready_sets(db, model_id)
      == ready_sets(old db, model_id) - Int(model_id == set.model_id and is_fit(set))
  }

  event: Event = if set.counts() { :minor_work_started } else { :repair_started }
  job = Job { mechanic_id: tx.user_id, started_at: tx.now }
  logbook.save_set(edit db, edit tx, id, BreathingSet { ..set, job }, event)
}

fn check_minimum(db: State, set: BreathingSet) {
  // Nothing waits but minor work that would leave too few teams.
  claim fails == must_wait(db, set)

  proof one_model_changes(db, set.model_id, -1)
  stock = db.stock()
  if not set.counts() or stock.can_spare(set.model_id) { return }
  left = stock.with_one_less(set.model_id).teams().with_noun("team", "teams")
  fail calls.invalid(
    "{set.number} must wait. Taking it would leave {left}, and the chief's minimum is {db.minimum}."
  )
}

// For a job that's left unfinished at the end of a shift.
export mutation take_over(user: User, edit db: State, edit tx: Tx, seen: Seen<Sight>) {
  claim succeeds == (allowed(old db, old tx.now, user, seen, :take_over) is not none)
  claim if succeeds { db.sets.row(seen.value.id)?.job?.mechanic_id == tx.user_id }

  // A set that could be got back on the rack still can be. The server always passes the same id in
  // `user` and `tx`, but this function's proof doesn't know that.
  claim if user.id == old tx.user_id
      and (old db).sets.row(seen.value.id) is some(was)
      and not is_stranded(old db, was) {
    db.sets.row(seen.value.id) is some(set) and not is_stranded(db, set)
  }

  var (set, job) = open_job(db, tx.now, user, seen, :take_over)
  job.hand_to(tx.user_id)
  set.job = job
  _ = logbook.save_set(edit db, edit tx, seen.value.id, set, :taken_over)
}

// Nothing need be fixed, as after a routine service, or when a part can't be had.
export mutation record(
  user: User,
  edit db: State,
  edit tx: Tx,
  seen: Seen<Sight>,
  fixed_ids: List<Text>,
  work: Note,
  is_service: Bool,
) {
  claim succeeds
    == (allowed(old db, old tx.now, user, seen, :record) is some(set) and every id in fixed_ids {
      any defect in set.defects { defect.id == id }
    })

  claim if succeeds {
    db.sets.row(seen.value.id)?.job?.repair == Repair {
      work,
      fixed_ids,
      serviced_on: if is_service {
        history.first_service_day(old db, seen.value.id) else calendar.day_of(tx.now)
      } else {
        none
      },
    }
  }

  var (set, job) = open_job(db, tx.now, user, seen, :record)
  if not fixed_ids.all(id => set.defects.any(defect => defect.id == id)) {
    fail calls.invalid("{set.number} has no such defect.")
  }

  day = history.first_service_day(db, seen.value.id) else db.today
  job.repair = Repair { work, fixed_ids, serviced_on: if is_service { day } else { none } }
  set.job = job
  event: Event = if is_service { :service_recorded } else { :repair_recorded }
  _ = logbook.save_set(edit db, edit tx, seen.value.id, set, event, note: work)
}

// The set goes back to the mechanic who had it last, who may also do this to correct a record.
export mutation send_back(
  user: User,
  edit db: State,
  edit tx: Tx,
  seen: Seen<Sight>,
  reason: Note,
) {
  claim succeeds == (allowed(old db, old tx.now, user, seen, :send_back) is not none)
  claim if succeeds {
    db.sets.row(seen.value.id)?.job is some(job)
      and job.repair is none
      and job.mechanic_id == (old db).sets.row(seen.value.id)?.job?.mechanic_id
  }

  var (set, job) = open_job(db, tx.now, user, seen, :send_back)
  job.repair = none
  job.sent_back_for = reason
  set.job = job
  _ = logbook.save_set(edit db, edit tx, seen.value.id, set, :sent_back, note: reason)
}

export mutation sign_in(user: User, edit db: State, edit tx: Tx, seen: Seen<Sight>) -> Effect {
  spec asked = allowed(old db, old tx.now, user, seen, :sign_in)
  claim succeeds == (asked is not none)

  // It's back on the rack, and just the defects that its repair names are closed.
  claim if succeeds and asked is some(was) {
    db.sets.row(seen.value.id) is some(set)
      and set.job is none
      and not set.is_retired
      and set.defects == was.defects.filter(defect => not is_mended(was, defect))
  }

  // Only a service changes the date. It ends being overdue, unless its own date has passed too.
  claim if succeeds and asked is some(was) {
    db.sets.row(seen.value.id) is some(set)
      and set.last_service
        == (if was.job?.repair?.serviced_on is some(day) { day } else { was.last_service })
      and (set.overdue is not none) == stays_overdue(old db, was)
  }

  // The teams are as its card said that they would be.
  claim if succeeds and asked is some(was) { true_teams(db) == teams_once_moved(old db, was) }
  claim if succeeds {
    result.before == true_teams(old db) and result.after == true_teams(db)
  }

  (set, _) = open_job(db, tx.now, user, seen, :sign_in)
  event: Event = if set.recorded_service() is none { :signed_in } else { :service_signed_in }
  signed = set.signed_in()
  spec before = db
  effect =
    logbook.save_with_date_check(edit db, edit tx, seen.value.id, signed, event, signing_note(set))
  proof one_set_changes(before, db, seen.value.id, set, db.sets.row(seen.value.id) else set)
  effect
}

// Returns the set and its job, if `user` may do `action` and has seen them as they are.
fn open_job(
  db: State,
  now: Moment,
  user: User,
  seen: Seen<Sight>,
  action: Action,
) -> (BreathingSet, Job) {
  calendar.check_current(db, now)
  set = access.set_to_work_on(db, user, seen.value.id, action)
  cards.check_unchanged(db, seen, set)
  job = copy (set.job else panic("only `start` is allowed on the rack"))
  (set, job)
}
