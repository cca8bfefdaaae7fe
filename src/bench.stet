// A set's way from the rack to a mechanic's bench, and back.
import calls { Seen }
import server/backend { Tx, User }
import ../share/events { Event }
import ../share/readiness { Effect }
import ./access
import ./access { Action }
import ./breathing_set { BreathingSet, Job, Note, Repair }
import ./brief { must_wait }
import ./cards { Sight }
import ./logbook
import ./state { State }
import ./team_proofs { one_model_changes, one_set_changes }

// Changes take effect one at a time. So of two mechanics who act together, the second is judged by
// what the first has left.
export mutation start(user: User, edit db: State, edit tx: Tx, seen: Seen<Sight>) -> Effect {
  id = seen.value.id
  var set = access.set_to_work_on(db, user, id, :start)
  check_minimum(db, set)
  cards.check_unchanged(db, seen, set)
  event: Event = if set.counts() { :minor_work_started } else { :repair_started }

  spec was = set
  set.job = Job { mechanic_id: tx.user_id, started_at: tx.now }

  // The `spec` and `proof` lines never run. They show that `check_minimum` was enough.
  spec (before, taken) = (db, set)
  effect = logbook.save_set(edit db, edit tx, id, set, event)
  proof one_set_changes(before, db, id, was, taken)
  effect
}

fn check_minimum(db: State, set: BreathingSet) {
  // Nothing waits but minor work that would leave too few teams.
  claim fails == must_wait(db, set)

  proof one_model_changes(db, set.model_id, -1)
  stock = db.stock()
  if not set.counts() or stock.can_spare(set.model_id) { return }
  left = stock.with_one_less(set.model_id).teams().with_noun("team", "teams")
  fail calls.invalid(
    "{set.number} must wait. Taking it would leave {left}, and the chief's minimum is {db.minimum}."
  )
}

// For a job that's left unfinished at the end of a shift.
export mutation take_over(user: User, edit db: State, edit tx: Tx, seen: Seen<Sight>) {
  var (set, job) = open_job(db, user, seen, :take_over)
  job.hand_to(tx.user_id)
  set.job = job
  _ = logbook.save_set(edit db, edit tx, seen.value.id, set, :taken_over)
}

// Nothing need be fixed, as after a routine service, or when a part can't be had.
export mutation record(
  user: User,
  edit db: State,
  edit tx: Tx,
  seen: Seen<Sight>,
  fixed_ids: List<Text>,
  work: Note,
) {
  var (set, job) = open_job(db, user, seen, :record)
  if not fixed_ids.all(id => set.defects.any(defect => defect.id == id)) {
    fail calls.invalid("{set.number} has no such defect.")
  }

  job.repair = Repair { work, fixed_ids }
  set.job = job
  _ = logbook.save_set(edit db, edit tx, seen.value.id, set, :repair_recorded, note: work)
}

// The set goes back to the mechanic who had it last, who may also do this to correct a record.
export mutation send_back(
  user: User,
  edit db: State,
  edit tx: Tx,
  seen: Seen<Sight>,
  reason: Note,
) {
  var (set, job) = open_job(db, user, seen, :send_back)
  job.repair = none
  job.sent_back_for = reason
  set.job = job
  _ = logbook.save_set(edit db, edit tx, seen.value.id, set, :sent_back, note: reason)
}

export mutation sign_in(user: User, edit db: State, edit tx: Tx, seen: Seen<Sight>) -> Effect {
  (set, _) = open_job(db, user, seen, :sign_in)
  closed =
    set.defects.filter(defect => set.is_fixed(defect)).map(defect => Text(defect.description))
  note = if closed.is_empty() { "" } else { "Closed: {closed.join("; ")}" }
  logbook.save_set(edit db, edit tx, seen.value.id, set.signed_in(), :signed_in, note: note)
}

// Returns the set and its job, if `user` may do `action` and has seen them as they are.
fn open_job(db: State, user: User, seen: Seen<Sight>, action: Action) -> (BreathingSet, Job) {
  set = access.set_to_work_on(db, user, seen.value.id, action)
  cards.check_unchanged(db, seen, set)
  job = copy (set.job else panic("only `start` is allowed on the rack"))
  (set, job)
}
