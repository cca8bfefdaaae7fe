// A set's way from the rack to a mechanic's bench, and back.
import calls { Seen }
import server/backend { Tx, User }
import ../share/readiness { Effect }
import ./access
import ./breathing_set { BreathingSet, Job }
import ./cards { Sight }
import ./logbook
import ./state { State }

// Changes take effect one at a time. So of two mechanics who act together, the second is judged by
// what the first has left.
export mutation start(user: User, edit db: State, edit tx: Tx, seen: Seen<Sight>) -> Effect {
  id = seen.value.id
  var set = access.set_to_work_on(db, user, id, :start)
  check_minimum(db, set)
  cards.check_unchanged(db, seen, set)
  event: logbook.Event = if set.counts() { :minor_work_started } else { :repair_started }
  set.job = Job { mechanic_id: tx.user_id, started_at: tx.now }
  logbook.save_set(edit db, edit tx, id, set, event)
}

fn check_minimum(db: State, set: BreathingSet) {
  // The repair of a set that doesn't count never has to wait.
  claim if not set.counts() { succeeds }

  stock = db.stock()
  if not set.counts() or stock.can_spare(set.model_id) { return }
  left = stock.with_one_less(set.model_id).teams().with_noun("team", "teams")
  fail calls.invalid(
    "{set.number} must wait. Taking it would leave {left}, and the chief's minimum is {db.minimum}."
  )
}

// For a job that's left unfinished at the end of a shift.
export mutation take_over(user: User, edit db: State, edit tx: Tx, seen: Seen<Sight>) {
  id = seen.value.id
  var set = access.set_to_work_on(db, user, id, :take_over)
  cards.check_unchanged(db, seen, set)
  set.hand_to(tx.user_id)
  _ = logbook.save_set(edit db, edit tx, id, set, :taken_over)
}
