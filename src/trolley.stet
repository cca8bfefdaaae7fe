// The two calls of "Take due sets", whose work is done in src/due_sets.stet. A call's address has
// its file's name, so this file keeps an earlier one, for the trolley that takes sets to the bench.
import calls
import server/backend { Now, Tx, User }
import ../share/readiness { Effect }
import ./access
import ./brief { is_due_set, is_fit, true_teams }
import ./calendar
import ./due_sets { DueSets, has_logged, has_taken, is_taken, is_true, plan, take_all }
import ./roles { Role }
import ./state { State }
import ./team_proofs { one_model_changes }

export query preview(user: User, db: State, now: Now, model_id: Text) -> DueSets {
  claim succeeds == (user.role == Role.mechanic.rank() and db.models.has(model_id))
  claim if succeeds {
    result.model_id == model_id and is_true(calendar.as_of(db, now), result)
  }

  access.check_mechanic(user)
  _ = access.model(db, model_id)
  plan(calendar.as_of(db, now), model_id)
}

// Takes all the sets that were shown, apart from any that must wait, or else none.
export mutation start(user: User, edit db: State, edit tx: Tx, shown: DueSets) -> Effect {
  claim succeeds
    == (user.role == Role.mechanic.rank()
      and old db.today == calendar.day_of(old tx.now)
      and shown == plan(old db, shown.model_id)
      and shown.sets.any(due => not due.must_wait))

  claim if succeeds { is_true(old db, shown) }
  claim if succeeds { has_taken(old db, db, tx, shown, shown.sets.size) }
  claim if succeeds { has_logged(old db, db, tx, shown, shown.sets.size) }
  claim if succeeds {
    result.before == true_teams(old db) and result.after == true_teams(db)
  }

  // It never costs a team that the minimum needs.
  claim if succeeds { true_teams(db) >= min(true_teams(old db), db.minimum) }

  // However few teams there are, no unusable or overdue due set is left behind.
  claim every id: Text {
    if succeeds
        and (old db).sets.row(id) is some(set)
        and set.model_id == shown.model_id
        and is_due_set(old db, set)
        and not is_fit(set) {
      is_taken(old db, db, tx, id)
    }
  }

  calendar.check_current(db, tx.now)
  access.check_mechanic(user)
  if shown != plan(db, shown.model_id) {
    fail calls.invalid("Things have changed since you saw these sets.").with_code("sets_changed")
  }

  if shown.sets.all(due => due.must_wait) { fail calls.invalid("No due set can be taken now.") }
  proof one_model_changes(db, shown.model_id, 0)
  take_all(edit db, edit tx, shown)
  shown.effect
}
