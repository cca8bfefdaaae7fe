// Takes a model's due sets to the bench in one go.
import calls
import time { Date }
import extra/text_order
import server/backend { Now, Tx, User }
import ../share/condition { Status }
import ../share/readiness { Effect }
import ./access
import ./bench
import ./breathing_set { SetNumber }
import ./calendar
import ./cards
import ./state { State }

// What the mechanic is shown. The sets are in the order that they go.
pub data Trolley { model_id: Text, sets: List<DueSet>, effect: Effect }

pub data DueSet {
  key id: Text,
  number: SetNumber,
  status: Status,
  due_on: Date,
  is_overdue: Bool,
  revision: Int,
  // whether the minimum keeps it on the rack once those above it have gone
  must_wait: Bool = false,
}

export query preview(user: User, db: State, now: Now, model_id: Text) -> Trolley {
  access.check_mechanic(user)
  _ = access.model(db, model_id)
  plan(calendar.as_of(db, now), model_id)
}

// Takes all the sets that were shown, apart from any that must wait, or else none.
export mutation start(user: User, edit db: State, edit tx: Tx, shown: Trolley) -> Effect {
  calendar.check_current(db, tx.now)
  access.check_mechanic(user)
  if shown != plan(db, shown.model_id) {
    fail calls.invalid("Things have changed since you saw these sets.").with_code("sets_changed")
  }

  if shown.sets.all(due => due.must_wait) { fail calls.invalid("No due set can be taken now.") }

  for due in shown.sets {
    if due.must_wait { continue }
    _ = bench.put_on_bench(edit db, edit tx, due.id, access.set(db, due.id))
  }

  shown.effect
}

// Each set is judged as its own button would judge it, if they were pressed in turn.
fn plan(db: State, model_id: Text) -> Trolley {
  var stock = db.stock(), sets = List<DueSet>()
  before = stock.teams()
  for due in due_sets(db, model_id) {
    must_wait = due.status.counts and not stock.can_spare(model_id)
    if due.status.counts and not must_wait { stock = stock.with_one_less(model_id) }
    sets.push(DueSet { ..due, must_wait })
  }

  Trolley { model_id, sets, effect: Effect { before, after: stock.teams() } }
}

fn due_sets(db: State, model_id: Text) -> List<DueSet> {
  var sets = List<DueSet>()
  for (id, set) in db.sets.all().to_list() {
    if set.model_id != model_id { continue }
    due_on = db.due_set_date(set) else continue
    sets.push(DueSet {
      id,
      number: set.number,
      status: set.status(db.is_due_soon(set)),
      due_on,
      is_overdue: set.overdue is not none,
      revision: cards.revision(db, id),
    })
  }

  sets.sort_by(it => (it.due_on.day_number(), text_order.sort_key(it.number)))
  sets
}
