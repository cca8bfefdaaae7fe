// "Take due sets", which takes a model's due sets to the bench in one go. Its calls are in
// src/trolley.stet.
import time { Date }
import extra/text_order
import server/backend { Tx }
import ../share/condition { Status }
import ../share/readiness { Effect }
import ./access
import ./batches { is_batch }
import ./bench
import ./breathing_set { BreathingSet, Job, SetNumber }
import ./brief { is_due_set, is_fit, ready_sets, teams_if, true_status, true_teams }
import ./calendar
import ./history
import ./logbook { Entry }
import ./state { State }
import ./team_proofs { cost_of_next_set, fewer_sets_count }

// What the mechanic is shown. The sets are in the order that they go.
pub data DueSets { model_id: Text, sets: List<DueSet>, effect: Effect }

pub data DueSet {
  key id: Text,
  number: SetNumber,
  status: Status,
  due_on: Date,
  is_overdue: Bool,
  revision: Int,
  // whether the minimum keeps it on the rack once those above it have gone
  must_wait: Bool = false,
}

// Whether these are just that model's due sets, each once and as it is, earliest date first.
spec fn lists_due_sets(db: State, model_id: Text, sets: [DueSet]) -> Bool {
  sets.all_distinct(due => due.id)
    and sets.all(due => shows_due_set(db, model_id, due))
    and (every id: Text {
      if db.sets.row(id) is some(set) and set.model_id == model_id and is_due_set(db, set) {
        sets.any(due => due.id == id)
      }
    })
    and every i in 1..sets.size { time.days_between(sets[i - 1].due_on, sets[i].due_on) >= 0 }
}

spec fn shows_due_set(db: State, model_id: Text, due: DueSet) -> Bool {
  db.sets.row(due.id) is some(set)
    and set.model_id == model_id
    and is_due_set(db, set)
    and due.number == set.number
    and due.status == true_status(db, set)
    and due.is_overdue == (set.overdue is not none)
    and (if due.is_overdue { set.overdue?.missed } else { calendar.due_on(db, set) }) == due.due_on
    and due.revision == db.log.count_by(it => it.set, due.id)
}

// How many of these count until they're taken.
spec fn minor_job_count(sets: [DueSet]) -> Int {
  sets.count(due => due.status.counts and not due.must_wait)
}

// The number of teams once these have been taken, apart from any that must wait.
spec fn teams_without(db: State, model_id: Text, sets: [DueSet]) -> Int {
  teams_if(db, model_id, -minor_job_count(sets))
}

// Whether just those wait that count, and would leave too few teams after the ones above them.
spec fn waits_rightly(db: State, model_id: Text, sets: [DueSet]) -> Bool {
  every i, due in sets {
    due.must_wait
      == (due.status.counts
        and teams_if(db, model_id, -minor_job_count(sets[..i]) - 1) < db.minimum)
  }
}

pub spec fn is_true(db: State, shown: DueSets) -> Bool {
  lists_due_sets(db, shown.model_id, shown.sets)
    and waits_rightly(db, shown.model_id, shown.sets)
    and shown.effect.before == true_teams(db)
    and shown.effect.after == teams_without(db, shown.model_id, shown.sets)
}

// Whether the set has gone from the rack to that mechanic's bench, and is otherwise as it was.
pub spec fn is_taken(before: State, after: State, tx: Tx, id: Text) -> Bool {
  before.sets.row(id) is some(was)
    and identical(
      after.sets.row(id),
      some(BreathingSet { ..was, job: Job { mechanic_id: tx.user_id, started_at: tx.now } }),
    )
}

// Whether it's the entry for the set at `i`, with the teams just before its turn and just after.
spec fn is_entry_for(before: State, tx: Tx, shown: DueSets, i: Int, entry: Entry) -> Bool {
  due = shown.sets[i]
  not due.must_wait
    and entry.set_id == due.id
    and entry.event == (if due.status.counts { :minor_work_started } else { :repair_started })
    and entry.author_id == tx.user_id
    and entry.at == tx.now
    and entry.minimum == before.minimum
    and entry.teams_before == teams_without(before, shown.model_id, shown.sets[..i])
    and entry.teams_after == teams_without(before, shown.model_id, shown.sets[..i + 1])
}

// Whether the first `done` sets that were shown have been taken, apart from any that must wait, and
// no other set has changed.
pub spec fn has_taken(before: State, after: State, tx: Tx, shown: DueSets, done: Int) -> Bool {
  (every i in 0..done {
    shown.sets[i].must_wait or is_taken(before, after, tx, shown.sets[i].id)
  })
    and every id: Text {
      identical(after.sets.row(id), before.sets.row(id))
        or any i in 0..done { shown.sets[i].id == id and not shown.sets[i].must_wait }
    }
}

// Whether the log has gained an entry for each of those, and no others.
pub spec fn has_logged(before: State, after: State, tx: Tx, shown: DueSets, done: Int) -> Bool {
  after.log.size() == before.log.size() + shown.sets[..done].count(due => not due.must_wait)
    and (every i in 0..done {
      shown.sets[i].must_wait or any key: Text {
        before.log.row(key) is none
          and after.log.row(key) is some(entry)
          and entry.set_id == shown.sets[i].id
      }
    })
    and every key: Text {
      identical(after.log.row(key), before.log.row(key))
        or (before.log.row(key) is none
          and after.log.row(key) is some(entry)
          and any i in 0..done { is_entry_for(before, tx, shown, i, entry) })
    }
}

// What `State.rules` asks of each new entry, which it judges without knowing what was shown.
spec fn suits_rules(before: State, after: State) -> Bool {
  every key: Text {
    if before.log.row(key) is none and after.log.row(key) is some(entry) {
      entry.set_id is some(id)
        and has_left_rack(before, after, id)
        and before.sets.row(id) is some(was)
        and entry.event == (if is_fit(was) { :minor_work_started } else { :repair_started })
        and (not is_fit(was) or true_teams(after) >= after.minimum)
        and ((entry.teams_before == true_teams(before) and entry.teams_after == true_teams(after))
          or any other: Text { other != id and has_left_rack(before, after, other) })
    }
  }
}

spec fn has_left_rack(before: State, after: State, id: Text) -> Bool {
  before.sets.row(id) is some(was) and was.job is none and after.sets.row(id)?.job is not none
}

// Whether just these sets have ceased to count, and any minor work among them left the minimum.
spec fn counts_without(before: State, after: State, model_id: Text, sets: [DueSet]) -> Bool {
  (every id: Text {
    ready_sets(after, id)
      == ready_sets(before, id) - (if id == model_id { minor_job_count(sets) } else { 0 })
  })
    and true_teams(after) == teams_without(before, model_id, sets)
    and (minor_job_count(sets) == 0 or true_teams(after) >= after.minimum)
}

pub fn take_all(edit db: State, edit tx: Tx, shown: DueSets) {
  proved require is_true(db, shown)
  claim succeeds and has_taken(old db, db, tx, shown, shown.sets.size)
  claim succeeds and has_logged(old db, db, tx, shown, shown.sets.size)
  claim succeeds and true_teams(db) == shown.effect.after
  claim succeeds and counts_without(old db, db, shown.model_id, shown.sets)
  claim succeeds and is_batch(old db, db, old tx, tx) and suits_rules(old db, db)

  for done, due in shown.sets {
    invariant is_batch(old db, db, old tx, tx)
    invariant has_taken(old db, db, tx, shown, done)
    invariant has_logged(old db, db, tx, shown, done)
    invariant counts_without(old db, db, shown.model_id, shown.sets[..done])
    invariant suits_rules(old db, db)
    invariant true_teams(db) == true_teams(old db) or any id: Text { has_left_rack(old db, db, id) }

    if due.must_wait { continue }
    spec (before, gone) = (db, minor_job_count(shown.sets[..done]))
    prove shows_due_set(old db, shown.model_id, due)
    prove identical(db.sets.row(due.id), (old db).sets.row(due.id))
    set = access.set(db, due.id)
    prove is_fit(set) == due.status.counts
    prove minor_job_count(shown.sets[..done + 1]) == gone + Int(is_fit(set))
    _ = bench.put_on_bench(edit db, edit tx, due.id, set)
    prove has_left_rack(old db, db, due.id) and not has_left_rack(old db, before, due.id)
    proof fewer_sets_count(old db, db, shown.model_id, gone + Int(is_fit(set)))
    prove every key: Text {
      if before.log.row(key) is none and db.log.row(key) is some(entry) {
        is_entry_for(old db, tx, shown, done, entry)
      }
    }
  }
}

// Each set is judged as its own button would judge it, if they were pressed in turn.
pub fn plan(db: State, model_id: Text) -> DueSets {
  claim result.model_id == model_id and is_true(db, result)

  var stock = db.stock(), sets = List<DueSet>()
  before = stock.teams()
  found = of_model(db, model_id)
  for done, due in found {
    invariant sets.size == done
      and every i, it in sets { it == DueSet { ..found[i], must_wait: it.must_wait } }
    invariant stock.policy == db.policy()
    invariant stock.ready_of(model_id)
      == (if db.models.has(model_id) { ready_sets(db, model_id) } else { 0 })
        - minor_job_count(sets)
    invariant stock.ready.values().sum(count => count / db.team_size)
      == teams_without(db, model_id, sets)
    invariant waits_rightly(db, model_id, sets)

    proof cost_of_next_set(db, model_id, minor_job_count(sets))
    must_wait = due.status.counts and not stock.can_spare(model_id)
    if due.status.counts and not must_wait { stock = stock.with_one_less(model_id) }
    spec gone = minor_job_count(sets)
    sets.push(DueSet { ..due, must_wait })
    prove minor_job_count(sets) == gone + Int(due.status.counts and not must_wait)
  }

  DueSets { model_id, sets, effect: Effect { before, after: stock.teams() } }
}

fn of_model(db: State, model_id: Text) -> List<DueSet> {
  claim lists_due_sets(db, model_id, result)

  var sets = List<DueSet>()
  rows = db.sets.all().to_list()
  for done, (id, set) in rows {
    invariant sets.all_distinct(due => due.id)
    invariant every due in sets {
      shows_due_set(db, model_id, due) and rows[..done].any(row => row.0 == due.id)
    }

    invariant every row in rows[..done] {
      if row.1.model_id == model_id and is_due_set(db, row.1) { sets.any(due => due.id == row.0) }
    }

    if set.model_id != model_id { continue }
    due_on = calendar.due_set_date(db, set) else continue
    sets.push(DueSet {
      id,
      number: set.number,
      status: set.status(calendar.is_due_soon(db, set)),
      due_on,
      is_overdue: set.overdue is not none,
      revision: history.revision(db, id),
    })
  }

  sets.sort_by(it => (it.due_on.day_number(), text_order.sort_key(it.number)))
  sets
}
