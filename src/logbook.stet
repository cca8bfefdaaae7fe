// Saves each change to a set, an interval or the policy, along with its entry in the log, and logs
// renamings. src/history.stet reads the log, and src/log_notes.stet words its notes.
import server/saved_state { Tx }
import ../share/events { Event }
import ../share/readiness { Effect, Policy }
import ../share/service { Interval }
import ./breathing_set { BreathingSet, Lapse }
import ./brief { true_teams }
import ./calendar
import ./log_notes { interval_note, lapse_note, policy_note, renaming_note }
import ./state { Model, State }

// `minimum` is the chief's minimum once the change was made.
pub data Entry {
  at: Moment,
  author_id: Text,  // This is "" for what midnight does.
  set_id: Text?,
  event: Event,
  note: Text,
  teams_before: Int,
  teams_after: Int,
  minimum: Int,
  // whether its set began or ceased to count, though older entries don't say
  is_move: Bool = false,
}

// Whether each entry that has been added has the teams as they were before, and as they are after.
spec fn has_true_teams(before: State, after: State) -> Bool {
  every key: Text {
    if before.log.row(key) is none and after.log.row(key) is some(entry) {
      entry.teams_before == true_teams(before) and entry.teams_after == true_teams(after)
    }
  }
}

pub fn add_set(edit db: State, edit tx: Tx, take set: BreathingSet) -> Text {
  claim (old db).sets.row(result) is none and db.sets.row(result) == old set
  claim has_true_teams(old db, db)

  (id, teams_before) = (tx.new_id(), db.stock().teams())
  db.sets.insert(id, set)
  add_entry(edit db, edit tx, id, :added, "", teams_before)
  id
}

pub fn save_set(
  edit db: State,
  edit tx: Tx,
  id: Str,
  take set: BreathingSet,
  event: Event,
  note: Str = "",
) -> Effect {
  claim result.before == true_teams(old db) and result.after == true_teams(db)
  claim has_true_teams(old db, db)

  teams_before = db.stock().teams()
  is_move = db.sets.get(id) is some(was) and was.counts() != set.counts()
  db.sets.put(id, set)
  add_entry(edit db, edit tx, id, event, note, teams_before, is_move: is_move)
  Effect { before: teams_before, after: db.stock().teams() }
}

// For a change that may leave the set past its date. It then doesn't count, even between entries.
pub fn save_with_date_check(
  edit db: State,
  edit tx: Tx,
  id: Str,
  take set: BreathingSet,
  event: Event,
  note: Str,
) -> Effect {
  claim result.before == true_teams(old db) and result.after == true_teams(db)

  earlier = db.sets.get(id)?.overdue
  lapse = calendar.newly_missed(db, set)
    .map(missed => Lapse { missed, since: earlier?.since else tx.now })
  if lapse is not none { set.overdue = lapse }
  effect = save_set(edit db, edit tx, id, set, event, note: note)
  if earlier is none and lapse is some(new) {
    add_entry(edit db, edit tx, id, :overdue, lapse_note(new.missed), effect.after)
  }

  effect
}

pub fn save_lapse(edit db: State, edit tx: Tx, id: Str, was: BreathingSet, lapse: Lapse) {
  claim has_true_teams(old db, db)

  teams_before = db.stock().teams()
  db.sets.put(id, BreathingSet { ..was, overdue: lapse })
  note = lapse_note(lapse.missed)
  add_entry(
    edit db,
    edit tx,
    id,
    :overdue,
    note,
    teams_before,
    is_move: was.counts(),
    at: lapse.since,
  )
}

pub fn save_policy(edit db: State, edit tx: Tx, policy: Policy) {
  teams_before = db.stock().teams()
  db.team_size = policy.team_size
  db.minimum = policy.minimum
  add_entry(edit db, edit tx, none, :policy_set, policy_note(policy), teams_before)
}

pub fn save_interval(edit db: State, edit tx: Tx, id: Str, was: Model, interval: Interval?) {
  claim has_true_teams(old db, db)

  teams_before = db.stock().teams()
  model = Model { ..was, interval }
  db.models.put(id, model)
  add_entry(edit db, edit tx, none, :interval_set, interval_note(was, model), teams_before)
}

pub fn add_renaming(edit db: State, edit tx: Tx, event: Event, was: Str, name: Str) {
  teams = db.stock().teams()
  add_entry(edit db, edit tx, none, event, renaming_note(was, name), teams)
}

fn add_entry(
  edit db: State,
  edit tx: Tx,
  set_id: Text?,
  event: Event,
  note: Str,
  teams_before: Int,
  is_move: Bool = false,
  at: Moment? = none,
) {
  entry = Entry {
    at: at else tx.now,
    author_id: tx.user_id,
    set_id,
    event,
    note,
    teams_before,
    teams_after: db.stock().teams(),
    minimum: db.minimum,
    is_move,
  }

  db.log.insert(tx.new_id(), entry)
}
