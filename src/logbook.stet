// Saves each change to a set, an interval or the policy, along with its entry in the log, and logs
// renamings.
import time { Date }
import server/saved_state { Tx }
import ../share/events { Event }
import ../share/readiness { Effect, Policy }
import ../share/service { Interval }
import ./breathing_set { BreathingSet, Lapse }
import ./brief { is_service_record, true_teams }
import ./calendar
import ./state { Model, State }

// `minimum` is the chief's minimum once the change was made.
pub data Entry {
  at: Moment,
  author_id: Text,  // This is "" for what midnight does.
  set_id: Text?,
  event: Event,
  note: Text,
  teams_before: Int,
  teams_after: Int,
  minimum: Int,
  // whether its set began or ceased to count, though older entries don't say
  is_move: Bool = false,
}

// Whether each entry that has been added has the teams as they were before, and as they are after.
spec fn has_true_teams(before: State, after: State) -> Bool {
  every key: Text {
    if before.log.row(key) is none and after.log.row(key) is some(entry) {
      entry.teams_before == true_teams(before) and entry.teams_after == true_teams(after)
    }
  }
}

pub fn add_set(edit db: State, edit tx: Tx, take set: BreathingSet) -> Text {
  claim (old db).sets.row(result) is none and db.sets.row(result) == old set
  claim has_true_teams(old db, db)

  (id, teams_before) = (tx.new_id(), db.stock().teams())
  db.sets.insert(id, set)
  add_entry(edit db, edit tx, id, :added, "", teams_before)
  id
}

pub fn save_set(
  edit db: State,
  edit tx: Tx,
  id: Str,
  take set: BreathingSet,
  event: Event,
  note: Str = "",
) -> Effect {
  claim result.before == true_teams(old db) and result.after == true_teams(db)
  claim has_true_teams(old db, db)

  teams_before = db.stock().teams()
  is_move = db.sets.get(id) is some(was) and was.counts() != set.counts()
  db.sets.put(id, set)
  add_entry(edit db, edit tx, id, event, note, teams_before, is_move: is_move)
  Effect { before: teams_before, after: db.stock().teams() }
}

// For a change that may leave the set past its date. It then doesn't count, even between entries.
pub fn save_with_date_check(
  edit db: State,
  edit tx: Tx,
  id: Str,
  take set: BreathingSet,
  event: Event,
  note: Str,
) -> Effect {
  claim result.before == true_teams(old db) and result.after == true_teams(db)

  earlier = db.sets.get(id)?.overdue
  lapse = calendar.newly_missed(db, set)
    .map(missed => Lapse { missed, since: earlier?.since else tx.now })
  if lapse is not none { set.overdue = lapse }
  effect = save_set(edit db, edit tx, id, set, event, note: note)
  if earlier is none and lapse is some(new) {
    add_entry(edit db, edit tx, id, :overdue, lapse_note(new.missed), effect.after)
  }

  effect
}

pub fn save_lapse(edit db: State, edit tx: Tx, id: Str, was: BreathingSet, lapse: Lapse) {
  claim has_true_teams(old db, db)

  teams_before = db.stock().teams()
  db.sets.put(id, BreathingSet { ..was, overdue: lapse })
  note = lapse_note(lapse.missed)
  add_entry(
    edit db,
    edit tx,
    id,
    :overdue,
    note,
    teams_before,
    is_move: was.counts(),
    at: lapse.since,
  )
}

pub fn save_policy(edit db: State, edit tx: Tx, policy: Policy) {
  teams_before = db.stock().teams()
  db.team_size = policy.team_size
  db.minimum = policy.minimum
  note = "{policy.team_size.with_noun("set", "sets")} to a team, and a minimum of {policy.minimum}"
  add_entry(edit db, edit tx, none, :policy_set, note, teams_before)
}

pub fn save_interval(edit db: State, edit tx: Tx, id: Str, was: Model, interval: Interval?) {
  claim has_true_teams(old db, db)

  teams_before = db.stock().teams()
  model = Model { ..was, interval }
  db.models.put(id, model)
  add_entry(edit db, edit tx, none, :interval_set, interval_note(was, model), teams_before)
}

pub fn add_renaming(edit db: State, edit tx: Tx, event: Event, was: Str, name: Str) {
  teams = db.stock().teams()
  add_entry(edit db, edit tx, none, event, renaming_note(was, name), teams)
}

// The days on which a record has included the set's service, since it last left the rack. A record
// that's sent back is only in the log.
pub fn service_days(db: State, id: Text) -> List<Date> {
  // The rules and the code both call this.
  claim every day: Date {
    result.has(day) == any key: Text {
      is_service_record(db, id, key)
        and db.log.row(key) is some(entry)
        and calendar.day_of(entry.at) == day
    }
  }

  keys = db.log.all_with_key(it => it.set, id).keys()
  prove every key: Text { keys.has(key) == (db.log.row(key)?.set_id == id) }
  prove every i in 0..keys.size {
    every j in 0..keys.size { (keys[i] < keys[j]) == (i < j) }
  }

  start = keys.find_last_where(
    key => entry_at(db, key).event is :repair_started | :minor_work_started
  ) else 0
  prove every i, key in keys {
    is_service_record(db, id, key) == (i >= start and entry_at(db, key).event is :service_recorded)
  }

  records = keys[start..].filter(key => entry_at(db, key).event is :service_recorded)
  prove every key: Text { records.has(key) == is_service_record(db, id, key) }
  records.map(key => calendar.day_of(entry_at(db, key).at))
}

// The day that a new record of the service would keep, if there's one. A record that a fast clock
// dated after today is passed over.
pub fn first_service_day(db: State, id: Text) -> Date? {
  claim if result is some(first) {
    service_days(db, id).has(first) and time.days_between(first, db.today) >= 0
  }

  claim every day in service_days(db, id) { time.days_between(result else db.today, day) >= 0 }

  service_days(db, id)
    .filter(day => time.days_between(day, db.today) >= 0)
    .min_by(day => day.day_number())
}

pub fn entry_at(db: State, key: Str) -> Entry {
  db.log.get(key) else panic("the key came from the log")
}

pub fn renaming_note(was: Str, name: Str) -> Text { "From “{was}” to “{name}”" }

pub fn interval_note(was: Model, model: Model) -> Text {
  "{model.name}, from {interval_text(was.interval)} to {interval_text(model.interval)}"
}

fn interval_text(interval: Interval?) -> Text {
  if interval is some(days) { "{days} days" } else { "no interval" }
}

pub fn lapse_note(missed: Date) -> Text { "It was due on {calendar.in_words(missed)}" }

pub fn date_note(was: Date?, day: Date?) -> Text { "From {date_text(was)} to {date_text(day)}" }

pub fn date_text(date: Date?) -> Text {
  if date is some(day) { calendar.in_words(day) } else { "no date" }
}

fn add_entry(
  edit db: State,
  edit tx: Tx,
  set_id: Text?,
  event: Event,
  note: Str,
  teams_before: Int,
  is_move: Bool = false,
  at: Moment? = none,
) {
  entry = Entry {
    at: at else tx.now,
    author_id: tx.user_id,
    set_id,
    event,
    note,
    teams_before,
    teams_after: db.stock().teams(),
    minimum: db.minimum,
    is_move,
  }

  db.log.insert(tx.new_id(), entry)
}
