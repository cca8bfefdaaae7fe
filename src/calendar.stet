// The brigade's days, which are Polish, and the sets that run out as they pass. `State.today` is
// the day that the saved sets are right for.
import error
import tasks
import time { Date }
import tzdata
import zone
import server/rules
import server/saved_state { Tx }
import ./breathing_set { BreathingSet, Lapse }
import ./logbook
import ./state { database, State }

const poland: zone.Zone = tzdata.load("Europe/Warsaw") else panic("tzdata has Poland")

pub fn day_of(moment: Moment) -> Date { poland.to_local(moment).date }

// The midnight that follows it.
pub fn end_of(day: Date) -> Moment {
  poland.start_of_day(day.plus_days(1) else panic("the clock isn't at the end of time"))
}

// Such as "5 March 2027".
pub fn in_words(day: Date) -> Text { zone.format("%-d %B %Y", day.start_of_day()) }

// If that can't be saved, the server can still show the true day, by `as_of`.
pub fn catch_up() {
  if database.state().today == day_of(Clock.now()) { return }
  database.change(rules.no_caller(), (db, tx) => turn_day(edit db, edit tx)) catch e {
    Log.line("couldn't turn the day: {e}")
  }
}

// `jobs.daily` wouldn't run when a fast clock is put right, and all work would wait for the day.
pub fn follow_clock() {
  loop {
    now = Clock.now()
    if tasks.sleep(min(end_of(day_of(now)) - now, 2s)) is not :woke { return }
    catch_up()
  }
}

fn turn_day(edit db: State, edit tx: Tx) {
  db.today = day_of(tx.now)
  mark_overdue(edit db, edit tx, :at_midnight)
}

// When a set stopped counting. A change by the chief can put its date far in the past.
pub type Onset = at_midnight | at_once

pub fn mark_overdue(edit db: State, edit tx: Tx, onset: Onset) {
  for Late { id, set, missed } in late_sets(db) {
    since: Moment = if onset is :at_once { tx.now } else { end_of(missed) }
    logbook.save_lapse(edit db, edit tx, id, set, Lapse { missed, since })
  }
}

pub data Late { id: Text, set: BreathingSet, missed: Date }

// The sets that have yet to be marked overdue, earliest date first.
pub fn late_sets(db: State) -> List<Late> {
  var late = db.sets.all()
    .to_list()
    .filter_map(((id, set)) => db.newly_missed(set).map(missed => Late { id, set, missed }))
  late.sort_by(it => it.missed.day_number())
  late
}

// What a query shows. It doesn't wait for the day to turn, which a full disk could hold up.
pub fn as_of(db: State, now: Moment) -> State {
  var current = copy db
  current.today = day_of(now)
  if current.today == db.today { current } else { with_lapses(current) }
}

// The State as it would be with its late sets overdue, and nothing logged.
pub fn with_lapses(take db: State) -> State {
  for Late { id, set, missed } in late_sets(db) {
    db.sets.put(id, BreathingSet { ..set, overdue: Lapse { missed, since: end_of(missed) } })
  }

  db
}

// A call can come between midnight and the change that turns the day. The page sends it again.
pub fn check_current(db: State, now: Moment) {
  if db.today != day_of(now) {
    fail error.unavailable("The calendar is being brought up to date. Try again in a moment.")
  }
}
