// The brigade's days, which are Polish, each set's dates, and the sets that run out as the days
// pass. `State.today` is the day that the saved sets are right for.
import error
import tasks
import time { Date }
import tzdata
import zone
import server/rules
import server/saved_state { Tx }
import ./batches { is_batch, new_entry }
import ./breathing_set { BreathingSet, Lapse }
import ./brief { dates_are_kept, has_marked_late_sets, is_late, is_marked, teams_on, true_teams }
import ./log_notes
import ./logbook
import ./state { database, State }
import ./team_proofs { marking_changes_no_later_day, today_is_as_foreseen }

const poland: zone.Zone = tzdata.load("Europe/Warsaw") else panic("tzdata has Poland")

pub fn day_of(moment: Moment) -> Date { poland.to_local(moment).date }

// The midnight that follows it.
pub fn end_of(day: Date) -> Moment {
  poland.start_of_day(day.plus_days(1) else panic("the clock isn't at the end of time"))
}

// Such as "5 March 2027".
pub fn in_words(day: Date) -> Text { zone.format("%-d %B %Y", day.start_of_day()) }

// ## A set's dates

// A set is wanted for its service from this many days before its date.
const days_of_notice = 7

// The last day on which the set counts, if it has a last service and its model an interval.
pub fn due_on(db: State, set: BreathingSet) -> Date? {
  claim if set.last_service is some(last)
      and db.models.row(set.model_id)?.interval is some(interval) {
    result is some(due) and time.days_between(last, due) == interval
  } else {
    result is none
  }

  (last, interval) = (try set.last_service, try db.models.get(set.model_id)?.interval)
  last.plus_days(interval) else panic("no service is dated in the future")
}

fn is_near(db: State, due: Date) -> Bool { time.days_between(db.today, due) <= days_of_notice }

// Whether it's a minor job for its service, as a set that counts is once its date is near.
pub fn is_due_soon(db: State, set: BreathingSet) -> Bool {
  claim result == brief.is_due_soon(db, set)

  set.counts() and due_on(db, set) is some(due) and is_near(db, due)
}

// The set's date, if it's a due set. Unlike one that's due soon, it needn't count.
pub fn due_set_date(db: State, set: BreathingSet) -> Date? {
  claim (result is not none) == brief.is_due_set(db, set)

  if set.is_retired or set.job is not none { return none }
  if set.overdue is some(lapse) { return lapse.missed }
  due = try due_on(db, set)
  if is_near(db, due) { due } else { none }
}

// The date that the set has missed, if it has to be marked overdue and isn't yet.
pub fn newly_missed(db: State, set: BreathingSet) -> Date? {
  // The rules and the code both call this.
  claim (result is not none) == is_late(db, set)
  claim if result is not none { result == due_on(db, set) }

  if set.is_retired or set.overdue is not none { return none }
  due = try due_on(db, set)
  if time.days_between(due, db.today) > 0 { due } else { none }
}

// Whether it awaits a signature, and will be overdue once it has one.
pub fn stays_overdue(db: State, set: BreathingSet) -> Bool {
  claim result == brief.stays_overdue(db, set)

  if set.is_retired or set.job?.repair is none { return false }
  back = set.signed_in()
  back.overdue is not none or newly_missed(db, back) is not none
}

// ## Turning the saved day

// If that can't be saved, the server can still show the true day, by `as_of`.
pub fn catch_up() {
  if database.state().today == day_of(Clock.now()) { return }
  database.change(rules.no_caller(), (db, tx) => turn_day(edit db, edit tx)) catch e {
    Log.line("couldn't turn the day: {e}")
  }
}

// `jobs.daily` wouldn't run when a fast clock is put right, and all work would wait for the day.
pub fn follow_clock() {
  loop {
    now = Clock.now()
    if tasks.sleep(min(end_of(day_of(now)) - now, 2s)) is not :woke { return }
    catch_up()
  }
}

fn turn_day(edit db: State, edit tx: Tx) {
  claim db.today == day_of(tx.now) and true_teams(db) == teams_on(old db, db.today)

  // So an outlook stays true through any number of midnights.
  claim every day: Date {
    if time.days_between(db.today, day) >= 0 { teams_on(db, day) == teams_on(old db, day) }
  }

  db.today = day_of(tx.now)
  spec before = db
  mark_overdue(edit db, edit tx, :at_midnight)
  proof today_is_as_foreseen(db)
  prove every day: Date {
    if time.days_between(db.today, day) >= 0 { teams_on(db, day) == teams_on(before, day) }
  } by {
    marking_changes_no_later_day(before, db, day)
  }
}

// When a set stopped counting. A change by the chief can put its date far in the past.
pub type Onset = at_midnight | at_once

pub fn mark_overdue(edit db: State, edit tx: Tx, onset: Onset) {
  claim has_marked_late_sets(old db, db)

  late = late_sets(db)
  for done, it in late {
    invariant is_batch(old db, db, old tx, tx)
    invariant only_marks_late_sets(old db, db) and only_logs_lapses(old db, db, tx)
    invariant every i in 0..done { db.sets.row(late[i].id)?.overdue is not none }

    since: Moment = if onset is :at_once { tx.now } else { end_of(it.missed) }
    logbook.save_lapse(edit db, edit tx, it.id, it.set, Lapse { missed: it.missed, since })
  }
}

spec fn only_marks_late_sets(before: State, after: State) -> Bool {
  every id: Text {
    identical(after.sets.row(id), before.sets.row(id))
      or (is_marked(before, after, id)
        and before.sets.row(id) is some(was)
        and after.sets.row(id)?.overdue?.missed == newly_missed(before, was))
  }
}

spec fn only_logs_lapses(before: State, after: State, tx: Tx) -> Bool {
  every key: Text {
    if new_entry(before, after, key) is some(entry) {
      entry.event is :overdue
        and entry.set_id is some(id)
        and is_marked(before, after, id)
        and after.sets.row(id)?.overdue is some(lapse)
        and entry.note == log_notes.lapse_note(lapse.missed)
        and (entry.at == tx.now or entry.at == end_of(lapse.missed))
    }
  }
}

pub data Late { id: Text, set: BreathingSet, missed: Date }

// The sets that have yet to be marked overdue, earliest date first.
pub fn late_sets(db: State) -> List<Late> {
  claim every it in result {
    identical(db.sets.row(it.id), some(it.set)) and newly_missed(db, it.set) == it.missed
  }

  claim every id: Text {
    if db.sets.row(id) is some(set) and is_late(db, set) { result.any(it => it.id == id) }
  }

  var late = List<Late>()
  for (id, set) in db.sets.all().to_list() {
    if newly_missed(db, set) is some(missed) { late.push(Late { id, set, missed }) }
  }

  late.sort_by(it => it.missed.day_number())
  late
}

// ## Until the new day is saved

// A call can come between midnight and the change that turns the day. The page sends it again.
pub fn check_current(db: State, now: Moment) {
  if db.today != day_of(now) {
    fail error.unavailable("The calendar is being brought up to date. Try again in a moment.")
  }
}

// What a query shows. It doesn't wait for the day to turn, which a full disk could hold up.
pub fn as_of(db: State, now: Moment) -> State {
  claim result.today == day_of(now)
  claim if db.today == day_of(now) { identical(result, db) }
  claim if dates_are_kept(db) {
    dates_are_kept(result) and true_teams(result) == teams_on(db, result.today)
  }

  claim every day: Date {
    if time.days_between(result.today, day) >= 0 { teams_on(result, day) == teams_on(db, day) }
  }

  var current = with_day_of(db, now)
  if current.today != db.today { current = with_lapses(current) }
  proof if dates_are_kept(current) { today_is_as_foreseen(current) }
  current
}

// The sets that will be marked overdue once the day is turned.
pub fn unsaved_lapses(db: State, now: Moment) -> List<Late> {
  if db.today == day_of(now) { [] } else { late_sets(with_day_of(db, now)) }
}

fn with_day_of(db: State, now: Moment) -> State {
  var turned = copy db
  turned.today = day_of(now)
  turned
}

// The State as it would be with its late sets overdue, and nothing logged.
pub fn with_lapses(take db: State) -> State {
  claim has_marked_late_sets(old db, result)
  claim every day: Date {
    if time.days_between(result.today, day) >= 0 { teams_on(result, day) == teams_on(old db, day) }
  }

  late = late_sets(db)
  for done, it in late {
    invariant every i in 0..done { db.sets.row(late[i].id)?.overdue is not none }
    invariant every id: Text {
      identical(db.sets.row(id), (old db).sets.row(id)) or is_marked(old db, db, id)
    }

    lapse = Lapse { missed: it.missed, since: end_of(it.missed) }
    db.sets.put(it.id, BreathingSet { ..it.set, overdue: lapse })
  }

  prove every day: Date {
    if time.days_between(db.today, day) >= 0 { teams_on(db, day) == teams_on(old db, day) }
  } by {
    marking_changes_no_later_day(old db, db, day)
  }

  db
}
