// The brigade's days, which are Polish. `State.today` is the one that the saved sets are right for.
import calls
import time { Date }
import tzdata
import zone
import server/jobs
import server/rules
import server/saved_state { Tx }
import ./state { database, State }

const poland: zone.Zone = tzdata.load("Europe/Warsaw") else panic("tzdata has Poland")

pub fn day_of(moment: Moment) -> Date { poland.to_local(moment).date }

// Such as "5 March 2027".
pub fn in_words(day: Date) -> Text { zone.format("%-d %B %Y", day.start_of_day()) }

// For a server that has been off. It's called before anything is served.
pub fn catch_up() {
  database.change(rules.no_caller(), (db, tx) => turn_day(edit db, edit tx))
}

pub fn turn_each_midnight() { jobs.daily(database, "turn the day", poland, turn_day) }

fn turn_day(edit db: State, edit tx: Tx) { db.today = day_of(tx.now) }

// A call can come between midnight and the change that turns the day. The page sends it again.
pub fn check_current(db: State, now: Moment) {
  if db.today != day_of(now) {
    fail calls.unreachable("The calendar is being brought up to date. Try again in a moment.")
  }
}
