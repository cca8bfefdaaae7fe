// Reading the log, for the screens that list it and for what only its entries can tell of a set.
import fields
import text_search
import time { Date }
import extra/data_table { Query, ServerPage }
import server/backend { User }
import ../share/events { Event }
import ../share/readiness { Effect }
import ./account
import ./brief { is_service_record }
import ./calendar
import ./logbook { Entry }
import ./state { State }

fn entry_at(db: State, key: Str) -> Entry {
  db.log.get(key) else panic("the key came from the log")
}

// ## The rows on a screen

pub data LogRow {
  key id: Text,
  at: Moment,
  author: Text,
  set_id: Text?,
  number: Text,
  event: Event,
  note: Text,
  effect: Effect,
}

pub LogRow is fields.Fields

// The newest come first.
export query of_set(_user: User, db: State, id: Text) -> List<LogRow> {
  db.log.all_with_key(it => it.set, id).reversed().map(row => log_row(db, row.key(), row.value()))
}

export query search(_user: User, db: State, query: Query) -> ServerPage<LogRow> {
  (words, events) = (query.search_words(), query.filter_values("event"))
  var ids = db.log.all().keys()
  if not events.is_empty() { ids.retain(id => events.has(entry_at(db, id).event.name)) }
  if not words.is_empty() {
    ids.retain(id => log_row(db, id, entry_at(db, id)).has_all(words))
  }

  if query.order("-at").is_descending { ids.reverse() }
  page = query.page_of(ids)
  rows = page.rows.map(id => log_row(db, id, entry_at(db, id)))
  ServerPage { rows, total: page.total, query: page.query }
}

fn LogRow.has_all(self, words: [Text]) -> Bool {
  text = text_search.fold("{@number} {@author} {@note} {@event.label}")
  words.all(word => text.contains(word))
}

fn log_row(db: State, id: Str, entry: Entry) -> LogRow {
  LogRow {
    id,
    at: entry.at,
    author: account.name_of(db, entry.author_id),
    set_id: entry.set_id,
    number: if entry.set_id is some(set_id) { db.sets.get(set_id)?.number else "" } else { "" },
    event: entry.event,
    note: entry.note,
    effect: Effect { before: entry.teams_before, after: entry.teams_after },
  }
}

// ## What a set's entries tell

// Every change to a set is logged, so its number of entries serves as a revision.
pub fn revision(db: State, id: Str) -> Int { db.log.count_by(it => it.set, id) }

// How often a chief has entered its last service.
pub fn times_dated(db: State, id: Str) -> Int { db.log.count_by(it => it.dated_set, id) }

// How often it has begun or ceased to count.
pub fn moves(db: State, id: Str) -> Int { db.log.count_by(it => it.moved_set, id) }

// The days on which a record has included the set's service, since it last left the rack. A record
// that's sent back is only in the log.
pub fn service_days(db: State, id: Text) -> List<Date> {
  // The rules and the code both call this.
  claim every day: Date {
    result.has(day) == any key: Text {
      is_service_record(db, id, key)
        and db.log.row(key) is some(entry)
        and calendar.day_of(entry.at) == day
    }
  }

  keys = db.log.all_with_key(it => it.set, id).keys()
  prove every key: Text { keys.has(key) == (db.log.row(key)?.set_id == id) }
  prove every i in 0..keys.size {
    every j in 0..keys.size { (keys[i] < keys[j]) == (i < j) }
  }

  start = keys.find_last_where(
    key => entry_at(db, key).event is :repair_started | :minor_work_started
  ) else 0
  prove every i, key in keys {
    is_service_record(db, id, key) == (i >= start and entry_at(db, key).event is :service_recorded)
  }

  records = keys[start..].filter(key => entry_at(db, key).event is :service_recorded)
  prove every key: Text { records.has(key) == is_service_record(db, id, key) }
  records.map(key => calendar.day_of(entry_at(db, key).at))
}

// The day that a new record of the service would keep, if there's one. A record that a fast clock
// dated after today is passed over.
pub fn first_service_day(db: State, id: Text) -> Date? {
  claim if result is some(first) {
    service_days(db, id).has(first) and time.days_between(first, db.today) >= 0
  }

  claim every day in service_days(db, id) { time.days_between(result else db.today, day) >= 0 }

  service_days(db, id)
    .filter(day => time.days_between(day, db.today) >= 0)
    .min_by(day => day.day_number())
}
