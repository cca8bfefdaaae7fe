// Reading the log.
import fields
import text_search
import extra/data_table { Query, ServerPage }
import server/backend { User }
import ../share/events { Event }
import ../share/readiness { Effect }
import ./account
import ./logbook { Entry, entry_at }
import ./state { State }

pub data LogRow {
  key id: Text,
  at: Moment,
  author: Text,
  set_id: Text?,
  number: Text,
  event: Event,
  note: Text,
  effect: Effect,
}

pub LogRow is fields.Fields

// The newest come first.
export query of_set(_user: User, db: State, id: Text) -> List<LogRow> {
  db.log.all_with_key(it => it.set, id).reversed().map(row => log_row(db, row.key(), row.value()))
}

export query search(_user: User, db: State, query: Query) -> ServerPage<LogRow> {
  (words, events) = (query.search_words(), query.filter_values("event"))
  var ids = db.log.all().keys()
  if not events.is_empty() { ids.retain(id => events.has(entry_at(db, id).event.name)) }
  if not words.is_empty() {
    ids.retain(id => log_row(db, id, entry_at(db, id)).has_all(words))
  }

  if query.order("-at").is_descending { ids.reverse() }
  page = query.page_of(ids)
  rows = page.rows.map(id => log_row(db, id, entry_at(db, id)))
  ServerPage { rows, total: page.total, query: page.query }
}

fn LogRow.has_all(self, words: [Text]) -> Bool {
  text = text_search.fold("{@number} {@author} {@note} {@event.label}")
  words.all(word => text.contains(word))
}

fn log_row(db: State, id: Str, entry: Entry) -> LogRow {
  LogRow {
    id,
    at: entry.at,
    author: account.name_of(db, entry.author_id),
    set_id: entry.set_id,
    number: if entry.set_id is some(set_id) { db.sets.get(set_id)?.number else "" } else { "" },
    event: entry.event,
    note: entry.note,
    effect: Effect { before: entry.teams_before, after: entry.teams_after },
  }
}
