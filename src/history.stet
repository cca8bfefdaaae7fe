// Reading the log.
import fields
import server/backend { User }
import ../share/events { Event }
import ../share/readiness { Effect }
import ./account
import ./logbook { Entry }
import ./state { State }

pub data LogRow {
  key id: Text,
  at: Moment,
  author: Text,
  set_id: Text?,
  number: Text,
  event: Event,
  note: Text,
  effect: Effect,
}

pub LogRow is fields.Fields

// The newest come first.
export query of_set(_user: User, db: State, id: Text) -> List<LogRow> {
  db.log.all_with_key(it => it.set, id).reversed().map(row => log_row(db, row.key(), row.value()))
}

fn log_row(db: State, id: Str, entry: Entry) -> LogRow {
  LogRow {
    id,
    at: entry.at,
    author: account.name_of(db, entry.author_id),
    set_id: entry.set_id,
    number: if entry.set_id is some(set_id) { db.sets.get(set_id)?.number else "" } else { "" },
    event: entry.event,
    note: entry.note,
    effect: Effect { before: entry.teams_before, after: entry.teams_after },
  }
}
