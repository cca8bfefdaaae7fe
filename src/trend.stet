// How the number of teams has gone up and down lately.
import server/backend { Now, User }
import ./brief { true_teams }
import ./calendar
import ./logbook { Entry }
import ./state { State }

const window = 336h  // two weeks

// A stretch of time in which neither the teams nor the minimum changed.
pub data Span { key from: Moment, to: Moment, teams: Int, minimum: Int }

export query recent(_user: User, db: State, now: Now) -> List<Span> {
  // The chart has a shortfall whenever the desk says that there's one, whatever the log's times.
  spec desk = calendar.as_of(db, now)
  claim succeeds
    and if db.log.size() > 0 and true_teams(desk) < desk.minimum {
      result.any(span => span.teams < span.minimum)
    }

  chart(db, now)
}

fn chart(db: State, now: Moment) -> List<Span> {
  var entries = List<Entry>()
  for row in db.log.all().reversed() {
    entries.push(row.value())
    if row.value().at <= now - window { break }  // This one says how the window began.
  }

  spans(entries.reversed(), now - window, now)
}

// The entries are oldest first. The spans start at `from`, or at the first entry if that's later.
fn spans(entries: [Entry], from: Moment, now: Moment) -> List<Span> {
  var found = List<Span>()
  for i, entry in entries {
    start = found.last()?.to else max(entry.at, from)
    end = min(entries.get(i + 1)?.at else now, now)
    if end <= start { continue }

    span = Span { from: start, to: end, teams: entry.teams_after, minimum: entry.minimum }
    if found.last() is some(last) and (last.teams, last.minimum) == (span.teams, span.minimum) {
      found[found.size - 1].to = end
    } else {
      found.push(span)
    }
  }

  found
}
