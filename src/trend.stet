// How the number of teams has gone up and down lately.
import server/backend { Now, User }
import ./brief { true_teams }
import ./calendar
import ./logbook { Entry }
import ./state { State }

const window = 336h  // two weeks

// A stretch of time in which neither the teams nor the minimum changed. One that's below the
// minimum may have no length.
pub data Span { from: Moment, to: Moment, teams: Int, minimum: Int }

// How a change left things, and its time by the clock.
data Level { at: Moment, teams: Int, minimum: Int }

export query recent(_user: User, db: State, now: Now) -> List<Span> {
  // The chart has a shortfall whenever the desk says that there's one, whatever the log's times.
  spec desk = calendar.as_of(db, now)
  claim succeeds
    and if db.log.size() > 0 and true_teams(desk) < desk.minimum {
      result.any(span => span.teams < span.minimum)
    }

  chart(db, now)
}

fn chart(db: State, now: Moment) -> List<Span> {
  if db.log.size() == 0 { return [] }
  desk = calendar.as_of(db, now)
  present = Level { at: now, teams: desk.stock().teams(), minimum: desk.minimum }
  spans(logged(db, now - window) + unsaved(db, now) + [present], now - window, now)
}

// The changes since `from`, in the order that they were written.
fn logged(db: State, from: Moment) -> List<Level> {
  var levels = List<Level>(), next: Entry? = none
  for row in db.log.all().reversed() {
    entry = row.value()

    // Sets that are added together are one change, so the teams partway are no shortfall.
    is_partway = entry.event is :added and next?.event is some(:added) and next?.at == entry.at
    if not is_partway {
      levels.push(Level { at: entry.at, teams: entry.teams_after, minimum: entry.minimum })
    }

    if entry.at <= from { break }  // This one says how the window began.
    next = entry
  }

  levels.reversed()
}

// What the log will gain once the new day is saved, which a full disk can hold up.
fn unsaved(db: State, now: Moment) -> List<Level> {
  lapses = calendar.unsaved_lapses(db, now)
  if lapses.is_empty() { return [] }
  var levels = List<Level>(), stock = db.stock()
  for late in lapses {
    if late.set.counts() { stock = stock.with_one_less(late.set.model_id) }
    levels.push(Level {
      at: calendar.end_of(late.missed),
      teams: stock.teams(),
      minimum: db.minimum,
    })
  }

  levels
}

// The spans start at `from`, or at the first level if that's later. The clock may have been set, so
// no level stands later than one that follows it, or later than now.
fn spans(levels: [Level], from: Moment, now: Moment) -> List<Span> {
  claim if levels.last() is some(last) and last.teams < last.minimum {
    result.any(span => span.teams < span.minimum)
  }

  var found = List<Span>(), end = now
  for level in reverse levels {
    start = max(min(level.at, end), from)
    if found.last() is some(last) and (last.teams, last.minimum) == (level.teams, level.minimum) {
      found[found.size - 1].from = start
    } else if start < end or level.teams < level.minimum {
      found.push(Span { from: start, to: end, teams: level.teams, minimum: level.minimum })
    }

    if start == from { break }
    end = start
  }

  found.reversed()
}
