// The teams for today and the days to come, if no more work is done.
import time { Date }
import extra/text_order
import server/backend { Now, User }
import ./breathing_set { BreathingSet }
import ./brief { lasting_sets, teams_on }
import ./calendar
import ./state { State }

const last_day = 30

pub data Forecast { minimum: Int, days: List<DayAhead>, shortfall: Shortfall? }

// `stopping` has the sets that count on the day before, and don't on this one.
pub data DayAhead { key day: Date, teams: Int, stopping: List<SetName> }
pub data SetName { key id: Text, number: Text }

// The first day below the minimum, and all the sets that have run out by then.
pub data Shortfall { day: Date, teams: Int, numbers: List<Text> }

export query ahead(_user: User, db: State, now: Now) -> Forecast {
  claim succeeds and result.days.size == 31
  claim succeeds and every n, it in result.days {
    time.days_between(calendar.day_of(now), it.day) == n and it.teams == teams_on(db, it.day)
  }

  forecast(calendar.as_of(db, now))
}

// A set that counts today. `days_left` is 0 on its due date, and none if it has no such date.
data Counting { name: SetName, days_left: Int? }

pub fn forecast(db: State) -> Forecast {
  claim result.days.size == 31
  claim every n, it in result.days {
    time.days_between(db.today, it.day) == n and it.teams == teams_on(db, it.day)
  }

  rows = db.sets.all().to_list()
  racks = db.models.all().to_list().map(model => rack(db, rows, model.0))
  prove every i, model in db.models.entries() { is_rack_of(db, model.0, racks[i]) }
  days = List.filled_by(last_day + 1, n => day_ahead(db, racks, n))
  Forecast { minimum: db.minimum, days, shortfall: shortfall(days, db.minimum) }
}

spec fn is_rack_of(db: State, model_id: Text, sets: [Counting]) -> Bool {
  every day: Date {
    sets.count(it => it.lasts(time.days_between(db.today, day))) == lasting_sets(db, model_id, day)
  }
}

fn rack(db: State, rows: [(Text, BreathingSet)], model_id: Text) -> List<Counting> {
  proved require identical(rows, db.sets.entries())
  claim is_rack_of(db, model_id, result)

  var sets = List<Counting>()
  for done, (id, set) in rows {
    invariant every day: Date {
      sets.count(it => it.lasts(time.days_between(db.today, day)))
        == rows[..done].count(row => row.1.model_id == model_id and brief.lasts(db, row.1, day))
    }

    if set.model_id != model_id or not set.counts() { continue }
    days_left = calendar.due_on(db, set).map(due => time.days_between(db.today, due))
    sets.push(Counting { name: SetName { id, number: set.number }, days_left })
  }

  sets
}

fn day_ahead(db: State, racks: [List<Counting>], n: Int) -> DayAhead {
  proved require racks.size == db.models.entries().size
  proved require every i, model in db.models.entries() { is_rack_of(db, model.0, racks[i]) }
  claim time.days_between(db.today, result.day) == n and result.teams == teams_on(db, result.day)

  day = db.today.plus_days(n) else panic("the clock isn't at the end of time")
  var teams = 0, stopping = List<SetName>()
  for done, sets in racks {
    invariant teams
      == db.models.entries()[..done].sum(model => lasting_sets(db, model.0, day) / db.team_size)

    teams += sets.count(it => it.lasts(n)) / db.team_size
    stopping.append(sets.filter(it => it.days_left == n - 1).map(it => it.name))
  }

  DayAhead { day, teams, stopping: stopping.sorted_by(name => text_order.sort_key(name.number)) }
}

fn Counting.lasts(self, days: Int) -> Bool { @days_left is not some(left) or left >= days }

// If the brigade is below the minimum today, the desk already says so.
fn shortfall(days: [DayAhead], minimum: Int) -> Shortfall? {
  claim if days.size > 0 and days[0].teams >= minimum {
    (result is none) == days.all(it => it.teams >= minimum)
  }

  claim if result is some(found) {
    any n, it in days {
      it.day == found.day
        and it.teams < minimum
        and days[..n].all(earlier => earlier.teams >= minimum)
    }
  }

  first = try days.find_where(it => it.teams < minimum)
  if first == 0 { return none }
  numbers = days[..first + 1].flat_map(it => it.stopping.map(name => name.number))
  Shortfall { day: days[first].day, teams: days[first].teams, numbers }
}
