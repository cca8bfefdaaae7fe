// The teams for today and the days to come, if no more work is done.
import time { Date }
import extra/text_order
import server/backend { Now, User }
import ./calendar
import ./state { State }

const last_day = 30

pub data Forecast { minimum: Int, days: List<DayAhead>, shortfall: Shortfall? }

// `stopping` has the sets that count on the day before, and don't on this one.
pub data DayAhead { key day: Date, teams: Int, stopping: List<SetName> }
pub data SetName { key id: Text, number: Text }

// The first day below the minimum, and all the sets that have run out by then.
pub data Shortfall { day: Date, teams: Int, numbers: List<Text> }

export query ahead(_user: User, db: State, now: Now) -> Forecast {
  forecast(calendar.as_of(db, now))
}

// A set that counts today. `days_left` is 0 on its due date, and none if it has no such date.
data Counting { name: SetName, model_id: Text, days_left: Int? }

pub fn forecast(db: State) -> Forecast {
  counting = db.sets.all().to_list().filter(row => row.1.counts()).map(((id, set)) => Counting {
    name: SetName { id, number: set.number },
    model_id: set.model_id,
    days_left: db.due_on(set).map(due => time.days_between(db.today, due)),
  })

  racks = db.models.all().keys().map(id => counting.filter(it => it.model_id == id))
  days = List.filled_by(last_day + 1, n => DayAhead {
    day: db.today.plus_days(n) else panic("the clock isn't at the end of time"),
    teams: racks.sum(rack => rack.count(it => it.lasts(n)) / db.team_size),
    stopping: counting
      .filter(it => it.days_left == n - 1)
      .map(it => it.name)
      .sorted_by(name => text_order.sort_key(name.number)),
  })

  Forecast { minimum: db.minimum, days, shortfall: shortfall(days, db.minimum) }
}

fn Counting.lasts(self, days: Int) -> Bool { @days_left is not some(left) or left >= days }

// If the brigade is below the minimum today, the desk already says so.
fn shortfall(days: [DayAhead], minimum: Int) -> Shortfall? {
  first = try days.find_where(it => it.teams < minimum)
  if first == 0 { return none }
  numbers = days[..first + 1].flat_map(it => it.stopping.map(name => name.number))
  Shortfall { day: days[first].day, teams: days[first].teams, numbers }
}
