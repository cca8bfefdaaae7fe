// What the chief is shown before a change that would make sets overdue at once.
import calls
import extra/text_order
import ../share/readiness { Effect }
import ./calendar
import ./state { State }

pub data Impact { numbers: List<Text>, effect: Effect }

// `changed` is a copy of `db` with the chief's change. This is none if no set would become overdue.
pub fn of(db: State, take changed: State) -> Impact? {
  var numbers = calendar.late_sets(changed).map(late => Text(late.set.number))
  if numbers.is_empty() { return none }
  numbers.sort_by(number => text_order.sort_key(number))
  after = calendar.with_lapses(changed).stock().teams()
  Impact { numbers, effect: Effect { before: db.stock().teams(), after } }
}

// Only a service undoes it, so nothing becomes overdue but what the chief has confirmed.
pub fn check_shown(shown: Impact?, actual: Impact?) {
  if shown != actual {
    fail calls.invalid("What this would make overdue has changed since you saw it. Try it again.")
  }
}
