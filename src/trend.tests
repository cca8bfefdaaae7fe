import test_tabs { css }
import server/scenarios { TestClient, move_clock, set_disk_fault, wait }
import ./account { signed_in }
import ./cards
import ./brigade {
  brigade, fasers, minimum_is, newest_entries, record_repair, report, serviced_fasers, sign_off,
  start_work, teams, wait_until,
}
import ./breathing_set { BreathingSet }
import ./main { play }
import ./state { Model }

fn hour(count: Int) -> Moment { Moment.epoch() + 1h * count }

// Each is (hour, teams), and each span that's returned is (from, to, teams).
fn spans_in_hours(changes: [(Int, Int)], from: Int, now: Int) -> List<(Int, Int, Int)> {
  levels = changes.map(((at, teams)) => Level { at: hour(at), teams, minimum: 2 })
  spans(levels, hour(from), hour(now)).map(
    span => ((span.from - hour(0)).ms() / 1h.ms(), (span.to - hour(0)).ms() / 1h.ms(), span.teams)
  )
}

expect spans_in_hours([], 0, 9).is_empty()
expect spans_in_hours([(1, 3)], 5, 9) == [(5, 9, 3)]
expect spans_in_hours([(2, 2), (2, 3), (4, 3), (6, 2)], 0, 9) == [(2, 6, 3), (6, 9, 2)]
expect spans_in_hours([(2, 1), (2, 3), (4, 3), (6, 2)], 0, 9) == [(2, 2, 1), (2, 6, 3), (6, 9, 2)]

test "a clock that was set back gives no span that overlaps another or is in the future" {
  expect spans_in_hours([(1, 3), (6, 2), (4, 1), (20, 5)], 0, 9) == [(1, 4, 3), (4, 9, 1)]
}

test "the chart shows when the brigade was below its minimum" with scenarios, test_tabs {
  play(() => {
    crew = brigade(w70: 6, bg4: 0, minimum: 2)
    wait(5h)
    report(crew.rafal, "W-1", :unusable)
    start_work(crew.marek, "W-1")
    record_repair(crew.marek, "W-1")
    wait(2h)
    sign_off(crew.ola, "W-1")
    wait(3h)
    tab = crew.chief.open_tab("/log")
    expect tab.is_visible("Below the minimum for 2h in all.")
    dip = css("rect.below[height='1']")
    expect tab.attribute(dip, "x") is some("499" | "500") and tab.attribute(dip, "y") == "2"
    expect tab.count(css("rect.below[height='1'] + line + .minimum[y1='1'][y2='1']")) == 1
    expect tab.attribute(dip, "width") is some("200" | "201")
  })
}

test "a quiet fortnight is one span" with scenarios {
  play(() => {
    crew = brigade(w70: 6, bg4: 0, minimum: 2)
    wait(400h)
    [span] = crew.chief.send(Server.trend.recent()) else panic("there's more than one")
    expect span.teams == 2 and span.to - span.from == 336h
  })
}

fn caption(viewer: TestClient) -> Text {
  viewer.open_tab("/log").texts(css("figcaption p")).join("")
}

test "sets that are added together are one change, which needn't leave a shortfall"
    with scenarios, test_tabs {
  play(() => {
    crew = serviced_fasers()
    wait(1h)
    expect caption(crew.rafal) == "Never below the minimum."
  })
}

test "an entry from a fast clock doesn't hide the shortfall that follows it"
    with scenarios, test_tabs {
  play(() => {
    crew = serviced_fasers()
    move_clock(2h)
    report(crew.rafal, "W-09", :minor)
    move_clock(-2h)
    wait(10m)
    report(crew.rafal, "W-01", :unusable)
    wait(1h)
    expect caption(crew.rafal) == "Below the minimum for 1h in all."
  })
}

test "a shortfall that a fast clock dated in the future is less than a minute"
    with scenarios, test_tabs {
  play(() => {
    crew = serviced_fasers()
    move_clock(720h)
    wait(5s)
    move_clock(-720h)
    wait(1h)
    rafal = signed_in("Rafal")  // A session lasts 30 days.
    expect rafal.send(Server.cards.list()).all(it => it.status is :overdue)
    expect rafal.open_tab("/").is_visible("0 teams ready")
    expect caption(rafal) == "Below the minimum for less than a minute."
  })
}

test "so is one that's all there is, with the clock set back to before the first entry"
    with scenarios, test_tabs {
  play(() => {
    crew = serviced_fasers()
    report(crew.rafal, "W-01", :unusable)
    move_clock(-1h)
    expect caption(crew.rafal) == "Below the minimum for less than a minute."
  })
}

test "the chart shows a new day that a full disk keeps from being saved" with scenarios, test_tabs {
  play(() => {
    crew = serviced_fasers()
    wait_until("2027-03-05T22:00:00Z")
    set_disk_fault(:full)
    wait_until("2027-03-06T09:00:00Z")
    expect crew.rafal.open_tab("/").is_visible("1 team ready")
    expect caption(crew.rafal) == "Below the minimum for 10h in all."
    set_disk_fault(:ok)
    wait(5m)
    expect caption(crew.rafal) == "Below the minimum for 10h 5m in all."
  })
}

test "so too when many days go unsaved, whose lapses are then logged in turn"
    with scenarios, test_tabs {
  play(() => {
    crew = serviced_fasers()
    minimum_is(crew.chief, 1)
    wait_until("2027-03-05T22:00:00Z")
    set_disk_fault(:full)
    wait_until("2027-03-23T09:00:00Z")
    expect teams(crew.rafal) == 0 and caption(crew.rafal) == "Below the minimum for 10h in all."
    set_disk_fault(:ok)
    wait(5m)
    expect caption(crew.rafal) == "Below the minimum for 10h 5m in all."

    lapses = newest_entries(crew.rafal, 10)
    expect newest_entries(crew.rafal, 11)[0].starts_with("Team size or minimum set")
    for i, change in ["2>1", "1>1", "1>1", "1>1", "1>1", "1>0", "0>0", "0>0", "0>0", "0>0"] {
      (number, due) = (fasers(1, 10)[i], if i == 0 { 5 } else { 22 })
      expect lapses[i] == "Service overdue|{number}|It was due on {due} March 2027||{change}"
    }
  })
}

// ## Whatever the clock has done

type Teams = Int where 0 <= it <= 3
type Day = Int where 0 <= it <= 20

data Change { day: Day, teams: Teams, minimum: Teams }

fn day(number: Int) -> Moment { hour(24 * number) }

// The changes are in the order that they were written. The sets are as the last one left them.
fn chart_of(changes: [Change], today: Day) -> List<Span> {
  var db = State { team_size: 1, minimum: changes.last()?.minimum else 2 }
  db.models.insert("w70", Model { name: "W-70" })
  for n in 0..(changes.last()?.teams else 0) {
    db.sets.insert("{n}", BreathingSet { number: "W-{n}", model_id: "w70" })
  }

  for i, change in changes {
    db.log.insert(i.zero_pad(9), Entry {
      at: day(change.day),
      author_id: "",
      set_id: none,
      event: :policy_set,
      note: "",
      teams_before: 0,
      teams_after: change.teams,
      minimum: change.minimum,
    })
  }

  chart(db, day(today))
}

test "the chart agrees with a plain account of the log, in whatever order its times are" (
  changes: List<Change>,
  today: Day,
) {
  shown = chart_of(changes, today)
  expect shown.all(span => day(today - 14) <= span.from <= span.to <= day(today))
  for i in 1..shown.size { expect shown[i].from == shown[i - 1].to }

  // Each day has the teams of the last change that was written, of those that are dated by then.
  var was_below = false
  for number in today - 14..today {
    change = changes.last_where(it => it.day <= number)
    drawn = shown.first_where(span => span.from <= day(number) < span.to)
    expect (drawn?.teams, drawn?.minimum)
      == (change.map(it => Int(it.teams)), change.map(it => Int(it.minimum)))
    if change is some(it) and it.teams < it.minimum { was_below = true }
  }

  // A change that's undone at once was a shortfall too.
  for i, change in changes {
    if change.teams < change.minimum and changes[i..].all(it => it.day > today - 14) {
      was_below = true
    }
  }

  expect shown.any(span => span.teams < span.minimum) == was_below
}
