import test_tabs { css }
import server/scenarios { wait }
import ./brigade { brigade, record_repair, report, sign_off, start_work }
import ./main { play }

fn hour(count: Int) -> Moment { Moment.epoch() + 1h * count }

// Each is (hour, teams), and each span that's returned is (from, to, teams).
fn spans_in_hours(changes: [(Int, Int)], from: Int, now: Int) -> List<(Int, Int, Int)> {
  entries = changes.map(((at, teams)) => Entry {
    at: hour(at),
    author_id: "",
    set_id: none,
    event: :added,
    note: "",
    teams_before: 0,
    teams_after: teams,
    minimum: 2,
  })

  spans(entries, hour(from), hour(now)).map(
    span => ((span.from - hour(0)).ms() / 1h.ms(), (span.to - hour(0)).ms() / 1h.ms(), span.teams)
  )
}

expect spans_in_hours([], 0, 9).is_empty()
expect spans_in_hours([(1, 3)], 5, 9) == [(5, 9, 3)]
expect spans_in_hours([(2, 1), (2, 3), (4, 3), (6, 2)], 0, 9) == [(2, 6, 3), (6, 9, 2)]

test "a clock that was set back gives no span that overlaps another or is in the future" {
  expect spans_in_hours([(1, 3), (6, 2), (4, 1), (20, 5)], 0, 9) == [(1, 6, 3), (6, 9, 1)]
}

test "the chart shows when the brigade was below its minimum" with scenarios, test_tabs {
  play(() => {
    crew = brigade(w70: 6, bg4: 0, minimum: 2)
    wait(5h)
    report(crew.rafal, "W-1", :unusable)
    start_work(crew.marek, "W-1")
    record_repair(crew.marek, "W-1")
    wait(2h)
    sign_off(crew.ola, "W-1")
    wait(3h)
    tab = crew.chief.open_tab("/log")
    expect tab.is_visible("Below the minimum for 2h in all.")
    dip = css("rect.below[height='1']")
    expect tab.attribute(dip, "x") is some("499" | "500") and tab.attribute(dip, "y") == "2"
    expect tab.count(css("rect.below[height='1'] + line + .minimum[y1='1'][y2='1']")) == 1
    expect tab.attribute(dip, "width") is some("200" | "201")
  })
}

test "a quiet fortnight is one span" with scenarios {
  play(() => {
    crew = brigade(w70: 6, bg4: 0, minimum: 2)
    wait(400h)
    [span] = crew.chief.send(Server.trend.recent()) else panic("there's more than one")
    expect span.teams == 2 and span.to - span.from == 336h
  })
}
