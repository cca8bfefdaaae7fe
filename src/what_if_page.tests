import test_tabs { BrowserTab, css }
import server/scenarios { becomes_true, wait }
import ./brigade {
  Brigade, brigade, card, record_repair, report, retire_and_return, sign_off, start_work, teams,
  ten_fasers,
}
import ./busy_day { busy_day }
import ./main { play }

with scenarios, test_tabs

test "a plan adds up several repairs and services, and saves none" {
  play(() => {
    crew = busy_day()
    tab = crew.marek.open_tab("/what-if")
    tab.click("B-02")
    expect tab.is_visible("3 teams in this plan") and tab.is_focused("B-02")
    tab.click("B-05")
    tab.click("W-07")
    expect tab.is_visible("5 teams in this plan")
    tab.click("D-01")
    expect tab.is_visible("4 teams in this plan")
    expect tab.texts(css(".facts dd")) == ["3 teams", "B-02, B-05, and W-07", "D-01"]
    tab.click("W-07")
    expect tab.is_visible("3 teams in this plan")
    expect not tab.has_text(css(".team-count"), "wouldn't let")
    tab.click("Start over")
    tab.click("D-01")
    expect tab.is_visible("1 below the minimum of 3")
    expect tab.is_visible("The desk wouldn't let all of that minor work start.")
    expect teams(crew.chief) == 3
  })
}

test "a plan stays right when a part of it comes true" {
  play(() => {
    crew = busy_day()
    tab = crew.chief.open_tab("/what-if")
    tab.click("D-09")
    tab.click("D-04")
    sign_off(crew.marek, "D-09")
    expect becomes_true(5s, () => tab.texts(css(".facts dd")) == ["3 teams", "None", "D-04"])
    expect tab.is_visible("3 teams in this plan")
  })
}

test "a step that has come true leaves the plan for good, even if the page didn't see it" {
  play(() => {
    crew = ten_fasers()
    report(crew.rafal, "W-01", :unusable)
    start_work(crew.marek, "W-01")
    record_repair(crew.marek, "W-01")
    tab = crew.chief.open_tab("/what-if")
    tab.click("W-01")
    expect tab.is_visible("2 teams in this plan")

    tab.set_network(each(:ok, :offline))
    sign_off(crew.ola, "W-01")
    wait(5s)
    report(crew.rafal, "W-01", :unusable)
    tab.set_network(:ok)
    wait(1m)
    expect tab.texts(css(".facts dd")) == ["1 team", "None", "None"]
    expect tab.is_visible("1 team in this plan")
  })
}

// ## Whatever becomes of a set in a plan

type Step =
  | press
  | report_minor
  | report_unusable
  | push_on  // Take it, record its repair or sign it in, whichever is next.
  | retire_and_return
  | lose_network  // It's back for the next press, and at the end.

type Steps = List<Step> where it.size <= 12

fn carry_out(crew: Brigade, step: Step) {
  match (step, card(crew.rafal, "W-1").status) {
    (:report_minor, _) => report(crew.rafal, "W-1", :minor)
    (:report_unusable, _) => report(crew.rafal, "W-1", :unusable)
    (:retire_and_return, _) => retire_and_return(crew.chief, "W-1")
    (:push_on, :on_bench) => record_repair(crew.marek, "W-1")
    (:push_on, :awaiting_check) => sign_off(crew.ola, "W-1")
    (:push_on, _) => start_work(crew.marek, "W-1")
    else => {}
  }
}

// `goal` is whether the plan would have the set count. It's none once that has come true.
fn expect_plan(tab: BrowserTab, goal: Bool?, counts: Bool) {
  tab.set_network(:ok)
  wait(1m)
  expect tab.texts(css(".facts dd"))[1..]
    == [if goal == true { "W-1" } else { "None" }, if goal == false { "W-1" } else { "None" }]
  expect tab.is_visible(
    if goal else counts { "1 team in this plan" } else { "0 teams in this plan" }
  )
}

fn play_plan(steps: [Step]) {
  play(() => {
    crew = brigade(w70: 3, bg4: 0, minimum: 0)
    tab = crew.chief.open_tab("/what-if")
    var goal: Bool? = none, counts = true
    for step in steps {
      if step is :lose_network { tab.set_network(:offline) }
      if step is :press {
        expect_plan(tab, goal, counts)
        tab.click("W-1")
        goal = if goal is none { not counts } else { none }
      }

      carry_out(crew, step)
      counts = card(crew.rafal, "W-1").status.counts
      if goal == counts { goal = none }
    }

    expect_plan(tab, goal, counts)
  })
}

test "a step is in the plan from when it's pressed until it first comes true" (steps: Steps) {
  set_time_limit(5m)
  play_plan(steps)
}

// Generated steps seldom carry a set all the way round.
test "that holds wherever in a repair the set is pressed, or breaks down again" {
  set_time_limit(5m)
  var steps: List<Step> = [:report_unusable, :push_on, :push_on, :push_on]
  steps.insert(each(3, 4), each(Step.report_minor, :report_unusable, :retire_and_return))
  at = each(0, 2)
  play_plan(steps[..at] + [Step.press, :lose_network] + steps[at..])
}
