import test_tabs { css }
import server/scenarios { becomes_true, wait }
import ./brigade { record_repair, report, sign_off, start_work, teams, ten_fasers }
import ./busy_day { busy_day }
import ./main { play }

with scenarios, test_tabs

test "a plan adds up several repairs and services, and saves none" {
  play(() => {
    crew = busy_day()
    tab = crew.marek.open_tab("/what-if")
    tab.click("B-02")
    expect tab.is_visible("3 teams in this plan") and tab.is_focused("B-02")
    tab.click("B-05")
    tab.click("W-07")
    expect tab.is_visible("5 teams in this plan")
    tab.click("D-01")
    expect tab.is_visible("4 teams in this plan")
    expect tab.texts(css(".facts dd")) == ["3 teams", "B-02, B-05, and W-07", "D-01"]
    tab.click("W-07")
    expect tab.is_visible("3 teams in this plan")
    expect not tab.has_text(css(".team-count"), "wouldn't let")
    tab.click("Start over")
    tab.click("D-01")
    expect tab.is_visible("1 below the minimum of 3")
    expect tab.is_visible("The desk wouldn't let all of that minor work start.")
    expect teams(crew.chief) == 3
  })
}

test "a plan stays right when a part of it comes true" {
  play(() => {
    crew = busy_day()
    tab = crew.chief.open_tab("/what-if")
    tab.click("D-09")
    tab.click("D-04")
    sign_off(crew.marek, "D-09")
    expect becomes_true(5s, () => tab.texts(css(".facts dd")) == ["3 teams", "None", "D-04"])
    expect tab.is_visible("3 teams in this plan")
  })
}

test "a step that has come true leaves the plan for good, even if the page didn't see it" {
  play(() => {
    crew = ten_fasers()
    report(crew.rafal, "W-01", :unusable)
    start_work(crew.marek, "W-01")
    record_repair(crew.marek, "W-01")
    tab = crew.chief.open_tab("/what-if")
    tab.click("W-01")
    expect tab.is_visible("2 teams in this plan")

    tab.set_network(each(:ok, :offline))
    sign_off(crew.ola, "W-01")
    wait(5s)
    report(crew.rafal, "W-01", :unusable)
    tab.set_network(:ok)
    wait(1m)
    expect tab.texts(css(".facts dd")) == ["1 team", "None", "None"]
    expect tab.is_visible("1 team in this plan")
  })
}
