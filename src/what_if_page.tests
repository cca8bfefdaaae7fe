import test_tabs { css }
import server/scenarios { becomes_true }
import ./brigade { sign_off, teams }
import ./busy_day { busy_day }
import ./main { play }

with scenarios, test_tabs

test "a plan adds up several repairs and services, and saves none" {
  play(() => {
    crew = busy_day()
    tab = crew.marek.open_tab("/what-if")
    tab.click("B-02")
    expect tab.is_visible("3 teams in this plan") and tab.is_focused("B-02")
    tab.click("B-05")
    tab.click("W-07")
    expect tab.is_visible("5 teams in this plan")
    tab.click("D-01")
    expect tab.is_visible("4 teams in this plan")
    expect tab.texts(css(".facts dd")) == ["3 teams", "B-02, B-05, and W-07", "D-01"]
    tab.click("W-07")
    expect tab.is_visible("3 teams in this plan")
    expect not tab.has_text(css(".team-count"), "wouldn't let")
    tab.click("Start over")
    tab.click("D-01")
    expect tab.is_visible("1 below the minimum of 3")
    expect tab.is_visible("The desk wouldn't let all of that minor work start.")
    expect teams(crew.chief) == 3
  })
}

test "a plan stays right when a part of it comes true" {
  play(() => {
    crew = busy_day()
    tab = crew.chief.open_tab("/what-if")
    tab.click("D-09")
    tab.click("D-04")
    sign_off(crew.marek, "D-09")
    expect becomes_true(5s, () => tab.texts(css(".facts dd")) == ["3 teams", "None", "D-04"])
    expect tab.is_visible("3 teams in this plan")
  })
}
