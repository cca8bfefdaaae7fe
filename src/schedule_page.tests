// The chief's intervals and dates, through the page.
import test_tabs { css }
import server/scenarios
import ./brigade {
  add_model, card, date_sets, february, interval_is, march, newest_entries, serviced_fasers,
  set_address, teams, ten_fasers,
}
import ./main { play }

with scenarios, test_tabs

test "the chief sets an interval within its limits, and removes it" {
  play(() => {
    tab = ten_fasers().chief.open_tab("/brigade")
    tab.click("Service interval of Faser W-70")
    for days in ["13", "731"] {
      tab.type("Days between services", days)
      tab.click("Save interval")
      expect tab.is_visible("Choose an interval from 14 to 730 days.")
    }

    tab.type("Days between services", "30")
    tab.click("Save interval")
    expect tab.texts(css(".models small")) == ["10 sets", "Service every 30 days"]
    tab.click("Service interval of Faser W-70")
    tab.type("Days between services", "")
    tab.click("Save interval")
    expect tab.texts(css(".models small")) == ["10 sets"]
  })
}

test "a set's screen shows both dates, and only the chief can enter one" {
  play(() => {
    crew = ten_fasers()
    address = set_address(crew.chief, "W-01")
    expect not crew.marek.open_tab(address).is_visible("Enter last service")
    interval_is(crew.chief, 30)
    tab = crew.chief.open_tab(address)
    expect tab.texts(css(".facts dd")) == ["No date", "No date"]
    tab.click("Enter last service")
    tab.type(css("[name=day]"), "2027-03-02")
    tab.click("Save date")
    expect tab.is_visible("A last service can't be in the future.")
    tab.type(css("[name=day]"), "2027-02-03")
    tab.click("Save date")
    expect tab.texts(css(".facts dd")) == ["Feb 3, 2027", "Mar 5, 2027"]
  })
}

test "the chief dates many sets at once from the list" {
  play(() => {
    crew = serviced_fasers()
    expect crew.marek.open_tab("/sets").count(css("table input")) == 0
    tab = crew.chief.open_tab("/sets")
    expect tab.is_disabled("Enter last service")
    tab.click(css("thead input"))
    tab.click("Enter last service")
    tab.type(css("[name=day]"), "2027-03-01")
    tab.click("Save date")
    expect tab.is_visible("Saved the last service of 10 sets.")
    expect tab.texts(css("td time")) == List.filled(10, Text("Mar 31, 2027"))
    expect tab.is_disabled("Enter last service")
  })
}

test "the list sorts by due date" {
  play(() => {
    crew = ten_fasers()
    interval_is(crew.chief, 30)
    for (number, day) in [("W-02", march(1)), ("W-05", february(20)), ("W-09", february(3))] {
      date_sets(crew.chief, [number], day)
    }

    tab = crew.rafal.open_tab("/sets")
    tab.click(css("th button", text: "Service due"))
    expect tab.texts(css(".row-link"))[..4] == ["W-09", "W-05", "W-02", "W-01"]
    expect tab.texts(css("td time")) == ["Mar 5, 2027", "Mar 22, 2027", "Mar 31, 2027"]
  })
}

test "the chief is shown what a shorter interval would do, and goes back or confirms" {
  play(() => {
    crew = serviced_fasers()
    logged = newest_entries(crew.rafal, 2)
    tab = crew.chief.open_tab("/brigade")
    tab.click("Service interval of Faser W-70")
    tab.type("Days between services", "20")
    tab.click("Save interval")
    expect tab.has_text(css("dialog.confirm"), "W-01 would be overdue at once. 2 → 1 team.")
    tab.click("Go back")
    expect newest_entries(crew.rafal, 2) == logged and card(crew.rafal, "W-02").due_on == march(22)
    expect tab.value("Days between services") == "20"

    tab.click("Save interval")
    tab.click("Confirm")
    expect teams(crew.rafal) == 1 and card(crew.rafal, "W-02").due_on == march(12)
    expect newest_entries(crew.rafal, 2) == [
      "Service interval set||Faser W-70, from 30 days to 20 days|Chief|2>2",
      "Service overdue|W-01|It was due on 23 February 2027|Chief|2>1",
    ]
  })
}

test "so too for an early date" {
  play(() => {
    crew = serviced_fasers()
    tab = crew.chief.open_tab("/sets")
    for row in [2, 3] { tab.click(css("tbody tr:nth-child({row}) input")) }
    tab.click("Enter last service")
    tab.type(css("[name=day]"), "2027-01-29")
    tab.click("Save date")
    expect tab.has_text(
      css("dialog.confirm"),
      "W-02 and W-03 would be overdue at once. 2 → 1 team.",
    )
    is_sure = each(true, false)
    tab.click(if is_sure { "Confirm" } else { "Go back" })
    expect (card(crew.rafal, "W-03").status is :overdue) == is_sure
  })
}

test "so too for another model, and moving the set back doesn't undo it" {
  play(() => {
    crew = serviced_fasers()
    add_model(crew.chief, "BG4")
    interval_is(crew.chief, 14, model: "BG4")
    tab = crew.chief.open_tab(set_address(crew.chief, "W-01"))
    tab.click("Correct its entry")
    tab.type("Model", "BG4")
    tab.click("Save")
    expect tab.has_text(css("dialog.confirm"), "W-01 would be overdue at once. 2 → 1 team.")
    tab.click("Confirm")
    tab.click("Correct its entry")
    tab.type("Model", "Faser W-70")
    tab.click("Save")
    expect newest_entries(crew.rafal, 3) == [
      "Entry corrected|W-01|From W-01 (Faser W-70) to W-01 (BG4)|Chief|2>1",
      "Service overdue|W-01|It was due on 17 February 2027|Chief|1>1",
      "Entry corrected|W-01|From W-01 (BG4) to W-01 (Faser W-70)|Chief|1>1",
    ]
  })
}
