// The chief's intervals and dates, through the page.
import test_tabs { css }
import server/scenarios
import ./brigade { card, date_sets, interval_is, march, serviced_fasers, ten_fasers }
import ./main { play }

with scenarios, test_tabs

test "the chief sets an interval within its limits, and removes it" {
  play(() => {
    tab = ten_fasers().chief.open_tab("/brigade")
    tab.click("Service interval of Faser W-70")
    for days in ["13", "731"] {
      tab.type("Days between services", days)
      tab.click("Save interval")
      expect tab.is_visible("Choose an interval from 14 to 730 days.")
    }

    tab.type("Days between services", "30")
    tab.click("Save interval")
    expect tab.texts(css(".models small")) == ["10 sets, serviced every 30 days"]
    tab.click("Service interval of Faser W-70")
    tab.type("Days between services", "")
    tab.click("Save interval")
    expect tab.texts(css(".models small")) == ["10 sets"]
  })
}

test "a set's screen shows both dates, and only the chief can enter one" {
  play(() => {
    crew = ten_fasers()
    address = "/sets/{card(crew.chief, "W-01").id}"
    expect not crew.marek.open_tab(address).is_visible("Enter last service")
    interval_is(crew.chief, 30)
    tab = crew.chief.open_tab(address)
    expect tab.texts(css(".facts dd")) == ["No date", "No date"]
    tab.click("Enter last service")
    tab.type(css("[name=day]"), "2027-03-02")
    tab.click("Save date")
    expect tab.is_visible("A last service can't be in the future.")
    tab.type(css("[name=day]"), "2027-02-03")
    tab.click("Save date")
    expect tab.texts(css(".facts dd")) == ["Feb 3, 2027", "Mar 5, 2027"]
  })
}

test "the chief dates many sets at once from the list" {
  play(() => {
    crew = serviced_fasers()
    expect crew.marek.open_tab("/sets").count(css("table input")) == 0
    tab = crew.chief.open_tab("/sets")
    expect tab.is_disabled("Enter last service")
    tab.click(css("thead input"))
    tab.click("Enter last service")
    tab.type(css("[name=day]"), "2027-03-01")
    tab.click("Save date")
    expect tab.is_visible("Saved the last service of 10 sets.")
    expect tab.texts(css("td time")) == List.filled(10, Text("Mar 31, 2027"))
    expect tab.is_disabled("Enter last service")
  })
}

test "the list sorts by due date" {
  play(() => {
    crew = ten_fasers()
    interval_is(crew.chief, 30)
    for (number, day) in [("W-02", 1), ("W-05", -8), ("W-09", -25)] {
      date_sets(crew.chief, [number], march(day))
    }

    tab = crew.rafal.open_tab("/sets")
    tab.click(css("th button", text: "Service due"))
    expect tab.texts(css(".row-link"))[..4] == ["W-09", "W-05", "W-02", "W-01"]
    expect tab.texts(css("td time")) == ["Mar 5, 2027", "Mar 22, 2027", "Mar 31, 2027"]
  })
}
