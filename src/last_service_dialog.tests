// "Enter last service", while other people change the sets behind it.
import test_tabs { BrowserTab, css }
import server/scenarios { TestClient, wait }
import ./brigade { card, date_sets, fasers, march, newest_entries, report, serviced_fasers }
import ./main { play }
import ./people { invited }

with scenarios, test_tabs

fn open_dialog(tab: BrowserTab, day: Str) {
  tab.click("Enter last service")
  tab.type(css("[name=day]"), day)
}

// It's for W-02, from the list of sets or from its own screen.
fn dialog_for_one(chief: TestClient, is_from_list: Bool) -> BrowserTab {
  tab = chief.open_tab(if is_from_list { "/sets" } else { "/sets/{card(chief, "W-02").id}" })
  if is_from_list { tab.click(css("tbody tr:nth-child(2) input")) }
  open_dialog(tab, "2027-03-01")
  tab
}

// W-01 is due soon, so that leaves nine.
fn tick_ready_sets(chief: TestClient) -> BrowserTab {
  tab = chief.open_tab("/sets")
  tab.type(css("[type=search]"), "Ready")
  wait(1s)
  tab.click(css("thead input"))
  tab
}

test "a date that another chief saves meanwhile is only replaced once it has been told" {
  play(() => {
    crew = serviced_fasers()
    other = invited("Ewa", :chief).0
    tab = dialog_for_one(crew.chief, each(true, false))
    date_sets(other, ["W-02"], march(-20))
    wait(each(1m, 0s))
    tab.click("Save date")
    expect card(crew.rafal, "W-02").due_on == march(10)
    expect tab.texts(css(".form-error"))
      == ["The last service of W-02 has changed to 8 February 2027 since you saw it."]
    expect tab.value(css("[name=day]")) == "2027-03-01"

    tab.click("Save date")
    expect card(crew.rafal, "W-02").due_on == march(31)
    expect newest_entries(crew.rafal, 1)
      == ["Last service entered|W-02|From 8 February 2027 to 1 March 2027|Chief|2>2"]
  })
}

test "the dialog keeps its sets when a report takes one off the list behind it" {
  play(() => {
    crew = serviced_fasers()
    tab = tick_ready_sets(crew.chief)
    open_dialog(tab, "2027-03-01")
    report(crew.rafal, "W-05", :minor)
    wait(1m)
    expect tab.texts(css("dialog h2")) == ["Enter the last service of 9 sets"]
    tab.click("Save date")
    expect tab.is_visible("Saved the last service of 9 sets.")
    expect fasers(2, 10).all(number => card(crew.rafal, number).due_on == march(31))
    expect card(crew.rafal, "W-01").due_on == march(5)
  })
}
