// "Enter last service", while other people change the sets behind it.
import test_tabs { BrowserTab, css }
import server/scenarios { TestClient, wait }
import ./brigade {
  card, date_sets, fasers, february, january, march, minimum_is, newest_entries, record_service,
  report, retire_and_return, serviced_fasers, set_address, sign_off, start_work,
}
import ./calendar { in_words }
import ./main { play }
import ./people { invited }

with scenarios, test_tabs

fn open_dialog(tab: BrowserTab, day: Str) {
  tab.click("Enter last service")
  tab.type(css("[name=day]"), day)
}

fn set_screen(chief: TestClient) -> BrowserTab { chief.open_tab(set_address(chief, "W-02")) }

// W-01 is due soon, so they're from W-02 on.
fn tick_ready_sets(chief: TestClient, count: Int) -> BrowserTab {
  tab = chief.open_tab("/sets")
  tab.type(css("[type=search]"), "Ready")
  wait(1s)
  for row in 1..=count { tab.click(css("tbody tr:nth-child({row}) input")) }
  tab
}

test "a date that another chief saves meanwhile is only replaced once it has been told" {
  play(() => {
    crew = serviced_fasers()
    other = invited("Ewa", :chief).0
    tab = if each(true, false) { tick_ready_sets(crew.chief, 1) } else { set_screen(crew.chief) }
    open_dialog(tab, "2027-03-01")
    date_sets(other, ["W-02"], february(8))
    wait(each(1m, 0s))
    tab.click("Save date")
    expect card(crew.rafal, "W-02").due_on == march(10)
    expect tab.texts(css(".form-error")) == [
      "Nothing was saved. The last service of W-02 has changed to 8 February 2027 since you saw it.",
    ]
    expect tab.value(css("[name=day]")) == "2027-03-01"

    tab.click("Save date")
    expect card(crew.rafal, "W-02").due_on == march(31)
    expect newest_entries(crew.rafal, 1)
      == ["Last service entered|W-02|From 8 February 2027 to 1 March 2027|Chief|2>2"]
  })
}

test "sets that were changed to the same date are named together" {
  play(() => {
    crew = serviced_fasers()
    other = invited("Ewa", :chief).0
    tab = crew.chief.open_tab("/sets")
    tab.click(css("thead input"))
    open_dialog(tab, "2027-03-01")
    date_sets(other, ["W-02", "W-04"], february(8))
    date_sets(other, ["W-03"], february(10))
    tab.click("Save date")
    expect tab.texts(css(".form-error")) == [
      "Nothing was saved. The last service of W-02, W-04 has changed to 8 February 2027 since you saw it. The last service of W-03 has changed to 10 February 2027 since you saw it.",
    ]

    tab.click("Save date")
    expect fasers(1, 10).all(number => card(crew.rafal, number).due_on == march(31))
  })
}

test "the dialog keeps its sets when a report takes one off the list behind it" {
  play(() => {
    crew = serviced_fasers()
    tab = tick_ready_sets(crew.chief, 9)
    open_dialog(tab, "2027-03-01")
    report(crew.rafal, "W-05", :minor)
    wait(1m)
    expect tab.texts(css("dialog h2")) == ["Enter the last service of 9 sets"]
    tab.click("Save date")
    expect tab.is_visible("Saved the last service of 9 sets.")
    expect fasers(2, 10).all(number => card(crew.rafal, number).due_on == march(31))
    expect card(crew.rafal, "W-01").due_on == march(5)
  })
}

test "a date that changes while the chief is confirming stops just that save" {
  play(() => {
    crew = serviced_fasers()
    other = invited("Ewa", :chief).0
    tab = set_screen(crew.chief)
    open_dialog(tab, "2027-01-20")
    tab.click("Save date")
    date_sets(other, ["W-02"], february(8))
    tab.click("Confirm")
    expect tab.has_text(css(".form-error"), "W-02 has changed to 8 February 2027")
    expect card(crew.rafal, "W-02").last_service == february(8)
    tab.click("Save date")
    tab.click("Confirm")
    expect card(crew.rafal, "W-02").last_service == january(20)
  })
}

test "a service that's signed in meanwhile is told of, and is never replaced" {
  play(() => {
    crew = serviced_fasers()
    minimum_is(crew.chief, 1)
    tab = if each(true, false) { tick_ready_sets(crew.chief, 2) } else { set_screen(crew.chief) }
    open_dialog(tab, "2027-02-25")
    start_work(crew.marek, "W-02")
    record_service(crew.marek, "W-02")
    sign_off(crew.ola, "W-02")
    wait(1m)
    for told in ["W-02 has changed to 1 March 2027", "W-02 has had a service signed in here"] {
      tab.click("Save date")
      expect tab.has_text(css(".form-error"), told)
    }

    expect ["W-02", "W-03"].map(it => card(crew.rafal, it).last_service)
      == [some(march(1)), february(20)]
  })
}

// ## Whatever happens while it's open

type Which = Int where 0 <= it <= 3
type DaysAgo = Int where 0 <= it <= 2

type Step =
  | enter_date(Which, DaysAgo)  // by another chief, from 20 February, which is the date at first
  | wear(Which)
  | retire_and_return(Which)
  | pass_a_minute
  | press_save

type Steps = List<Step> where it.size <= 10

// The dialog is for W-02, and from the list for W-03 and W-04 too, but never for W-05.
fn play_dialog(is_from_list: Bool, steps: [Step]) {
  play(() => {
    (crew, numbers) = (serviced_fasers(), fasers(2, 5))
    other = invited("Ewa", :chief).0
    ticked = if is_from_list { 3 } else { 1 }
    tab = if is_from_list { tick_ready_sets(crew.chief, ticked) } else { set_screen(crew.chief) }
    open_dialog(tab, "2027-03-01")

    var dates = List.filled(4, february(20)), untold = Set<Text>()
    for step in steps + [Step.press_save, :press_save] {
      match step {
        :enter_date(which, days_ago) => {
          day = february(20 - days_ago)
          date_sets(other, [numbers[which]], day)
          if which < ticked and day != dates[which] { untold.add(numbers[which]) }
          dates[which] = day
        }
        :wear(which) => report(crew.rafal, numbers[which], :minor)
        :retire_and_return(which) => retire_and_return(other, numbers[which])
        :pass_a_minute => wait(1m)
        :press_save => {
          tab.click("Save date")
          if untold.is_empty() { dates[..ticked].fill(march(1)) }
          expect numbers.map(it => card(other, it).last_service) == dates.map(day => some(day))
          if untold.is_empty() { return }

          message = tab.texts(css(".form-error")).join("")
          for which, number in numbers {
            after_number = message.cut_text(number).1
            expect (after_number is not none) == untold.has(number)
            if after_number is some(rest) {
              expect rest.cut('.').0.contains(in_words(dates[which]))
            }
          }

          untold.clear()
        }
      }
    }
  })
}

test "just the dialog's sets are dated, and never over a change that the chief wasn't told of" (
  is_from_list: Bool,
  steps: Steps,
) {
  set_time_limit(5m)
  play_dialog(is_from_list, steps)
}

test "that holds for several changes, for one that's undone, and for one after the refusal" {
  steps: List<Step> = each(
    [Step.enter_date(0, 1), :enter_date(1, 2), :enter_date(2, 1), :enter_date(3, 1)],
    [Step.enter_date(0, 1), :enter_date(0, 0), :pass_a_minute],
    [Step.enter_date(0, 1), :press_save, :enter_date(0, 2), :pass_a_minute],
  )
  play_dialog(each(true, false), steps)
}
