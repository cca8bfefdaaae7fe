// "Take due sets", read back from the page.
import test_tabs { BrowserTab, css }
import extra/data_table { Query }
import server/scenarios { TestClient, becomes_true, wait }
import ./brigade {
  card, due_fasers, minimum_is, newest_entries, report, retire, start_work, wait_until,
}
import ./history
import ./main { play }

with scenarios, test_tabs

const button = "Take due sets: Faser W-70"

fn numbers(tab: BrowserTab) -> List<Text> { tab.texts(css(".due-sets strong")) }
fn teams_shown(tab: BrowserTab) -> List<Text> { tab.texts(css(".teams dd")) }
fn log_size(viewer: TestClient) -> Int { viewer.send(Server.history.search(Query {})).total }

test "only a mechanic has the button, and only at a rack with two or more due sets" {
  play(() => {
    crew = due_fasers()
    expect crew.marek.open_tab("/").texts(css(".rack > button")) == ["Take due sets"]
    for other in [copy crew.rafal, copy crew.chief] {
      expect other.open_tab("/").count(css(".rack > button")) == 0
    }

    expect not crew.marek.open_tab("/what-if").is_visible(button)
  })
}

test "a mechanic is shown the due sets, goes back, and then takes them" {
  play(() => {
    crew = due_fasers()
    (tab, entries) = (crew.marek.open_tab("/"), log_size(crew.rafal))
    tab.click(button)
    expect tab.is_visible("Take 3 sets of Faser W-70?")
    expect numbers(tab) == ["W-02", "W-01", "W-03"] and teams_shown(tab) == ["3 teams", "3 teams"]
    expect tab.texts(css(".due-sets .date"))
      == ["Due Mar 5, 2027", "Due Mar 8, 2027", "Due Mar 8, 2027"]
    tab.click("Go back")
    expect tab.count(css("dialog")) == 0 and log_size(crew.rafal) == entries

    tab.click(button)
    tab.click("Confirm")
    expect tab.is_visible("W-02, W-01, and W-03 are on your bench. Still 3 teams.")
    expect tab.texts(css("#bench h3")) == ["W-01", "W-02", "W-03"]
    expect tab.count(css("dialog")) == 0 and not tab.is_visible(button)
    expect log_size(crew.rafal) == entries + 3
  })
}

test "overdue and unusable sets are marked, and a lost team is shown before and after" {
  play(() => {
    crew = due_fasers()
    wait_until("2027-03-06T09:00:00Z")
    for number in ["W-03", "W-09"] { report(crew.rafal, number, :unusable) }
    report(crew.rafal, "W-10", :minor)
    tab = crew.marek.open_tab("/")
    tab.click(button)
    expect numbers(tab) == ["W-02", "W-01", "W-03", "W-04"]
    expect teams_shown(tab) == ["3 teams", "2 teams"]
    expect tab.texts(css(".due-sets .date"))[0] == "Overdue, was due Mar 5, 2027"
    expect tab.texts(css(".due-sets li:nth-child(3) .badge")) == ["Unusable"]
    tab.click("Confirm")
    expect tab.is_visible("W-02, W-01, W-03, and W-04 are on your bench. 3 → 2 teams.")
  })
}

test "if another mechanic takes one meanwhile, none is taken and the rest are shown afresh" {
  play(() => {
    crew = due_fasers()
    tab = crew.marek.open_tab("/")
    tab.click(button)
    crew.ola.open_tab("/").click("Take to bench: W-01")
    wait(5s)
    expect numbers(tab) == ["W-02", "W-01", "W-03"]
    tab.click("Confirm")
    expect tab.has_text(css("dialog .alert"), "Nothing was taken")
    expect numbers(tab) == ["W-02", "W-03"] and teams_shown(tab) == ["3 teams", "3 teams"]
    expect tab.is_visible("Take 2 sets of Faser W-70?") and tab.is_focused(css("dialog h2"))
    expect newest_entries(crew.rafal, 1) == ["Taken for minor work|W-01||Ola|3>3"]

    tab.click("Confirm")
    expect tab.is_visible("W-02 and W-03 are on your bench. Still 3 teams.")
    expect tab.texts(css("#bench .job strong")) == ["With Ola", "With Marek", "With Marek"]
  })
}

test "the button goes when one due set is left, which can still be taken by its own" {
  play(() => {
    crew = due_fasers()
    retire(crew.chief, "W-01")
    tab = crew.marek.open_tab("/")
    tab.click(button)
    expect numbers(tab) == ["W-02", "W-03"]
    tab.click("Go back")
    crew.ola.open_tab("/").click("Take to bench: W-03")
    expect becomes_true(5s, () => not tab.is_visible(button))
    tab.click("Take to bench: W-02")
    expect card(crew.rafal, "W-02").job?.mechanic == "Marek"
  })
}

test "a dialog that outlasts its button shows what's left, even if that's nothing" {
  play(() => {
    crew = due_fasers()
    tab = crew.marek.open_tab("/")
    tab.click(button)
    for number in ["W-01", "W-02"] { start_work(crew.ola, number) }
    wait(5s)
    tab.click("Confirm")
    expect tab.is_visible("Take 1 set of Faser W-70?") and numbers(tab) == ["W-03"]
    if each(true, false) {
      tab.click("Confirm")
      expect tab.is_visible("W-03 is on your bench. Still 3 teams.")
    } else {
      start_work(crew.ola, "W-03")
      tab.click("Confirm")
      expect tab.is_visible("No Faser W-70 is due any more") and not tab.is_visible("Confirm")
    }
  })
}

test "the sets that must wait are marked, and aren't among those that were taken" {
  play(() => {
    crew = due_fasers()
    minimum_is(crew.chief, 3)
    report(crew.rafal, "W-09", :unusable)
    wait_until("2027-03-02T09:00:00Z")
    tab = crew.marek.open_tab("/")
    tab.click(button)
    expect tab.is_visible("Take 2 sets of Faser W-70?") and numbers(tab).size == 4
    expect tab.texts(css(".due-sets .waiting strong")) == ["W-03", "W-04"]
    expect tab.texts(css(".due-sets .badge")) == ["Must wait", "Must wait"]
    expect tab.texts(css(".why")) == [
      "2 sets stay on the rack, since minor work can't leave fewer teams than the minimum of 3.",
    ]

    tab.click("Confirm")
    expect tab.is_visible("W-02 and W-01 are on your bench. Still 3 teams.")
    tab.click(button)
    expect tab.is_visible("The due sets of Faser W-70 must wait") and not tab.is_visible("Confirm")
    tab.click("Go back")
    expect tab.count(css("dialog")) == 0
  })
}

test "they're taken once, and the mechanic is told so, whatever the network does" {
  play(() => {
    crew = due_fasers()
    (tab, entries) = (crew.marek.open_tab("/"), log_size(crew.rafal))
    tab.click(button)
    tab.set_network(each(:lost_request(1), :lost_reply(1), :repeat(5s)))
    tab.click("Confirm")
    told = "W-02, W-01, and W-03 are on your bench. Still 3 teams."
    expect becomes_true(45s, () => tab.is_visible(told))
    wait(45s)
    expect tab.count(css("dialog")) == 0 and log_size(crew.rafal) == entries + 3
  })
}
