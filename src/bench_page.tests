// The mechanics' work, through the page.
import test_tabs { css }
import server/scenarios { becomes_true, wait }
import ./brigade {
  brigade, card, minimum_is, newest_entries, record_repair, report, serviced_fasers, set_address,
  sign_off, start_work, take_over, teams,
}
import ./main { play }
import ./people { invited }

with scenarios, test_tabs

test "one mechanic repairs a set, and only the other is offered its signing in" {
  play(() => {
    crew = brigade(w70: 3, bg4: 0, minimum: 1)
    report(crew.rafal, "W-1", :unusable, "Torn bag")
    report(crew.rafal, "W-1", :minor, "Stiff latch")
    (marek, ola) = (crew.marek.open_tab("/"), crew.ola.open_tab("/"))
    marek.click("Take to bench: W-1")
    expect marek.is_visible("W-1 is on your bench. Still 0 teams.")
    marek.click("Record repair: W-1")
    marek.click("Torn bag (unusable)")
    marek.type("What did you do?", "New bag")
    marek.click("Ready for sign-off")
    expect marek.texts(css("#checks button")) == ["Reopen"]

    expect becomes_true(5s, () => ola.texts(css("#checks button")) == ["Send back", "Sign back in"])
    expect ola.texts(css("#checks .fixed p")) == ["Torn bag"]
    ola.click("Sign back in: W-1")
    ola.click("I've checked it")
    expect ola.is_visible("W-1 is signed in. 0 → 1 team.")
    expect ola.texts(css("#minor .defects p")) == ["Stiff latch"]
    expect ola.is_visible("Must wait") and ola.count(css(".work button")) == 0
  })
}

test "a repair is sent back with its reason, and taken over" {
  play(() => {
    crew = brigade(w70: 3, bg4: 0, minimum: 0)
    start_work(crew.marek, "W-1")
    record_repair(crew.marek, "W-1")
    _ = invited("Piotr", :mechanic)
    tab = crew.ola.open_tab("/")
    tab.click("Send back: W-1")
    tab.type("What still needs doing?", "It fails the leak test")
    tab.click("Send it back")
    expect tab.is_visible("Sent back: It fails the leak test")
    tab.click("Take over: W-1")
    tab.click("Take it over")
    expect tab.is_visible("Also worked on by Marek") and tab.is_visible("Record repair: W-1")
  })
}

test "a job that's handed to and fro names each earlier mechanic once, but not its holder" {
  play(() => {
    crew = serviced_fasers()
    minimum_is(crew.chief, 1)
    _ = invited("Piotr", :mechanic)
    start_work(crew.marek, "W-01")
    for mechanic in [copy crew.ola, copy crew.marek, copy crew.ola] { take_over(mechanic, "W-01") }
    tab = crew.rafal.open_tab("/")
    expect tab.texts(css("#bench .job strong")) == ["With Ola"]
    expect tab.texts(css("#bench .job > small")) == ["Also worked on by Marek"]
  })
}

test "a signer is warned if the set will still be unusable" {
  play(() => {
    crew = brigade(w70: 3, bg4: 0, minimum: 0)
    start_work(crew.marek, "W-1")
    record_repair(crew.marek, "W-1")
    report(crew.rafal, "W-1", :unusable)
    tab = crew.ola.open_tab("/")
    tab.click("Sign back in: W-1")
    expect tab.has_text(css("dialog"), "It's still unusable, and won't count.")
  })
}

test "of two mechanics who both see that a job can start, the slower is told why it can't" {
  play(() => {
    crew = brigade(w70: 3, bg4: 3, minimum: 1)
    report(crew.rafal, "W-1", :minor)
    report(crew.rafal, "D-1", :minor)
    (marek, ola) = (crew.marek.open_tab("/"), crew.ola.open_tab("/"))
    expect ola.texts(css("#minor .effect")) == ["2 → 1 team", "2 → 1 team"]
    ola.set_network(:late_request(2s))
    ola.click("Take to bench: D-1")
    expect ola.is_visible("BG4 has no spare, so this leaves 1 team until it's signed back in.")
    ola.click("Take it")
    marek.click("Take to bench: W-1")
    marek.click("Take it")
    refusal = "D-1 must wait. Taking it would leave 0 teams, and the chief's minimum is 1."
    expect becomes_true(10s, () => ola.has_text(css("body"), refusal))
    expect teams(crew.chief) == 1
  })
}

test "a report that comes while a repair is being written up stops it once" {
  play(() => {
    crew = brigade(w70: 3, bg4: 0, minimum: 0)
    start_work(crew.marek, "W-1")
    tab = crew.marek.open_tab("/")
    tab.click("Record repair: W-1")
    tab.type("What did you do?", "Yearly service")
    report(crew.rafal, "W-1", :unusable, "Torn bag")
    wait(5s)
    tab.click("Ready for sign-off")
    expect card(crew.chief, "W-1").status is :on_bench and tab.is_visible("Torn bag (unusable)")
    tab.click("Ready for sign-off")
    expect card(crew.chief, "W-1").job?.work == "Yearly service"
  })
}

test "a rescuer and the chief are offered no bench work" {
  play(() => {
    crew = brigade(w70: 6, bg4: 0, minimum: 0)
    report(crew.rafal, "W-1", :unusable)
    for number in ["W-2", "W-3"] { start_work(crew.marek, number) }
    record_repair(crew.marek, "W-3")
    for other in [copy crew.rafal, copy crew.chief] {
      tab = other.open_tab("/")
      expect tab.count(css(".work h3")) == 3 and tab.count(css(".work button")) == 0
    }
  })
}

test "a question about a set is withdrawn if another mechanic takes it meanwhile" {
  play(() => {
    crew = brigade(w70: 3, bg4: 0, minimum: 0)
    report(crew.rafal, "W-1", :minor)
    tab = crew.ola.open_tab("/")
    tab.click("Take to bench: W-1")
    expect tab.is_visible("Take it")
    start_work(crew.marek, "W-1")
    expect becomes_true(5s, () => tab.is_visible("With Marek"))
    expect not tab.is_visible("Take it")
  })
}

test "a record includes the periodic service only if it's ticked, and the signer is shown that" {
  play(() => {
    crew = brigade(w70: 3, bg4: 0, minimum: 0)
    start_work(crew.marek, "W-1")
    (marek, is_service) = (crew.marek.open_tab("/"), each(true, false))
    marek.click("Record repair: W-1")
    if is_service { marek.click("This included the periodic service") }
    marek.type("What did you do?", "New filter")
    marek.click("Ready for sign-off")

    ola = crew.ola.open_tab("/")
    expect ola.is_visible("Includes the periodic service · Mar 1, 2027") == is_service
    ola.click("Sign back in: W-1")
    expect ola.has_text(css("dialog"), "checked the periodic service of Mar 1, 2027.") == is_service
    ola.click("I've checked it")

    chief = crew.chief.open_tab(set_address(crew.chief, "W-1"))
    expect chief.is_visible("Periodic service signed in") == is_service
    expect chief.is_visible("Enter last service") != is_service
  })
}

test "one record can hold a repair and the periodic service, and its entry names both" {
  play(() => {
    crew = serviced_fasers()
    minimum_is(crew.chief, 1)
    report(crew.rafal, "W-01", :minor, "Stiff latch")
    start_work(crew.marek, "W-01")
    tab = crew.marek.open_tab(set_address(crew.marek, "W-01"))
    tab.click("Record repair: W-01")
    tab.click("Stiff latch (due for attention)")
    tab.click("This included the periodic service")
    tab.type("What did you do?", "New latch and filter")
    tab.click("Ready for sign-off")
    sign_off(crew.ola, "W-01")
    expect newest_entries(crew.rafal, 1)
      == ["Periodic service signed in|W-01|Serviced on 1 March 2027. Closed: Stiff latch|Ola|1>2"]
    tab.reload()
    expect tab.texts(css("h1 .badge")) == ["Ready"]
    expect tab.texts(css(".facts dd")) == ["Mar 1, 2027", "Mar 31, 2027"]
  })
}
