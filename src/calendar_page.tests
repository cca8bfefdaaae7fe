// What the page shows of sets that are due soon, overdue or without a date.
import test_tabs { css }
import server/scenarios { becomes_true, move_clock, wait }
import ./brigade {
  add_model, add_sets, brigade, card, date_sets, interval_is, make_due, march, minimum_is,
  record_repair, record_service, report, restore, retire, serviced_fasers, sign_off, start_work,
  time_until, wait_until,
}
import ./main { play }

with scenarios, test_tabs

test "a set is a minor job from seven days before its date, and waits like any other" {
  play(() => {
    crew = serviced_fasers()
    var tab = crew.marek.open_tab("/")
    expect tab.texts(css("#minor h3")) == ["W-01"] and tab.is_visible("Must wait")
    expect tab.texts(css("#minor .service")) == ["Service due · It counts through Mar 5, 2027"]
    expect start_work(crew.marek, "W-01") fails e and e.message.contains("must wait")

    add_sets(crew.chief, "W-11")
    expect becomes_true(1s, () => tab.is_visible("Take to bench: W-01"))
    expect tab.texts(css("#undated a")) == ["W-11"] and tab.is_visible("W-11: Ready")
    tab.close()

    wait_until("2027-03-14T22:59:00Z")
    tab = crew.marek.open_tab("/")
    expect tab.count(css("#minor h3")) == 0
    wait_until("2027-03-14T23:00:00Z")
    expect becomes_true(1s, () => tab.texts(css("#minor h3")).first() == "W-02")
  })
}

test "only a set in service whose model has an interval is listed for having no date" {
  play(() => {
    crew = brigade(w70: 3, bg4: 1, minimum: 0)
    expect not crew.rafal.open_tab("/").has_text(css("main"), "No service date")
    interval_is(crew.chief, 30, model: "W-70")
    date_sets(crew.chief, ["W-1"], march(1))
    retire(crew.chief, "W-2")
    expect crew.rafal.open_tab("/").texts(css("#undated a")) == ["W-3"]
  })
}

test "in each group of minor jobs, those that are due soon come first, earliest date first" {
  play(() => {
    crew = brigade(w70: 4, bg4: 3, minimum: each(0, 2))
    for model in ["W-70", "BG4"] { interval_is(crew.chief, 30, model: model) }
    for number in ["D-1", "W-1", "W-2"] { report(crew.rafal, number, :minor) }
    for (number, due) in [("W-1", 9), ("W-2", 8), ("W-3", 3), ("D-2", 2), ("D-3", 1)] {
      make_due(crew.chief, [number], march(due))
    }

    expect crew.rafal.open_tab("/").texts(css("#minor h3"))
      == ["W-3", "W-2", "W-1", "D-3", "D-2", "D-1"]
  })
}

test "minor jobs that must wait are one group, whether or not they'd cost a team" {
  play(() => {
    crew = serviced_fasers()
    add_sets(crew.chief, "W-11")
    add_model(crew.chief, "BG 4")
    add_sets(crew.chief, "D-01..D-05", model: "BG 4")
    interval_is(crew.chief, 30, model: "BG 4")
    make_due(crew.chief, ["D-01"], march(1))
    report(crew.rafal, "W-09", :minor)
    for (minimum, listed, waiting) in [
      (4, "D-01 W-01 W-09", "D-01 W-01 W-09"),
      (3, "W-01 W-09 D-01", "D-01"),
      (2, "W-01 W-09 D-01", ""),
    ] {
      minimum_is(crew.chief, minimum)
      tab = crew.marek.open_tab("/")
      expect tab.is_visible("3 teams ready") and tab.texts(css("#minor h3")).join(" ") == listed
      expect tab.texts(css("#minor .waiting h3")).join(" ") == waiting
    }
  })
}

test "an open desk follows a set into being overdue" {
  play(() => {
    crew = serviced_fasers()
    wait_until("2027-03-05T22:59:00Z")
    tab = crew.rafal.open_tab("/")
    expect tab.is_visible("2 teams ready")
    wait_until("2027-03-05T23:00:00Z")
    expect becomes_true(1s, () => tab.is_visible("1 team ready"))
    expect tab.texts(css(".away .tile small")) == ["Service overdue"]
    expect tab.texts(css("#repairs .service")) == ["Service overdue · It was due on Mar 5, 2027"]
    expect tab.texts(css("#repairs .note")) == ["Completes a team."]
    tab.click("W-01: Service overdue")
    expect tab.texts(css("h1 .badge")) == ["Service overdue"]
    expect tab.texts(css(".history small"))[0].starts_with("Mar ")
  })
}

test "a set on the bench is marked overdue too, and work that isn't a service leaves it so" {
  play(() => {
    crew = serviced_fasers()
    minimum_is(crew.chief, 1)
    start_work(crew.marek, "W-01")
    wait_until("2027-03-06T09:00:00Z")
    record_repair(crew.marek, "W-01")
    tab = crew.ola.open_tab("/")
    expect tab.is_visible("W-01: Awaiting sign-off, Service overdue")
    expect tab.texts(css("#checks .effect")) == ["Still 1 team"]
    tab.click("Sign back in: W-01")
    expect tab.has_text(css("dialog"), "Its service will be overdue, so it won't count.")
    tab.visit("/sets")
    expect tab.texts(css("tbody tr:first-child .badge")) == ["Awaiting sign-off", "Service overdue"]
    expect tab.texts(css("tbody td"))[5] == "It won't count once it's signed in"
    tab.click("W-01")
    expect tab.texts(css(".standing"))
      == ["This work leaves its service overdue, so it won't count once it's signed in."]
  })
}

test "an overdue set that's reported unusable has both badges, on each screen" {
  play(() => {
    crew = serviced_fasers()
    wait_until("2027-03-06T09:00:00Z")
    report(crew.rafal, "W-01", :unusable)
    tab = crew.rafal.open_tab("/")
    expect tab.is_visible("W-01: Unusable, Service overdue")
    tab.visit("/sets")
    expect tab.texts(css("tbody tr:first-child .badge")) == ["Unusable", "Service overdue"]
    expect tab.texts(css("tbody td"))[1] == "Unusable Service overdue"
    expect tab.texts(css("tbody td"))[5] == "Once it's back: 1 → 2 teams"
    tab.click("W-01")
    expect tab.texts(css("h1 .badge")) == ["Unusable", "Service overdue"]
  })
}

test "an overdue set stays so while it's retired, and isn't logged as overdue again" {
  play(() => {
    crew = serviced_fasers()
    wait_until("2027-03-06T09:00:00Z")
    retire(crew.chief, "W-01")
    tab = crew.rafal.open_tab("/sets")
    expect tab.texts(css("tbody tr:first-child .badge")) == ["Retired", "Service overdue"]
    expect tab.texts(css("tbody td"))[5] == ""
    tab.click("W-01")
    expect tab.texts(css("h1 .badge")) == ["Retired", "Service overdue"]
    restore(crew.chief, "W-01")
    tab.reload()
    expect tab.texts(css(".history strong"))[..4]
      == ["Returned to service", "Retired", "Service overdue", "Last service entered"]
  })
}

test "a plan can get an overdue set back, until its service is signed in" {
  play(() => {
    crew = serviced_fasers()
    wait_until("2027-03-06T09:00:00Z")
    tab = crew.rafal.open_tab("/what-if")
    tab.click(css(".away button"))
    expect tab.is_visible("2 teams in this plan")
    start_work(crew.marek, "W-01")
    record_service(crew.marek, "W-01")
    sign_off(crew.ola, "W-01")
    expect becomes_true(5s, () => tab.texts(css(".facts dd")) == ["2 teams", "None", "None"])
  })
}

test "a press that comes before the saved day has turned still goes through" {
  play(() => {
    crew = serviced_fasers()
    minimum_is(crew.chief, 1)
    start_work(crew.marek, "W-02")
    tab = crew.marek.open_tab("/")
    tab.click("Record repair: W-02")
    tab.click("This included the periodic service")
    tab.type("What did you do?", "New filter")
    move_clock(time_until("2027-03-01T23:00:00Z"))
    tab.click("Ready for sign-off")
    wait(10s)
    expect card(crew.ola, "W-02").job?.serviced_on == march(2)
  })
}
