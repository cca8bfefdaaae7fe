import test_tabs { css }
import server/scenarios { becomes_true }
import ./account { signed_in }
import ./brigade {
  add_sets, april, date_sets, fasers, march, minimum_is, record_service, report, serviced_fasers,
  start_work, wait_until,
}
import ./main { play }

with scenarios

test "the outlook has each day's teams, and the sets that stop counting" with test_tabs {
  play(() => {
    tab = serviced_fasers().rafal.open_tab("/outlook")
    expect tab.texts(css(".days strong"))
      == List.filled(5, Text("2 teams"))
        + List.filled(17, Text("1 team"))
        + List.filled(9, Text("0 teams"))
    days = tab.texts(css(".days time"))
    expect [days[0], days[5], days[30]] == ["Today", "Sat Mar 6", "Wed Mar 31"]
    expect tab.texts(css(".days li:nth-child(6) a")) == ["W-01"]
    expect tab.texts(css(".days li:nth-child(23) a")) == fasers(2, 10)
    expect tab.count(css(".days a")) == 10 and tab.count(css(".days .below")) == 26
  })
}

test "the desk warns of the first day below the minimum, and names the sets" with test_tabs {
  play(() => {
    crew = serviced_fasers()
    tab = crew.rafal.open_tab("/")
    expect tab.texts(css(".shortfall p")) == [
      "Below the minimum from Mar 6, 2027. If no more work is done we'll have 1 team, and the minimum is 2. See the outlook",
      "Running out by then: W-01",
    ]

    add_sets(crew.chief, "W-11")
    expect becomes_true(1s, () => tab.has_text(css(".shortfall"), "from Mar 23, 2027."))
    expect tab.texts(css(".shortfall b")) == fasers(1, 10)
    minimum_is(crew.chief, each(0, 3))
    expect becomes_true(1s, () => tab.count(css(".shortfall")) == 0)
  })
}

test "a set that doesn't count today never comes back in it, and doesn't stop again" {
  play(() => {
    crew = serviced_fasers()
    report(crew.rafal, "W-01", :unusable)
    minimum_is(crew.chief, 0)
    start_work(crew.marek, "W-02")
    record_service(crew.marek, "W-02")
    days = crew.rafal.send(Server.outlook.ahead()).days
    expect days.map(it => it.teams) == List.filled(22, 1) + List.filled(9, 0)
    expect days.flat_map(it => it.stopping.map(set => set.number)) == fasers(3, 10)
  })
}

test "it reaches the thirtieth day, and no further" {
  play(() => {
    crew = serviced_fasers()
    date_sets(crew.chief, fasers(1, 10), march(1))
    expect crew.rafal.send(Server.outlook.ahead()).shortfall is none
    wait_until("2027-03-01T23:00:00Z")
    expect crew.rafal.send(Server.outlook.ahead()).shortfall?.day == april(1)
  })
}

test "a brigade with no sets has an outlook too" with test_tabs {
  play(() => {
    tab = signed_in("chief").open_tab("/outlook")
    expect tab.texts(css(".days strong")) == List.filled(31, Text("0 teams"))
  })
}
