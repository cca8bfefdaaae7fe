import test_tabs { css }
import server/scenarios { becomes_true }
import ./brigade { brigade, report, start_work }
import ./main { play }

with scenarios, test_tabs

test "the log has the newest first, with what each did to the teams" {
  play(() => {
    crew = brigade(w70: 3, bg4: 0, minimum: 0)
    report(crew.rafal, "W-2", :minor, "Stiff latch")
    start_work(crew.marek, "W-2")
    tab = crew.rafal.open_tab("/log")
    expect tab.texts(css("tbody td:first-child")) == [
      "Taken for minor work", "Reported due for attention", "Added to the register",
      "Added to the register", "Added to the register", "Team size or minimum set",
    ]
    expect tab.texts(css("tbody td:nth-child(4)"))
      == ["1 → 0 teams", "1", "0 → 1 team", "0", "0", "0"]
    expect tab.texts(css("tbody td:nth-child(5)"))[..3] == ["Marek", "Rafal", "Chief"]
    expect tab.is_visible("3 sets to a team, and a minimum of 0")
  })
}

test "the log is searched, filtered and paged on the server" {
  play(() => {
    crew = brigade(w70: 30, bg4: 0, minimum: 0)
    report(crew.rafal, "W-2", :unusable, "Pęknięty wąż")
    report(crew.marek, "W-3", :minor, "Wąż przetarty")
    tab = crew.rafal.open_tab("/log?page=2")
    expect tab.texts(css("tbody a")) == ["W-7", "W-6", "W-5", "W-4", "W-3", "W-2", "W-1"]
    tab.type(css("input[type=search]"), "waz marek")
    expect becomes_true(5s, () => tab.texts(css("tbody a")) == ["W-3"])

    filtered = Query {}.with_filter("event", "reported_unusable", true)
    expect crew.ola.send(Server.history.search(filtered)).rows.map(row => row.number) == ["W-2"]
    expect crew.ola.send(Server.history.search(Query { sort: "at" })).rows[0].event is :policy_set
  })
}
