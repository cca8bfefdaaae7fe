import test_tabs { css }
import server/scenarios { becomes_true }
import ../share/readiness { Policy }
import ./brigade { brigade, card, record_repair, report, set_policy, sign_off, start_work }
import ./main { play }
import ./reports

with scenarios, test_tabs

test "the log has the newest first, with what each did to the teams" {
  play(() => {
    crew = brigade(w70: 3, bg4: 0, minimum: 0)
    report(crew.rafal, "W-2", :minor, "Stiff latch")
    start_work(crew.marek, "W-2")
    tab = crew.rafal.open_tab("/log")
    expect tab.texts(css("tbody td:first-child")) == [
      "Taken for minor work", "Reported due for attention", "Added to the register",
      "Added to the register", "Added to the register", "Team size or minimum set",
    ]
    expect tab.texts(css("tbody td:nth-child(4)"))
      == ["1 → 0 teams", "1", "0 → 1 team", "0", "0", "0"]
    expect tab.texts(css("tbody td:nth-child(5)"))[..3] == ["Marek", "Rafal", "Chief"]
    expect tab.is_visible("3 sets to a team, and a minimum of 0")
  })
}

test "the log is searched, filtered and paged on the server" {
  play(() => {
    crew = brigade(w70: 30, bg4: 0, minimum: 0)
    report(crew.rafal, "W-2", :unusable, "Pęknięty wąż")
    report(crew.marek, "W-3", :minor, "Wąż przetarty")
    tab = crew.rafal.open_tab("/log?page=2")
    expect tab.texts(css("tbody a")) == ["W-7", "W-6", "W-5", "W-4", "W-3", "W-2", "W-1"]
    tab.type(css("input[type=search]"), "waz marek")
    expect becomes_true(5s, () => tab.texts(css("tbody a")) == ["W-3"])

    filtered = Query {}.with_filter("event", "reported_unusable", true)
    expect crew.ola.send(Server.history.search(filtered)).rows.map(row => row.number) == ["W-2"]
    expect crew.ola.send(Server.history.search(Query { sort: "at" })).rows[0].event is :policy_set
  })
}

test "the log names just the defects that a signature closed, and the policy that was set" {
  play(() => {
    crew = brigade(w70: 1, bg4: 0, minimum: 0)
    for words in ["Stiff latch", "Frayed strap"] { report(crew.rafal, "W-1", :minor, words) }
    start_work(crew.marek, "W-1")
    record_repair(crew.marek, "W-1")
    report(crew.rafal, "W-1", :unusable, "Torn bag")
    sign_off(crew.ola, "W-1")
    set_policy(crew.chief, Policy { team_size: 4, minimum: 7 })
    expect crew.ola.send(Server.history.search(Query {})).rows[..2].map(row => row.note)
      == ["4 sets to a team, and a minimum of 7", "Closed: Stiff latch; Frayed strap"]
  })
}

test "a set's own history is whole, however long it is" {
  play(() => {
    crew = brigade(w70: 2, bg4: 0, minimum: 0)
    id = card(crew.rafal, "W-1").id
    for _ in 0..60 {
      _ = crew.rafal.send(Server.reports.add(id, :minor, "Stiff latch"))
    }

    rows = crew.ola.send(Server.history.of_set(id))
    expect rows.size == 61 and rows[60].event is :added
  })
}
