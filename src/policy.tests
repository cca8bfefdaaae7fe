import test_tabs
import server/scenarios
import ./account { signed_in }
import ./main { play }

with scenarios

test "the chief changes the team size and the minimum, but not to nonsense" with test_tabs {
  play(() => {
    chief = signed_in("chief")
    tab = chief.open_tab("/brigade")
    tab.type("Sets in a team", "0")
    tab.type("Minimum number of teams", "3")
    tab.click("Save")
    expect tab.is_visible("A team takes from 1 to 20 sets.")
    expect chief.send(Server.policy.current()) == Policy { team_size: 5, minimum: 2 }

    tab.type("Sets in a team", "6")
    tab.click("Save")
    expect chief.send(Server.policy.current()) == Policy { team_size: 6, minimum: 3 }
  })
}

test "a form that's out of date doesn't undo a newer minimum" {
  play(() => {
    chief = signed_in("chief")
    first = chief.send(Server.policy.current())
    _ = chief.send(Server.policy.update(Edit.of(first, Policy { ..first, minimum: 4 })))
    stale = Edit.of(first, Policy { ..first, team_size: 6 })
    expect chief.send(Server.policy.update(stale)) fails e and e.code == "changed_elsewhere"
  })
}
