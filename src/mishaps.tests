// What happens when the network, the server or someone's role changes under them.
import test_tabs { css }
import server/scenarios { becomes_true, kill, start, wait }
import ./brigade {
  brigade, card, record_repair, seen, send_back, sign_off, start_work, take_over, teams,
}
import ./busy_day { busy_day }
import ./main { play }
import ./people { invited }
import ./desk
import ./bench

with scenarios

test "a report is saved once, whatever the network does" with test_tabs {
  play(() => {
    crew = brigade(w70: 3, bg4: 0, minimum: 1)
    tab = crew.rafal.open_tab("/report?set={card(crew.rafal, "W-1").id}")
    tab.click("Unusable")
    tab.type("What's wrong?", "Torn bag")
    tab.set_network(each(:lost_request(1), :lost_reply(1), :repeat(5s)))
    tab.click("Send report")
    wait(45s)
    expect card(crew.chief, "W-1").defects.size == 1 and tab.is_visible("0 teams ready")
  })
}

test "a rescuer whose report can't be sent is told, and keeps their words" with test_tabs {
  play(() => {
    crew = brigade(w70: 3, bg4: 0, minimum: 1)
    tab = crew.rafal.open_tab("/report?set={card(crew.rafal, "W-1").id}")
    tab.click("Unusable")
    tab.type("What's wrong?", "Torn bag")
    tab.set_network(:offline)
    tab.click("Send report")
    wait(1m)
    expect tab.count(css(".form-error")) == 1 and tab.value("What's wrong?") == "Torn bag"
    expect teams(crew.chief) == 1
  })
}

test "a desk that has lost the server says that it's out of date" with test_tabs {
  play(() => {
    tab = brigade(w70: 3, bg4: 0, minimum: 1).chief.open_tab("/")
    tab.set_network(:offline)
    expect becomes_true(2m, () => tab.has_text(css("body"), "couldn't be brought up to date"))
  })
}

test "a restart loses nothing, and still knows whose repair is whose" {
  play(() => {
    crew = busy_day()
    as_it_was = crew.marek.send(Server.desk.today())
    kill()
    start([])
    expect crew.marek.send(Server.desk.today()) == as_it_was
    expect sign_off(crew.ola, "D-09") fails e and e.message.contains("your own repair")
  })
}

test "a signature that arrives late doesn't pass a later repair" {
  play(() => {
    crew = brigade(w70: 3, bg4: 0, minimum: 0)
    start_work(crew.marek, "W-1")
    record_repair(crew.marek, "W-1")
    late = Server.bench.sign_in(seen(crew.ola, "W-1"))
    send_back(crew.marek, "W-1")
    record_repair(crew.marek, "W-1")
    expect crew.ola.send(late) fails e and e.code == "changed_elsewhere"
  })
}

test "a mechanic who is made a rescuer can't finish, and another takes over" {
  play(() => {
    crew = brigade(w70: 3, bg4: 0, minimum: 0)
    (piotr, piotr_id) = invited("Piotr", :mechanic)
    start_work(piotr, "W-1")
    crew.chief.send(Server.people.set_role(piotr_id, :rescuer))
    expect record_repair(piotr, "W-1") fails e and e.kind is :forbidden
    take_over(crew.marek, "W-1")
    record_repair(crew.marek, "W-1")
    sign_off(crew.ola, "W-1")
  })
}
