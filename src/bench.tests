import server/scenarios
import ../share/readiness { Policy }
import ./brigade {
  brigade, card, record_repair, report, seen, send_back, set_policy, sign_off, start_work,
  take_over, teams,
}
import ./main { play }
import ./people { invited }

with scenarios

test "minor work may use up the spares and reach the minimum, but not go below it" {
  play(() => {
    crew = brigade(w70: 4, bg4: 3, minimum: 1)
    report(crew.rafal, "D-1", :minor)
    expect crew.marek.send(Server.bench.start(seen(crew.marek, "D-1")))
      == Effect { before: 2, after: 1 }
    expect crew.marek.send(Server.bench.start(seen(crew.marek, "W-1")))
      == Effect { before: 1, after: 1 }
    expect start_work(crew.ola, "W-2") fails e
      and e.message == "W-2 must wait. Taking it would leave 0 teams, and the chief's minimum is 1."
    start_work(crew.ola, "D-2")
    expect teams(crew.chief) == 1
  })
}

test "below the minimum a spare must wait too, but a repair never does" {
  play(() => {
    crew = brigade(w70: 5, bg4: 0, minimum: 2)
    report(crew.rafal, "W-1", :minor)
    report(crew.rafal, "W-1", :unusable)
    expect start_work(crew.marek, "W-2") fails e and e.message.contains("must wait")
    start_work(crew.marek, "W-1")
    expect card(crew.rafal, "W-1").status is :on_bench
  })
}

test "a mechanic who saw a spare isn't left to break up a team unawares" {
  play(() => {
    crew = brigade(w70: 4, bg4: 3, minimum: 1)
    as_a_spare = seen(crew.ola, "W-2")
    start_work(crew.marek, "W-1")
    expect crew.ola.send(Server.bench.start(as_a_spare)) fails e and e.code == "changed_elsewhere"
    start_work(crew.ola, "W-2")
  })
}

test "a minimum that has just been raised holds for a screen that's behind" {
  play(() => {
    crew = brigade(w70: 6, bg4: 0, minimum: 1)
    as_it_was = seen(crew.ola, "W-1")
    set_policy(crew.chief, Policy { team_size: 3, minimum: 2 })
    expect crew.ola.send(Server.bench.start(as_it_was)) fails e and e.message.contains("must wait")
  })
}

test "only a mechanic takes a set, and another has to take it over by name" {
  play(() => {
    crew = brigade(w70: 3, bg4: 0, minimum: 0)
    for other in [copy crew.rafal, copy crew.chief] {
      expect start_work(other, "W-1") fails e and e.message == "Only a mechanic can do that."
    }

    start_work(crew.marek, "W-1")
    expect start_work(crew.ola, "W-1") fails e
      and e.message == "W-1 has already been taken to the bench."
    _ = invited("Piotr", :mechanic)
    take_over(crew.ola, "W-1")
    expect card(crew.rafal, "W-1").job?.mechanic == "Ola"
  })
}

// ## Signing off

test "a repaired set counts again only once a second mechanic has signed it in" {
  play(() => {
    crew = brigade(w70: 3, bg4: 0, minimum: 1)
    report(crew.rafal, "W-1", :unusable)
    start_work(crew.marek, "W-1")
    expect sign_off(crew.ola, "W-1") fails e and e.message == "W-1 is still being worked on."
    expect record_repair(crew.ola, "W-1") fails e
      and e.message == "W-1 is on another mechanic's bench."
    record_repair(crew.marek, "W-1")
    expect sign_off(crew.marek, "W-1") fails e
      and e.message == "W-1 is your own repair, so another mechanic has to sign it in."
    for other in [copy crew.rafal, copy crew.chief] {
      expect sign_off(other, "W-1") fails e and e.kind is :forbidden
    }

    expect teams(crew.chief) == 0
    sign_off(crew.ola, "W-1")
    expect teams(crew.chief) == 1 and card(crew.rafal, "W-1").status is :ready
  })
}

test "handing a job on doesn't let a mechanic sign off their own work" {
  play(() => {
    crew = brigade(w70: 3, bg4: 0, minimum: 0)
    (piotr, _) = invited("Piotr", :mechanic)
    start_work(crew.marek, "W-1")
    record_repair(crew.marek, "W-1")
    send_back(crew.ola, "W-1")
    take_over(crew.ola, "W-1")
    record_repair(crew.ola, "W-1")
    for worker in [copy crew.marek, copy crew.ola] {
      expect sign_off(worker, "W-1") fails e and e.message.contains("your own repair")
    }

    sign_off(piotr, "W-1")
  })
}

test "a defect that's reported after the repair survives its signing in" {
  play(() => {
    crew = brigade(w70: 3, bg4: 0, minimum: 0)
    report(crew.rafal, "W-1", :minor, "Frayed strap")
    start_work(crew.marek, "W-1")
    record_repair(crew.marek, "W-1")
    before_report = seen(crew.ola, "W-1")
    report(crew.rafal, "W-1", :unusable, "Cracked hose")
    expect crew.ola.send(Server.bench.sign_in(before_report)) fails e
      and e.code == "changed_elsewhere"
    expect card(crew.ola, "W-1").effect == Effect { before: 0, after: 0 }

    sign_off(crew.ola, "W-1")
    signed = card(crew.ola, "W-1")
    expect signed.status is :unusable
      and signed.defects.map(it => it.description) == ["Cracked hose"]
  })
}

test "a repair can't name another set's defect" {
  play(() => {
    crew = brigade(w70: 3, bg4: 0, minimum: 0)
    report(crew.rafal, "W-2", :unusable)
    start_work(crew.marek, "W-1")
    others = card(crew.marek, "W-2").defects.map(it => it.id)
    expect crew.marek.send(
      Server.bench.record(seen(crew.marek, "W-1"), others, "Done", false)
    ) fails e and e.message == "W-1 has no such defect."
  })
}
