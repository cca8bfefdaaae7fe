import server/scenarios { TestClient, wait }
import ../share/condition { Severity }
import ./brigade { brigade, record_repair, report, retire, seen, start_work }
import ./main { play }
import ./bench

with scenarios

// Reports these sets a minute apart.
fn report_in_turn(reporter: TestClient, numbers: [Str], severity: Severity) {
  for number in numbers {
    report(reporter, number, severity)
    wait(1m)
  }
}

fn repair_order(viewer: TestClient) -> List<(Text, queue.Gain)> {
  viewer.send(Server.desk.today()).repairs.map(it => (it.card.number, it.outlook))
}

test "a repair that completes a team goes before older ones that don't" {
  play(() => {
    crew = brigade(w70: 6, bg4: 3, minimum: 0)
    report_in_turn(crew.rafal, ["W-5", "W-2", "D-1"], :unusable)
    expect repair_order(crew.marek)
      == [("D-1", :completes_team), ("W-5", :toward_team), ("W-2", :toward_team)]
  })
}

test "a repair that can't lead to a team goes last, though it lacks as few" {
  play(() => {
    crew = brigade(w70: 5, bg4: 3, minimum: 0)
    report_in_turn(crew.rafal, ["W-1", "D-1", "D-2"], :unusable)
    expect repair_order(crew.marek)
      == [("D-1", :toward_team), ("D-2", :toward_team), ("W-1", :adds_spare)]
  })
}

test "a team that the bench is already seeing to yields to one that it isn't" {
  play(() => {
    crew = brigade(w70: 4, bg4: 3, minimum: 0)
    report_in_turn(crew.rafal, ["W-1", "W-2", "D-1"], :unusable)
    expect repair_order(crew.marek).map(it => it.0) == ["W-1", "W-2", "D-1"]
    start_work(crew.marek, "W-1")
    expect repair_order(crew.marek) == [("D-1", :completes_team), ("W-2", :completes_team)]
  })
}

test "the bench isn't seeing to a team if its repair leaves the set unusable" {
  play(() => {
    crew = brigade(w70: 4, bg4: 4, minimum: 0)
    report_in_turn(crew.rafal, ["D-1", "D-2", "W-1", "W-2"], :unusable)
    for number in ["D-1", "W-1"] { start_work(crew.marek, number) }
    crew.marek.send(
      Server.bench.record(seen(crew.marek, "W-1"), [], "There's no part to be had", false)
    )
    repairs = crew.ola.send(Server.desk.today()).repairs
    expect repairs.map(it => (it.card.number, it.in_hand.join(", ")))
      == [("W-2", ""), ("D-2", "D-1")]
  })
}

test "a repair's wait is counted from when the set became unusable" {
  play(() => {
    crew = brigade(w70: 4, bg4: 0, minimum: 0)
    report_in_turn(crew.rafal, ["W-1"], :minor)
    report_in_turn(crew.rafal, ["W-2", "W-1"], :unusable)
    expect repair_order(crew.marek).map(it => it.0) == ["W-2", "W-1"]
  })
}

test "a minor job that must wait goes last, and says what would free it" {
  play(() => {
    crew = brigade(w70: 4, bg4: 4, minimum: 2)
    report_in_turn(crew.rafal, ["D-1", "W-1"], :minor)
    start_work(crew.marek, "D-4")
    record_repair(crew.marek, "D-4")
    jobs = crew.ola.send(Server.desk.today()).minor_jobs
    expect jobs.map(it => (it.card.number, it.card.must_wait)) == [("W-1", false), ("D-1", true)]
    expect jobs[0].freed_by.is_empty() and jobs[1].freed_by == ["BG4"]
  })
}

test "the model that lacks fewer sets goes first" {
  play(() => {
    crew = brigade(w70: 3, bg4: 3, minimum: 0)
    report_in_turn(crew.rafal, ["W-1", "W-2", "W-3", "D-1", "D-2"], :unusable)
    expect repair_order(crew.marek).map(it => it.0) == ["D-1", "D-2", "W-1", "W-2", "W-3"]
  })
}

test "a retired set isn't counted on for another team" {
  play(() => {
    crew = brigade(w70: 3, bg4: 0, minimum: 0)
    report_in_turn(crew.rafal, ["W-1"], :unusable)
    retire(crew.chief, "W-2")
    expect repair_order(crew.marek) == [("W-1", :adds_spare)]
  })
}

test "a spare's minor job goes before an older one that costs a team" {
  play(() => {
    crew = brigade(w70: 4, bg4: 3, minimum: 0)
    report_in_turn(crew.rafal, ["D-1", "W-1"], :minor)
    expect crew.ola.send(Server.desk.today()).minor_jobs.map(it => it.card.number) == ["W-1", "D-1"]
  })
}

test "on the bench too, a set that completes a team comes first" {
  play(() => {
    crew = brigade(w70: 3, bg4: 1, minimum: 0)
    for number in ["D-1", "W-1"] { start_work(crew.marek, number) }
    expect crew.ola.send(Server.desk.today()).on_bench.map(it => it.number) == ["W-1", "D-1"]
  })
}
