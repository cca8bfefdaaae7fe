// Sets that run out as the days pass.
import extra/data_table { Query }
import server/scenarios { TestClient, kill, move_clock, set_disk_fault, start, wait }
import ./account { signed_in }
import ./brigade {
  april, card, date_sets, fasers, february, interval_is, march, minimum_is, newest_entries,
  record_repair, record_service, report, restore, retire, send_back, serviced_fasers, sign_off,
  start_work, teams, time_until, wait_until,
}
import ./desk
import ./history { LogRow }
import ./main { play }
import ./trend

with scenarios

fn lapses(viewer: TestClient) -> List<LogRow> {
  viewer.send(Server.history.search(Query {})).rows.filter(row => row.event is :overdue).reversed()
}

test "a set is overdue at Polish midnight, until its service has a second signature" {
  play(() => {
    crew = serviced_fasers()
    wait_until("2027-03-05T22:59:00Z")
    expect teams(crew.rafal) == 2 and lapses(crew.rafal).is_empty()
    wait_until("2027-03-05T23:00:00Z")
    expect teams(crew.rafal) == 1
    wait_until("2027-03-06T09:00:00Z")
    expect newest_entries(crew.rafal, 1) == ["Service overdue|W-01|It was due on 5 March 2027||2>1"]
    expect crew.rafal.send(Server.desk.today()).repairs.map(it => (it.card.number, it.outlook))
      is [("W-01", :completes_team)]

    start_work(crew.marek, "W-01")
    record_service(crew.marek, "W-01")
    expect sign_off(crew.marek, "W-01") fails e and e.message.contains("your own repair")
    wait_until("2027-03-07T09:00:00Z")
    expect teams(crew.rafal) == 1
    sign_off(crew.ola, "W-01")
    expect teams(crew.rafal) == 2 and card(crew.rafal, "W-01").due_on == april(5)
    expect date_sets(crew.chief, ["W-01"], march(1)) fails e and e.kind is :invalid
    expect lapses(crew.rafal).size == 1
  })
}

test "neither a repair nor anything that the chief changes makes an overdue set count" {
  play(() => {
    crew = serviced_fasers()
    wait_until("2027-03-06T09:00:00Z")
    start_work(crew.marek, "W-01")
    record_repair(crew.marek, "W-01")
    expect card(crew.ola, "W-01").effect.after == 1
    for step in 0..4 {
      match step {
        0 => sign_off(crew.ola, "W-01")
        1 => interval_is(crew.chief, 90)
        2 => date_sets(crew.chief, ["W-01"], march(1))
        else => interval_is(crew.chief, none)
      }

      expect card(crew.rafal, "W-01").status is :overdue and teams(crew.rafal) == 1
    }

    expect lapses(crew.rafal).size == 1
  })
}

test "a set becomes overdue on the bench too" {
  play(() => {
    crew = serviced_fasers()
    minimum_is(crew.chief, 1)
    wait_until("2027-03-05T09:00:00Z")
    start_work(crew.marek, "W-01")
    record_service(crew.marek, "W-01")
    wait_until("2027-03-06T09:00:00Z")
    expect newest_entries(crew.rafal, 1) == ["Service overdue|W-01|It was due on 5 March 2027||1>1"]
    if each(true, false) {
      sign_off(crew.ola, "W-01")
      expect teams(crew.rafal) == 2 and card(crew.rafal, "W-01").due_on == april(4)
    } else {
      send_back(crew.ola, "W-01")
      expect card(crew.rafal, "W-01").last_service == february(3)
    }
  })
}

test "a service that's signed in after its own due date doesn't make the set count" {
  play(() => {
    crew = serviced_fasers()
    minimum_is(crew.chief, 0)
    date_sets(crew.chief, fasers(1, 10), march(1))
    interval_is(crew.chief, 14)
    start_work(crew.marek, "W-01")
    record_service(crew.marek, "W-01")
    wait_until("2027-03-10T09:00:00Z")

    // If it's dated too, only the signature makes it overdue.
    date_sets(crew.chief, fasers(each(1, 2), 10), march(10))
    wait_until("2027-03-15T22:59:00Z")
    expect card(crew.ola, "W-01").effect.after == 2
    wait_until("2027-03-15T23:01:00Z")
    expect card(crew.ola, "W-01").effect.after == 1
    sign_off(crew.ola, "W-01")
    set = card(crew.rafal, "W-01")
    expect set.status is :overdue and set.last_service == march(1) and set.moves == 1
    expect lapses(crew.rafal).map(it => (it.note, it.effect.before, it.effect.after))
      is [("It was due on 15 March 2027", 1, 1)]
  })
}

test "a server that was off catches up once, as of each midnight that it missed" {
  play(() => {
    crew = serviced_fasers()
    wait_until("2027-03-04T09:00:00Z")
    kill()
    wait_until("2027-03-24T09:00:00Z")
    for _ in 0..2 {
      start([])
      expect crew.rafal.send(Server.desk.today()).teams == 0
      logged = lapses(crew.rafal)
      expect logged.map(it => it.number) == fasers(1, 10) and logged.all(it => it.author == "")
      expect logged.map(it => it.effect.after) == [1, 1, 1, 1, 1, 0, 0, 0, 0, 0]
      expect logged[0].at == time.parse("2027-03-05T23:00:00Z")
      spans = crew.rafal.send(Server.trend.recent())
      expect spans.map(it => it.teams) == [1, 0]
      expect spans[1].from == time.parse("2027-03-22T23:00:00Z")
      kill()
    }
  })
}

test "midnight comes an hour sooner in summer time" {
  play(() => {
    date_sets(serviced_fasers().chief, fasers(1, 10), march(1))
    wait_until("2027-03-31T21:59:00Z")
    rafal = signed_in("Rafal")  // A session lasts 30 days.
    expect teams(rafal) == 2
    wait_until("2027-03-31T22:00:00Z")
    expect teams(rafal) == 0
    wait(1s)
    expect lapses(rafal).size == 10
  })
}

test "a retired set becomes overdue when it returns, and needs its service as well as its check" {
  play(() => {
    crew = serviced_fasers()
    retire(crew.chief, "W-01")
    wait_until("2027-03-10T09:00:00Z")
    expect lapses(crew.rafal).is_empty() and card(crew.rafal, "W-01").overdue is none
    restore(crew.chief, "W-01")
    expect newest_entries(crew.rafal, 2) == [
      "Returned to service|W-01|Back from retirement. Check it before use.|Chief|1>1",
      "Service overdue|W-01|It was due on 5 March 2027|Chief|1>1",
    ]

    start_work(crew.marek, "W-01")
    record_repair(crew.marek, "W-01")
    sign_off(crew.ola, "W-01")
    expect teams(crew.rafal) == 1 and card(crew.rafal, "W-01").defects.is_empty()
    start_work(crew.ola, "W-01")
    record_service(crew.ola, "W-01")
    sign_off(crew.marek, "W-01")
    expect teams(crew.rafal) == 2
  })
}

test "an overdue set is listed as if it was reported unusable at that midnight" {
  play(() => {
    crew = serviced_fasers()
    report(crew.rafal, "W-01", :minor)
    wait_until("2027-03-05T22:59:00Z")
    report(crew.rafal, "W-09", :unusable)
    wait_until("2027-03-05T23:01:00Z")
    for number in ["W-02", "W-01"] { report(crew.rafal, number, :unusable) }
    expect crew.rafal.send(Server.desk.today()).repairs.map(it => Text(it.card.number))
      == ["W-09", "W-01", "W-02"]
  })
}

// ## Between midnight and the turn of the saved day

test "a set stops counting even if a full disk keeps that from being saved" {
  play(() => {
    crew = serviced_fasers()
    wait_until("2027-03-05T22:59:00Z")
    set_disk_fault(:full)
    wait(10m)
    expect crew.rafal.send(Server.desk.today()).teams == 1 and lapses(crew.rafal).is_empty()
    set_disk_fault(:ok)
    wait(2m)
    expect lapses(crew.rafal).size == 1
  })
}

test "a report is taken then, but the chief can't slip in a longer interval" {
  play(() => {
    crew = serviced_fasers()
    move_clock(time_until("2027-03-05T23:00:00Z"))
    expect interval_is(crew.chief, 90) fails e and e.kind is :unreachable
    report(crew.rafal, "W-02", :minor)
    wait(2s)
    interval_is(crew.chief, 90)
    expect card(crew.rafal, "W-01").status is :overdue
  })
}

test "work goes on once a clock that was fast is put right" {
  play(() => {
    crew = serviced_fasers()
    move_clock(240h)
    wait(5s)
    move_clock(-240h)
    wait(5s)
    start_work(crew.marek, "W-01")
    record_service(crew.marek, "W-01")
    expect card(crew.rafal, "W-01").job?.serviced_on == march(1)
  })
}
