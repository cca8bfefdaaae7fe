import server/scenarios
import ../share/readiness { Policy }
import ./brigade {
  april, card, date_sets, february, interval_is, march, newest_entries, record_repair,
  record_service, report, send_back, serviced_fasers, set_policy, sign_off, start_work, ten_fasers,
  wait_until,
}
import ./main { play }
import ./models

with scenarios

test "a set is due an interval after its last service, and both are logged, old and new" {
  play(() => {
    crew = ten_fasers()
    date_sets(crew.chief, ["W-01", "W-02"], february(20))
    expect card(crew.rafal, "W-01").due_on is none
    interval_is(crew.chief, 30)
    date_sets(crew.chief, ["W-01", "W-02"], february(20))
    interval_is(crew.chief, 30)
    date_sets(crew.chief, ["W-01"], february(3))
    expect ["W-01", "W-02", "W-03"].map(it => card(crew.rafal, it).due_on)
      == [some(march(5)), march(22), none]

    interval_is(crew.chief, none)
    expect newest_entries(crew.rafal, 5) == [
      "Last service entered|W-01|From no date to 20 February 2027|Chief|2>2",
      "Last service entered|W-02|From no date to 20 February 2027|Chief|2>2",
      "Service interval set||Faser W-70, from no interval to 30 days|Chief|2>2",
      "Last service entered|W-01|From 20 February 2027 to 3 February 2027|Chief|2>2",
      "Service interval set||Faser W-70, from 30 days to no interval|Chief|2>2",
    ]
  })
}

test "an interval is from 14 to 730 days" {
  play(() => {
    chief = ten_fasers().chief
    model_id = card(chief, "W-01").model_id
    (days, is_taken) = each((13, false), (14, true), (730, true), (731, false))
    body = `{"model_id": "ID", "shown": null, "change": {"was": null, "now": DAYS}}`
      .replace("ID", model_id)
      .replace("DAYS", "{days}")
    expect (chief.post("/_calls/schedule/set_interval", body).status() == 200) == is_taken
    expect chief.send(Server.models.list())[0].interval == if is_taken { days } else { none }
  })
}

test "a last service can be today in Poland, and no later" {
  play(() => {
    crew = serviced_fasers()
    wait_until("2027-03-01T22:59:00Z")
    expect date_sets(crew.chief, ["W-01"], march(2)) fails e
      and e.message == "A last service can't be in the future."
    wait_until("2027-03-01T23:00:01Z")
    date_sets(crew.chief, ["W-01"], march(2))
  })
}

test "a mechanic can set neither an interval nor a date" {
  play(() => {
    crew = serviced_fasers()
    model_id = card(crew.marek, "W-01").model_id
    change = Edit<Interval?>.of(30, 90)
    expect crew.marek.send(Server.schedule.set_interval(model_id, none, change)) fails e
      and e.kind is :forbidden
    expect crew.marek.send(Server.schedule.set_last_service([], march(1), none)) fails e
      and e.kind is :forbidden
  })
}

test "a batch that's out of date for one set changes none" {
  play(() => {
    chief = serviced_fasers().chief
    sets = ["W-02", "W-01"].map(it => Dated {
      id: card(chief, it).id,
      last_service: february(20),
      times_dated: 1,
    })

    expect chief.send(Server.schedule.set_last_service(sets, march(1), none)) fails e
      and e.message
        == "Nothing was saved. The last service of W-01 has changed to 3 February 2027 since you saw it."
    expect card(chief, "W-02").last_service == february(20)
  })
}

test "a model that's renamed keeps its interval" {
  play(() => {
    chief = serviced_fasers().chief
    _ = chief.send(
      Server.models.rename(card(chief, "W-01").model_id, Edit.of("Faser W-70", "W-70"))
    )
    expect card(chief, "W-01").due_on == march(5)
  })
}

test "an early service counts from the day of its record, once it's signed in" {
  play(() => {
    crew = serviced_fasers()
    report(crew.rafal, "W-02", :unusable)
    start_work(crew.marek, "W-02")
    wait_until("2027-03-01T23:30:00Z")
    record_service(crew.marek, "W-02")
    wait_until("2027-03-04T09:00:00Z")
    expect card(crew.rafal, "W-02").last_service == february(20)
    sign_off(crew.ola, "W-02")
    set = card(crew.rafal, "W-02")
    expect set.last_service == march(2) and set.due_on == april(1) and set.status is :unusable
    expect newest_entries(crew.rafal, 2) == [
      "Periodic service recorded|W-02|Serviced|Marek|1>1",
      "Periodic service signed in|W-02|Serviced on 2 March 2027|Ola|1>1",
    ]

    expect date_sets(crew.chief, ["W-01", "W-02"], march(1)) fails e
      and e.message == "W-02 has had a service signed in here, so its date can't be changed."
    expect card(crew.rafal, "W-01").last_service == february(3)
  })
}

test "a service that was sent back isn't assumed of the next record" {
  play(() => {
    crew = serviced_fasers()
    set_policy(crew.chief, Policy { team_size: 5, minimum: 1 })
    start_work(crew.marek, "W-01")
    record_service(crew.marek, "W-01")
    send_back(crew.ola, "W-01")
    record_repair(crew.marek, "W-01")
    sign_off(crew.ola, "W-01")
    expect card(crew.rafal, "W-01").last_service == february(3)
    date_sets(crew.chief, ["W-01"], march(1))
  })
}

test "nothing becomes overdue that the chief wasn't shown, with the teams as they are" {
  play(() => {
    crew = serviced_fasers()
    model_id = card(crew.chief, "W-01").model_id
    var shown = crew.chief.send(Server.schedule.preview_interval(model_id, 20))
    match each(0..3) {
      0 => shown = none
      1 => date_sets(crew.chief, ["W-02"], february(3))
      else => report(crew.rafal, "W-02", :unusable)
    }

    change = Edit<Interval?>.of(30, 20)
    expect crew.chief.send(Server.schedule.set_interval(model_id, shown, change)) fails e
      and e.message.contains("has changed since you saw it")
    expect card(crew.rafal, "W-01").due_on == march(5)
  })
}
