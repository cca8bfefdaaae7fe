// Taking a model's due sets in one go.
import server/scenarios { TestClient }
import ./brigade {
  card, date_sets, due_fasers, fasers, interval_is, march, minimum_is, report, seen, start_work,
  wait_until,
}
import ./main { play }
import ./register

with scenarios

fn shown_to(viewer: TestClient) -> Trolley {
  viewer.send(Server.trolley.preview(card(viewer, "W-13").model_id))
}

// Such as "W-02 W-01 (W-03) 3>2", where W-03 must wait.
fn Trolley.summary(self) -> Text {
  numbers = @sets.map(it => if it.must_wait { "({it.number})" } else { Text(it.number) })
  "{numbers.join(" ")} {@effect.before}>{@effect.after}"
}

test "a set is due from seven days before its date in Poland, and the earliest comes first" {
  play(() => {
    crew = due_fasers()
    wait_until("2027-03-01T22:59:00Z")
    expect shown_to(crew.marek).summary() == "W-02 W-01 W-03 3>3"
    wait_until("2027-03-01T23:00:00Z")
    expect shown_to(crew.marek).summary() == "W-02 W-01 W-03 W-04 3>2"
    expect shown_to(crew.marek).sets.map(it => it.due_on) == [5, 8, 8, 9].map(day => march(day))
  })
}

test "ties go by number, as people count, and another model's sets aren't shown" {
  play(() => {
    crew = due_fasers()
    _ = crew.chief.send(Server.register.add(card(crew.chief, "W-01").model_id, "A-10, A-9"))
    interval_is(crew.chief, 30, model: "BG 4")
    date_sets(crew.chief, ["A-10", "A-9", "D-01"], march(8 - 30))
    expect shown_to(crew.marek).summary() == "W-02 A-9 A-10 W-01 W-03 4>3"
  })
}

test "defects make no difference, but a set that's retired or in the workshop isn't due" {
  play(() => {
    crew = due_fasers()
    for number in ["W-03", "W-09"] { report(crew.rafal, number, each(:unusable, :minor)) }
    expect shown_to(crew.marek).sets.map(it => Text(it.number)) == ["W-02", "W-01", "W-03"]
    _ = crew.chief.send(Server.register.retire(seen(crew.chief, "W-01"), "Lost"))
    start_work(crew.ola, "W-02")
    wait_until("2027-03-09T09:00:00Z")
    expect shown_to(crew.marek).sets.map(it => Text(it.number)) == ["W-03", "W-04"]
  })
}

test "an overdue set keeps the date that it missed, whatever the chief has changed since" {
  play(() => {
    crew = due_fasers()
    wait_until("2027-03-06T09:00:00Z")
    date_sets(crew.chief, ["W-02"], march(6))
    interval_is(crew.chief, each(30, 90, none))
    first = shown_to(crew.marek).sets[0]
    expect first.number == "W-02" and first.is_overdue and first.due_on == march(5)
  })
}

test "a set that would take the teams below the minimum must wait, but a repair never does" {
  play(() => {
    crew = due_fasers()
    date_sets(crew.chief, fasers(4, 6), march(8 - 30))
    report(crew.rafal, "W-06", :unusable)
    for (minimum, expected) in [
      (2, "W-02 W-01 W-03 W-04 W-05 W-06 3>2"),
      (3, "W-02 W-01 (W-03) (W-04) (W-05) W-06 3>3"),
      (4, "(W-02) (W-01) (W-03) (W-04) (W-05) W-06 3>3"),
    ] {
      minimum_is(crew.chief, minimum)
      expect shown_to(crew.marek).summary() == expected
    }
  })
}

test "only a mechanic is shown the due sets" {
  play(() => {
    crew = due_fasers()
    for other in [copy crew.rafal, copy crew.chief] {
      expect shown_to(other) fails e and e.message == "Only a mechanic can do that."
    }

    expect crew.marek.send(Server.trolley.preview("no such model")) fails e and e.kind is :not_found
  })
}
