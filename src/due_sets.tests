// Taking a model's due sets in one go.
import server/scenarios { TestClient, move_clock, wait }
import ../share/readiness { Minimum }
import ./brigade {
  add_sets, card, date_sets, due_fasers, fasers, interval_is, make_due, march, minimum_is,
  newest_entries, record_service, report, retire, sign_off, start_work, teams, time_until,
  wait_until,
}
import ./desk
import ./main { play }
import ./trolley

with scenarios

fn shown_to(viewer: TestClient) -> DueSets {
  viewer.send(Server.trolley.preview(card(viewer, "W-13").model_id))
}

// Such as "W-02 W-01 (W-03) 3>2", where W-03 must wait.
fn DueSets.summary(self) -> Text {
  numbers = @sets.map(it => if it.must_wait { "({it.number})" } else { Text(it.number) })
  "{numbers.join(" ")} {@effect.before}>{@effect.after}"
}

test "a set is due from seven days before its date in Poland, and the earliest comes first" {
  play(() => {
    crew = due_fasers()
    wait_until("2027-03-01T22:59:00Z")
    expect shown_to(crew.marek).summary() == "W-02 W-01 W-03 3>3"
    wait_until("2027-03-01T23:00:00Z")
    expect shown_to(crew.marek).summary() == "W-02 W-01 W-03 W-04 3>2"
    expect shown_to(crew.marek).sets.map(it => it.due_on) == [5, 8, 8, 9].map(day => march(day))
  })
}

test "ties go by number, as people count, and another model's sets aren't shown" {
  play(() => {
    crew = due_fasers()
    add_sets(crew.chief, "A-10, A-9")
    interval_is(crew.chief, 30, model: "BG 4")
    make_due(crew.chief, ["A-10", "A-9", "D-01"], march(8))
    expect shown_to(crew.marek).summary() == "W-02 A-9 A-10 W-01 W-03 4>3"
  })
}

test "defects make no difference, but a set that's retired or in the workshop isn't due" {
  play(() => {
    crew = due_fasers()
    for number in ["W-03", "W-09"] { report(crew.rafal, number, each(:unusable, :minor)) }
    expect shown_to(crew.marek).sets.map(it => Text(it.number)) == ["W-02", "W-01", "W-03"]
    retire(crew.chief, "W-01")
    start_work(crew.ola, "W-02")
    wait_until("2027-03-09T09:00:00Z")
    expect shown_to(crew.marek).sets.map(it => Text(it.number)) == ["W-03", "W-04"]
  })
}

test "an overdue set keeps the date that it missed, whatever the chief has changed since" {
  play(() => {
    crew = due_fasers()
    wait_until("2027-03-06T09:00:00Z")
    date_sets(crew.chief, ["W-02"], march(6))
    interval_is(crew.chief, each(30, 90, none))
    first = shown_to(crew.marek).sets[0]
    expect first.number == "W-02" and first.is_overdue and first.due_on == march(5)
  })
}

test "a set that would take the teams below the minimum must wait, but a repair never does" {
  play(() => {
    crew = due_fasers()
    make_due(crew.chief, fasers(4, 6), march(8))
    report(crew.rafal, "W-06", :unusable)
    for (minimum, expected) in [
      (2, "W-02 W-01 W-03 W-04 W-05 W-06 3>2"),
      (3, "W-02 W-01 (W-03) (W-04) (W-05) W-06 3>3"),
      (4, "(W-02) (W-01) (W-03) (W-04) (W-05) W-06 3>3"),
    ] {
      minimum_is(crew.chief, minimum)
      expect shown_to(crew.marek).summary() == expected
    }
  })
}

test "only a mechanic is shown the due sets" {
  play(() => {
    crew = due_fasers()
    for other in [copy crew.rafal, copy crew.chief] {
      expect shown_to(other) fails e and e.message == "Only a mechanic can do that."
    }

    expect crew.marek.send(Server.trolley.preview("no such model")) fails e and e.kind is :not_found
  })
}

// ## Confirming

fn confirm(mechanic: TestClient, shown: DueSets) -> Effect {
  mechanic.send(Server.trolley.start(shown))
}

fn benches(viewer: TestClient) -> List<Text> {
  viewer.send(Server.desk.today()).on_bench
    .map(it => "{it.number} {it.job?.mechanic else ""}")
    .sorted()
}

test "each set that's taken is then a job of its own" {
  play(() => {
    crew = due_fasers()
    expect confirm(crew.marek, shown_to(crew.marek)) == Effect { before: 3, after: 3 }
    expect newest_entries(crew.rafal, 3)
      == ["W-02", "W-01", "W-03"].map(number => "Taken for minor work|{number}||Marek|3>3")

    record_service(crew.marek, "W-02")
    expect sign_off(crew.marek, "W-02") fails e and e.message.contains("your own repair")
    sign_off(crew.ola, "W-02")
    expect card(crew.rafal, "W-02").status is :ready
      and card(crew.rafal, "W-02").due_on == march(31)
    expect benches(crew.rafal) == ["W-01 Marek", "W-03 Marek"]
    expect card(crew.rafal, each("W-01", "W-03")).due_on == march(8)
  })
}

test "a team is lost on the entry of the set that cost it" {
  play(() => {
    crew = due_fasers()
    wait_until("2027-03-02T09:00:00Z")
    expect confirm(crew.marek, shown_to(crew.marek)) == Effect { before: 3, after: 2 }
    expect newest_entries(crew.rafal, 4) == [
      "Taken for minor work|W-02||Marek|3>3", "Taken for minor work|W-01||Marek|3>3",
      "Taken for minor work|W-03||Marek|3>3", "Taken for minor work|W-04||Marek|3>2",
    ]
  })
}

test "overdue and unusable sets are taken for repair, in their turn" {
  play(() => {
    crew = due_fasers()
    wait_until("2027-03-06T09:00:00Z")
    for number in ["W-03", "W-09"] { report(crew.rafal, number, :unusable) }
    report(crew.rafal, "W-10", :minor)
    shown = shown_to(crew.marek)
    expect shown.summary() == "W-02 W-01 W-03 W-04 3>2"
    _ = confirm(crew.marek, shown)
    expect newest_entries(crew.rafal, 4) == [
      "Taken for repair|W-02||Marek|3>3", "Taken for minor work|W-01||Marek|3>2",
      "Taken for repair|W-03||Marek|2>2", "Taken for minor work|W-04||Marek|2>2",
    ]

    expect benches(crew.rafal) == fasers(1, 4).map(number => "{number} Marek")
  })
}

test "the sets that must wait stay on the rack, and the repairs among them still go" {
  play(() => {
    crew = due_fasers()
    wait_until("2027-03-06T09:00:00Z")
    report(crew.rafal, "W-04", :unusable)
    (minimum, taken): (Minimum, List<Text>) =
      each((3, ["W-01", "W-02", "W-04"]), (4, ["W-02", "W-04"]))
    minimum_is(crew.chief, minimum)
    expect confirm(crew.marek, shown_to(crew.marek)) == Effect { before: 3, after: 3 }
    expect benches(crew.rafal) == taken.map(number => "{number} Marek")
    expect confirm(crew.marek, shown_to(crew.marek)) fails e
      and e.message == "No due set can be taken now."
  })
}

type Change =
  | one_is_taken
  | one_is_retired
  | one_is_reported
  | one_falls_due
  | a_day_passes
  | dates_move
  | a_spare_breaks
  | another_team_is_lost
  | minimum_rises

test "none is taken if the sets, or what taking them does to the teams, have changed" {
  play(() => {
    crew = due_fasers()
    shown = shown_to(crew.marek)
    match each(Change.all) {
      :one_is_taken => start_work(crew.ola, "W-01")
      :one_is_retired => retire(crew.chief, "W-01")
      :one_is_reported => report(crew.rafal, "W-01", :minor)
      :one_falls_due => make_due(crew.chief, ["W-09"], march(8))
      :a_day_passes => wait_until("2027-03-02T09:00:00Z")
      :dates_move => {
        date_sets(crew.chief, ["W-04"], march(1))
        interval_is(crew.chief, 29)
      }
      :a_spare_breaks => report(crew.rafal, "W-09", :unusable)
      :another_team_is_lost => report(crew.rafal, "D-01", :unusable)
      :minimum_rises => minimum_is(crew.chief, 4)
    }

    as_it_was = crew.rafal.send(Server.desk.today())
    expect confirm(crew.marek, shown) fails e and e.code == "sets_changed"
    expect crew.rafal.send(Server.desk.today()) == as_it_was
  })
}

test "a change that leaves the sets and the teams as they were shown doesn't get in the way" {
  play(() => {
    crew = due_fasers()
    wait_until("2027-03-02T09:00:00Z")
    shown = shown_to(crew.marek)
    report(crew.rafal, "W-09", :unusable)
    minimum_is(crew.chief, 1)
    wait_until("2027-03-03T09:00:00Z")
    expect confirm(crew.marek, shown) == Effect { before: 3, after: 2 }
    expect newest_entries(crew.rafal, 2)
      == ["Taken for minor work|W-03||Marek|3>2", "Taken for minor work|W-04||Marek|2>2"]
  })
}

test "a page can't choose its own sets, or say that one needn't wait" {
  play(() => {
    crew = due_fasers()
    wait_until("2027-03-02T09:00:00Z")
    minimum_is(crew.chief, 3)
    var forged = shown_to(crew.marek)
    match each(0..3) {
      0 => forged.sets[3].must_wait = false
      1 => forged.sets[0].id = card(crew.marek, "W-09").id
      else => forged.sets.truncate(1)
    }

    expect confirm(crew.marek, forged) fails e and e.code == "sets_changed"
    expect benches(crew.rafal).is_empty()
  })
}

test "only a mechanic can confirm, and only once the saved day has turned" {
  play(() => {
    crew = due_fasers()
    move_clock(time_until("2027-03-01T23:00:00Z"))
    shown = shown_to(crew.marek)
    expect confirm(crew.marek, shown) fails e and e.kind is :unreachable
    wait(2s)
    for other in [copy crew.rafal, copy crew.chief] {
      expect confirm(other, shown) fails e and e.message == "Only a mechanic can do that."
    }

    expect confirm(crew.marek, shown).after == 2 and teams(crew.rafal) == 2
  })
}
