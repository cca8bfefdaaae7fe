// A small brigade for scenes to start from.
import calls { Edit, Seen }
import time { Date }
import extra/data_table { Query }
import server/scenarios { TestClient, checkpoint, wait }
import ../share/condition { Severity }
import ../share/readiness { Minimum, Policy }
import ../share/service { Interval }
import ./account { signed_in }
import ./bench
import ./breathing_set { Note }
import ./cards { SetCard, Sight }
import ./desk
import ./history
import ./models { Model, ModelName }
import ./people { invited }
import ./policy
import ./register
import ./reports
import ./schedule { Dated }

// Rafal is a rescuer, and Marek and Ola are mechanics.
pub data Brigade { chief: TestClient, rafal: TestClient, marek: TestClient, ola: TestClient }

// A team takes three sets. Those of model W-70 are W-1, W-2 and so on, and those of BG4 are D-1 on.
pub fn brigade(w70: Int, bg4: Int, minimum: Minimum) -> Brigade {
  chief = signed_in("chief")
  set_policy(chief, Policy { team_size: 3, minimum })
  for (name, prefix, count) in [("W-70", "W", w70), ("BG4", "D", bg4)] {
    add_model(chief, name)
    if count > 0 { add_sets(chief, "{prefix}-1..{prefix}-{count}", model: name) }
  }

  with_crew(chief)
}

// W-01 to W-10 are Faser W-70s. They make two teams of five, which is just the minimum.
pub fn ten_fasers() -> Brigade {
  chief = signed_in("chief")
  add_model(chief, "Faser W-70")
  add_sets(chief, "W-01..W-10")
  with_crew(chief)
}

// Those sets, with an interval of 30 days. W-01 is due on 5 March, and the others on 22 March.
pub fn serviced_fasers() -> Brigade {
  crew = ten_fasers()
  interval_is(crew.chief, 30)
  date_sets(crew.chief, fasers(1, 1), february(3))
  date_sets(crew.chief, fasers(2, 10), february(20))
  crew
}

// Five BG 4s with no interval, and thirteen Faser W-70s with one of 30 days, which make three
// teams. W-02 is due on 5 March, W-01 and W-03 on 8 March, W-04 on 9 March, and the others on 22
// March.
pub fn due_fasers() -> Brigade {
  crew = ten_fasers()
  chief = crew.chief
  add_sets(chief, "W-11..W-13")
  add_model(chief, "BG 4")
  add_sets(chief, "D-01..D-05", model: "BG 4")
  interval_is(chief, 30)
  make_due(chief, ["W-02"], march(5))
  make_due(chief, ["W-01", "W-03"], march(8))
  make_due(chief, ["W-04"], march(9))
  make_due(chief, fasers(5, 13), march(22))
  crew
}

pub fn minimum_is(chief: TestClient, minimum: Minimum) {
  set_policy(chief, Policy { team_size: 5, minimum })
}

pub fn fasers(first: Int, last: Int) -> List<Text> {
  List.filled_by(last - first + 1, i => "W-{(first + i).zero_pad(2)}")
}

pub fn with_crew(chief: TestClient) -> Brigade {
  Brigade {
    chief,
    rafal: invited("Rafal").0,
    marek: invited("Marek", :mechanic).0,
    ola: invited("Ola", :mechanic).0,
  }
}

pub fn add_model(chief: TestClient, name: Str) {
  _ = chief.send(Server.models.add(ModelName.of(name) else never))
}

pub fn model_named(chief: TestClient, name: Str) -> Model {
  all_models = chief.send(Server.models.list())
  copy (all_models.first_where(it => it.name == name) else panic("there's no such model"))
}

pub fn add_sets(chief: TestClient, numbers: Str, model: Str = "Faser W-70") {
  _ = chief.send(Server.register.add(model_named(chief, model).id, numbers))
}

pub fn set_policy(chief: TestClient, new: Policy) {
  _ = chief.send(Server.policy.update(Edit.of(chief.send(Server.policy.current()), new)))
}

pub fn card(viewer: TestClient, number: Str) -> SetCard {
  all_sets = viewer.send(Server.cards.list())
  copy (all_sets.first_where(it => it.number == number) else panic("there's no such set"))
}

// The address of the set's own screen.
pub fn set_address(viewer: TestClient, number: Str) -> Text { "/sets/{card(viewer, number).id}" }

pub fn report(
  reporter: TestClient,
  number: Str,
  severity: Severity,
  description: Note = "It leaks",
) {
  _ = reporter.send(Server.reports.add(card(reporter, number).id, severity, description))
}

// The desk's figure. Each set's effect on the teams has to start from it too.
pub fn teams(viewer: TestClient) -> Int {
  count = viewer.send(Server.desk.today()).teams
  expect viewer.send(Server.cards.list()).all(it => it.effect.before == count)
  count
}

// What the page would send with a decision about this set.
pub fn seen(viewer: TestClient, number: Str) -> Seen<Sight> { Seen.of(card(viewer, number).sight) }

pub fn start_work(mechanic: TestClient, number: Str) {
  _ = mechanic.send(Server.bench.start(seen(mechanic, number)))
}

pub fn take_over(mechanic: TestClient, number: Str) {
  mechanic.send(Server.bench.take_over(seen(mechanic, number)))
}

// Records a repair of all the set's open defects.
pub fn record_repair(mechanic: TestClient, number: Str, work: Note = "Fitted a new seal") {
  fixed_ids = card(mechanic, number).defects.map(defect => defect.id)
  mechanic.send(Server.bench.record(seen(mechanic, number), fixed_ids, work, is_service: false))
}

// Records the periodic service, and no defect as fixed.
pub fn record_service(mechanic: TestClient, number: Str) {
  mechanic.send(Server.bench.record(seen(mechanic, number), [], "Serviced", is_service: true))
}

pub fn send_back(mechanic: TestClient, number: Str) {
  mechanic.send(Server.bench.send_back(seen(mechanic, number), "A strap is loose"))
}

pub fn sign_off(mechanic: TestClient, number: Str) {
  _ = mechanic.send(Server.bench.sign_in(seen(mechanic, number)))
}

pub fn retire(chief: TestClient, number: Str) {
  _ = chief.send(Server.register.retire(seen(chief, number), "Crushed"))
}

pub fn restore(chief: TestClient, number: Str) {
  _ = chief.send(Server.register.restore(seen(chief, number)))
}

pub fn retire_and_return(chief: TestClient, number: Str) {
  retire(chief, number)
  restore(chief, number)
}

// ## The service calendar

// Scenes start on 1 March 2027.
pub fn january(day: Int) -> Date { Date { year: 2027, month: 1, day } }
pub fn february(day: Int) -> Date { Date { year: 2027, month: 2, day } }
pub fn march(day: Int) -> Date { Date { year: 2027, month: 3, day } }
pub fn april(day: Int) -> Date { Date { year: 2027, month: 4, day } }

pub fn wait_until(moment: Str) { wait(time_until(moment)) }

pub fn time_until(moment: Str) -> Duration {
  Duration.from_ms((time.parse(moment) else never).ms() - checkpoint().at)
}

pub fn interval_is(chief: TestClient, interval: Interval?, model: Str = "Faser W-70") {
  saved = model_named(chief, model)
  shown = chief.send(Server.schedule.preview_interval(saved.id, interval))
  _ = chief.send(Server.schedule.set_interval(saved.id, shown, Edit.of(saved.interval, interval)))
}

pub fn date_sets(chief: TestClient, numbers: [Text], day: Date) {
  sets = chief.send(Server.cards.list())
    .filter(it => numbers.has(it.number))
    .map(it => Dated { id: it.id, last_service: it.last_service, times_dated: it.times_dated })
  shown = chief.send(Server.schedule.preview_last_service(sets, day))
  chief.send(Server.schedule.set_last_service(sets, day, shown))
}

// Enters the last service that makes them due on that day, with an interval of 30 days.
pub fn make_due(chief: TestClient, numbers: [Text], day: Date) {
  date_sets(chief, numbers, day.plus_days(-30) else never)
}

// The end of the log, in the order that it was written.
pub fn newest_entries(viewer: TestClient, count: Int) -> List<Text> {
  viewer.send(Server.history.search(Query {})).rows[..count].reversed().map(row => {
    "{row.event.label}|{row.number}|{row.note}|{row.author}|{row.effect.before}>{row.effect.after}"
  })
}
