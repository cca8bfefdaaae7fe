// Plays generated shifts against the real server and against a slow, plain account of the brief. It
// shares no code with the server, so that one slip can't be in both.
import time { Date }
import extra/data_table { Query }
import server/scenarios { TestClient, wait }
import ../share/readiness { Policy }
import ./brigade {
  Brigade, brigade, card, date_sets, interval_is, march, record_repair, report, restore, retire,
  seen, send_back, set_policy, sign_off, start_work, take_over,
}
import ../share/service { Interval }
import ./outlook
import ./desk
import ./history { LogRow }
import ./people { invited }
import ./queue { WaitingRepair }
import ./main { play }
import ./bench
import ./trolley

type Which = Int where 0 <= it <= 6
type Who = marek | ola | piotr

type Step =
  | break_down(Which)
  | wear(Which)
  | push_on(Who, Which)  // Take it, record its repair or sign it in, whichever is next.
  | take_over(Who, Which)
  | send_back(Who, Which)
  | retire_or_restore(Which)
  | set_minimum(Which)
  | set_team_size(Which)
  | service(Who, Which)  // As `push_on`, but a record includes the periodic service.
  | pass_days(Which)
  | set_interval(Which, Which)  // of that set's model, to none or from 14 days to 19
  | set_date(Which, Which)      // to so many times three days ago
  | take_due_sets(Who, Which)   // of that set's model

const numbers: [Str] = ["W-1", "W-2", "W-3", "W-4", "D-1", "D-2", "D-3"]

// The plain account numbers its days from 1 March, which is day 1.
fn date_of(day: Int) -> Date { march(1).plus_days(day - 1) else never }

data PlainSet {
  is_broken: Bool = false,
  is_retired: Bool = false,
  workers: List<Who> = [],  // It's on the rack while this is empty. The last one has it now.
  is_recorded: Bool = false,
  broke_since_record: Bool = false,
  interval: Int? = none,
  last_service: Int? = none,
  recorded_service: Int? = none,
  service_days: List<Int> = [],  // of each record that included it, since the set left the rack
  is_serviced_here: Bool = false,
  is_overdue: Bool = false,
  missed: Int? = none,
}

data Plain { sets: List<PlainSet>, minimum: Int, team_size: Int = 3, today: Int = 1 }

fn PlainSet.is_fit(self) -> Bool {
  not @is_broken and not @is_overdue and not @is_retired and @workers.is_empty()
}

fn PlainSet.due(self) -> Int? { (try @last_service) + (try @interval) }

fn PlainSet.on_day(self, day: Int) -> PlainSet {
  is_late = not @is_overdue and not @is_retired and @due() is some(due) and due < day
  if is_late { PlainSet { ..self, is_overdue: true, missed: @due() } } else { copy self }
}

fn Plain.on_day(self, day: Int) -> Plain {
  Plain { ..self, today: day, sets: @sets.map(set => set.on_day(day)) }
}

fn PlainSet.signed_in(self, today: Int) -> PlainSet {
  back = PlainSet {
    is_broken: @broke_since_record,
    interval: @interval,
    last_service: if @recorded_service is none { @last_service } else { @recorded_service },
    is_serviced_here: @is_serviced_here or @recorded_service is not none,
    is_overdue: @is_overdue and @recorded_service is none,
    missed: if @recorded_service is none { @missed } else { none },
  }

  back.on_day(today)
}

// Whether it will count if the work goes on as it stands.
fn PlainSet.comes_back(self, today: Int) -> Bool { not @is_recorded or @signed_in(today).is_fit() }

fn PlainSet.break_down(edit self) {
  @is_broken = true
  @broke_since_record = @is_recorded
}

// The number of teams if one set were as given.
fn Plain.teams_if(self, which: Which, set: PlainSet) -> Int {
  var sets = copy @sets
  sets[which] = set
  sets[..4].count(it => it.is_fit()) / @team_size + sets[4..].count(it => it.is_fit()) / @team_size
}

fn Plain.teams(self) -> Int { @teams_if(0, @sets[0]) }

fn Plain.must_wait(self, which: Which) -> Bool {
  @sets[which].is_fit() and @teams_if(which, PlainSet { is_broken: true }) < @minimum
}

// The due sets of that set's model, each as its date and its index, in the order that they go.
fn Plain.due_sets(self, which: Which) -> List<(Int, Which)> {
  var found = List<(Int, Which)>()
  for i in 0..7 {
    set = @sets[i]
    if (i < 4) != (which < 4) or set.is_retired or not set.workers.is_empty() { continue }
    date = (if set.is_overdue { set.missed } else { set.due() }) else continue
    if set.is_overdue or @today <= date <= @today + 7 { found.push((date, i)) }
  }

  found.sorted()
}

// It's as if the mechanic pressed each due set's own button in turn.
fn take_due_sets(edit plain: Plain, mechanic: TestClient, who: Who, which: Which) {
  (due, teams_before) = (plain.due_sets(which), plain.teams())
  model_id = card(mechanic, numbers[which]).model_id
  racks = mechanic.send(Server.desk.today()).racks
  expect racks.any(it => it.model_id == model_id and it.offers_due_sets) == (due.size >= 2)
  shown = mechanic.send(Server.trolley.preview(model_id))
  expect shown.sets.size == due.size
  for n, (date, i) in due {
    row = shown.sets[n]
    expect row.number == numbers[i] and row.due_on == date_of(date)
    expect row.is_overdue == plain.sets[i].is_overdue and row.must_wait == plain.must_wait(i)
    if not plain.must_wait(i) { plain.sets[i].workers.push(who) }
  }

  expect (shown.effect.before, shown.effect.after) == (teams_before, plain.teams())
  expect (mechanic.send(Server.trolley.start(shown)) fails _)
    == due.all(it => plain.sets[it.1].workers.is_empty())
}

fn push_on(
  edit plain: Plain,
  mechanic: TestClient,
  who: Who,
  which: Which,
  is_service: Bool = false,
) {
  (number, must_wait, today) = (numbers[which], plain.must_wait(which), copy plain.today)
  edit set = plain.sets[which]
  if set.is_retired {
    expect start_work(mechanic, number) fails _
    expect record_repair(mechanic, number) fails _
    expect sign_off(mechanic, number) fails _
  } else if set.workers.is_empty() {
    expect (start_work(mechanic, number) fails _) == must_wait
    if not must_wait { set.workers.push(who) }
  } else if not set.is_recorded {
    set.is_recorded = set.workers.last() == who
    fixed_ids = card(mechanic, number).defects.map(defect => defect.id)
    recording = Server.bench.record(seen(mechanic, number), fixed_ids, "Done", is_service)
    expect (mechanic.send(recording) fails _) != set.is_recorded
    if set.is_recorded and is_service {
      set.service_days.push(today)
      set.recorded_service = set.service_days.min()
    }
  } else {
    expect (sign_off(mechanic, number) fails _) == set.workers.has(who)
    if not set.workers.has(who) { set = set.signed_in(today) }
  }
}

fn try_take_over(edit set: PlainSet, mechanic: TestClient, who: Who, number: Str) {
  may = not set.is_retired
    and not set.is_recorded
    and set.workers.last() is some(holder)
    and holder != who
    and (set.workers.has(who) or Who.all.any(other => other != who and not set.workers.has(other)))
  expect (take_over(mechanic, number) fails _) != may
  if may { set.workers.push(who) }
}

fn try_send_back(edit set: PlainSet, mechanic: TestClient, number: Str) {
  may = not set.is_retired and set.is_recorded
  expect (send_back(mechanic, number) fails _) != may
  if may {
    set = PlainSet { ..set, is_recorded: false, broke_since_record: false, recorded_service: none }
  }
}

fn retire_or_restore(edit set: PlainSet, chief: TestClient, number: Str) {
  if set.is_retired {
    restore(chief, number)
    set.break_down()
  } else {
    retire(chief, number)
  }

  set.is_retired = not set.is_retired
}

fn apply(edit plain: Plain, crew: Brigade, mechanics: [TestClient], step: Step) {
  match step {
    :break_down(which) => {
      report(crew.rafal, numbers[which], :unusable)
      plain.sets[which].break_down()
    }
    :wear(which) => report(crew.rafal, numbers[which], :minor)
    :push_on(who, which) => push_on(edit plain, mechanics[Int(who)], who, which)
    :take_over(who, which) =>
      try_take_over(edit plain.sets[which], mechanics[Int(who)], who, numbers[which])
    :send_back(who, which) =>
      try_send_back(edit plain.sets[which], mechanics[Int(who)], numbers[which])
    :retire_or_restore(which) =>
      retire_or_restore(edit plain.sets[which], crew.chief, numbers[which])
    :service(who, which) => push_on(edit plain, mechanics[Int(who)], who, which, is_service: true)
    :take_due_sets(who, which) => take_due_sets(edit plain, mechanics[Int(who)], who, which)
    :pass_days(n) => {
      days = min(n, 30 - plain.today)  // A session lasts 30 days.
      wait(24h * days, jumps: 1)
      wait(2s)
      plain.today += days
    }
    :set_interval(which, n) => {
      interval = Interval.of(13 + n)
      interval_is(crew.chief, interval, model: if which < 4 { "W-70" } else { "BG4" })
      for i in 0..7 {
        if (i < 4) == (which < 4) { plain.sets[i].interval = interval }
      }
    }
    :set_date(which, n) => {
      (day, is_locked) = (plain.today - 3 * n, plain.sets[which].is_serviced_here)
      expect (date_sets(crew.chief, [numbers[which]], date_of(day)) fails _) == is_locked
      if not is_locked { plain.sets[which].last_service = day }
    }
    :set_minimum(n) => plain.minimum = n % 4
    :set_team_size(n) => plain.team_size = n % 4 + 1
  }

  plain = plain.on_day(plain.today)
  if step is :set_minimum(_) | :set_team_size(_) {
    set_policy(crew.chief, Policy { team_size: plain.team_size, minimum: plain.minimum })
  }
}

fn compare(plain: Plain, viewer: TestClient) {
  (today, teams) = (viewer.send(Server.desk.today()), plain.teams())
  all_back = plain.sets.map(set => PlainSet { is_retired: set.is_retired })
  expect today.teams == teams
    and today.teams_if_all_back == Plain { ..plain, sets: all_back }.teams()
  shown = today.racks.flat_map(rack => rack.ready + rack.away)
  expect shown.size == plain.sets.count(set => not set.is_retired)
  for which in 0..7 {
    if plain.sets[which].is_retired { continue }
    (set, card) =
      (plain.sets[which], shown.first_where(it => it.number == numbers[which]) else never)
    moved = PlainSet { is_broken: set.is_fit() or not set.comes_back(plain.today) }
    expect card.status.counts == set.is_fit() and card.must_wait == plain.must_wait(which)
    expect (card.effect.before, card.effect.after) == (teams, plain.teams_if(which, moved))
    expect card.due_on == set.due().map(due => date_of(due))
      and (card.overdue is not none) == set.is_overdue
    expect card.job?.first_serviced_on == set.service_days.min().map(day => date_of(day))
    is_soon = set.is_fit() and set.due() is some(due) and due - 7 <= plain.today
    expect today.minor_jobs.any(job => job.card.id == card.id and job.card.is_due_soon) == is_soon
    expect today.undated.has(card) == (set.interval is not none and set.last_service is none)
  }

  gains = today.repairs.map(repair => repair.card.effect.after)
  expect gains == gains.sorted().reversed()
  expect gains.size == plain.sets.count(
    set => (set.is_broken or set.is_overdue) and not set.is_retired and set.workers.is_empty()
  )
  compare_repairs(plain, today.repairs)
  compare_outlook(plain, viewer)
}

fn compare_outlook(plain: Plain, viewer: TestClient) {
  forecast = viewer.send(Server.outlook.ahead())
  expect forecast.days.size == 31
  var eve = copy plain, warned: Int? = none
  for n, shown in forecast.days {
    later = plain.on_day(plain.today + n)
    expect shown.day == date_of(later.today) and shown.teams == later.teams()
    for which, number in numbers {
      expect shown.stopping.any(it => it.number == number)
        == (eve.sets[which].is_fit() and not later.sets[which].is_fit())
    }

    if eve.teams() >= plain.minimum and later.teams() < plain.minimum { warned = later.today }
    eve = later
  }

  expect forecast.shortfall?.day == warned.map(day => date_of(day))
}

// The repairs are in the order that NOTES.md gives, ages aside. Each relies on just those sets in
// the workshop that will count if the work goes on as it stands.
fn compare_repairs(plain: Plain, repairs: [WaitingRepair]) {
  var ranks = List<(Bool, Int, Bool)>()
  for repair in repairs {
    (from, to) = if repair.card.number.starts_with("W") { (0, 4) } else { (4, 7) }
    var fit = 0, owned = 0, coming = List<Text>()
    for which in from..to {
      set = plain.sets[which]
      if set.is_retired { continue }
      owned += 1
      if set.is_fit() { fit += 1 }
      if not set.workers.is_empty() and set.comes_back(plain.today) { coming.push(numbers[which]) }
    }

    next_team = (fit / plain.team_size + 1) * plain.team_size
    expect repair.in_hand == coming and repair.sets_short == next_team - fit
    expect (repair.outlook is :adds_spare) == (owned < next_team)
    ranks.push((owned < next_team, next_team - fit, fit + coming.size >= next_team))
  }

  expect ranks == ranks.sorted()
}

// A step that changed anything but the day has one entry, and then each set that became overdue has
// one. Each says what it did to the teams.
fn compare_log(was: Plain, plain: Plain, step: Step, added: [LogRow]) {
  var lapsed =
    List.filled_by(7, i => i).filter(i => plain.sets[i].is_overdue and not was.sets[i].is_overdue)
  lapsed.sort_by(i => plain.sets[i].due() else never)
  var so_far = copy plain, expected = List<(Int, Int)>()
  if step is not :push_on(_, _) | :service(_, _) {
    for i in lapsed { so_far.sets[i].is_overdue = false }
  }

  is_logged = step is not :pass_days(_) and (plain != was or step is :break_down(_) | :wear(_))
  if is_logged { expected.push((was.teams(), so_far.teams())) }
  for i in lapsed {
    teams_before = so_far.teams()
    so_far.sets[i].is_overdue = true
    expected.push((teams_before, so_far.teams()))
  }

  expect added.reversed().map(row => (row.effect.before, row.effect.after)) == expected
  expect added.reversed().filter(row => row.event is :overdue).map(row => row.number)
    == lapsed.map(i => Text(numbers[i]))
}

// Each set that was taken has an entry of its own, with the teams at its turn.
fn compare_taken(was: Plain, plain: Plain, which: Which, added: [LogRow]) {
  var so_far = copy was, expected = List<(Text, Bool, Int, Int)>()
  for (_, i) in was.due_sets(which) {
    if plain.sets[i].workers.is_empty() { continue }
    teams_before = so_far.teams()
    so_far.sets[i] = plain.sets[i]
    expected.push((numbers[i], was.sets[i].is_fit(), teams_before, so_far.teams()))
  }

  expect expected == added.reversed().map(row => {
    (row.number, row.event is :minor_work_started, row.effect.before, row.effect.after)
  })
}

fn play_shift(steps: [Step]) {
  play(() => {
    crew = brigade(w70: 4, bg4: 3, minimum: 1)
    mechanics = [copy crew.marek, copy crew.ola, invited("Piotr", :mechanic).0]
    var plain = Plain { sets: List.filled(7, PlainSet {}), minimum: 1 }
    var entries = crew.rafal.send(Server.history.search(Query {})).total
    for step in steps {
      was = copy plain
      apply(edit plain, crew, mechanics, step)
      compare(plain, crew.rafal)
      log = crew.rafal.send(Server.history.search(Query {}))
      added = log.rows[..log.total - entries]
      if step is :take_due_sets(_, which) {
        compare_taken(was, plain, which, added)
      } else {
        compare_log(was, plain, step, added)
      }

      entries = log.total
    }
  })
}

test "the desk and its refusals agree with a plain account of the brief" (steps: List<Step>)
    with scenarios {
  set_time_limit(5m)
  play_shift(steps)
}

// Generated steps seldom carry one set all the way round.
test "they agree all through a repair, wherever a new breakdown falls in it" with scenarios {
  var steps: List<Step> = [
    :push_on(:marek, 4), :push_on(:marek, 4), :push_on(:marek, 4), :push_on(:ola, 4),
  ]
  steps.insert(each(0..=4), :break_down(4))
  play_shift(steps)
}

test "they agree on the waiting repairs, whatever becomes of one in the workshop" with scenarios {
  var steps: List<Step> = [:push_on(:marek, 0), :push_on(:marek, 0), :push_on(:ola, 0)]
  steps.insert(each(0..=3), each(Step.break_down(0), :wear(0), :retire_or_restore(0)))
  play_shift([Step.set_minimum(0), :break_down(1), :break_down(4)] + steps)
}

test "they agree when a repair is sent back, whatever befalls the set meanwhile" with scenarios {
  var steps: List<Step> = [
    :break_down(0), :push_on(:marek, 0), :push_on(:marek, 0), :send_back(:ola, 0),
    :push_on(:marek, 0), :push_on(:ola, 0),
  ]
  at = each(1..=5)
  mishap: List<Step> = each(
    [Step.retire_or_restore(0), :push_on(:ola, 0), :retire_or_restore(0)],
    [Step.take_over(:ola, 0)],
    [Step.set_team_size(1)],
  )
  play_shift(steps[..at] + mishap + steps[at..])
}

test "they agree when every set has broken down" with scenarios {
  play_shift(List.filled_by(7, which => Step.break_down(which)))
}

// Every set has a date, and they run out from 3 March on.
fn with_dates(steps: [Step]) -> List<Step> {
  [Step.set_interval(0, 6), :set_interval(4, 4)]
    + List.filled_by(7, which => Step.set_date(which, 6 - which))
    + steps
}

test "they agree while sets are running out" (steps: List<Step>) with scenarios {
  set_time_limit(5m)
  play_shift(with_dates(steps))
}

test "they agree all through a service, wherever the calendar moves in it" with scenarios {
  set_time_limit(5m)
  var steps: List<Step> = [
    :service(:marek, 0),
    each(Step.service(:marek, 0), :push_on(:marek, 0)),
    :push_on(:ola, 0),
  ]
  mishap: List<Step> = each(
    [Step.pass_days(2)],
    [Step.pass_days(6), :set_date(0, 0), :pass_days(6), :pass_days(6), :set_interval(0, 1)],
    [Step.retire_or_restore(0), :pass_days(6), :retire_or_restore(0)],
  )
  at = each(0..=3)
  play_shift(with_dates(steps[..at] + mishap + steps[at..]))
}

test "they agree on a service that's recorded again, whatever happens in between" with scenarios {
  set_time_limit(5m)
  between: List<Step> = each(
    [Step.push_on(:marek, 0), :send_back(:marek, 0)],
    [Step.service(:marek, 0), :pass_days(6), :send_back(:ola, 0)],
    [Step.take_over(:piotr, 0), :take_over(:marek, 0)],
    [Step.retire_or_restore(0), :pass_days(6), :pass_days(6), :pass_days(6), :retire_or_restore(0)],
  )
  first: List<Step> = [:service(:marek, 0), :service(:marek, 0), :pass_days(2), :send_back(:ola, 0)]
  again: List<Step> = [
    :service(:marek, 0), :push_on(:ola, 0), :service(:marek, 0), :service(:marek, 0),
  ]
  play_shift(with_dates(first + between + again))
}

// W-1 is overdue, W-2 and W-3 are due soon, and W-4 falls due with one more day.
test "they agree on taking due sets, at each minimum and whatever has befallen one" with scenarios {
  set_time_limit(5m)
  mishap = each(Step.break_down(2), :push_on(:ola, 1), :retire_or_restore(0), :pass_days(1))
  play_shift(with_dates([
    Step.pass_days(2), :set_team_size(each(1, 2)), :set_minimum(each(1, 2, 3)), mishap,
    :take_due_sets(:marek, 0), :take_due_sets(:ola, 4), :service(:marek, 0), :service(:ola, 0),
  ]))
}
