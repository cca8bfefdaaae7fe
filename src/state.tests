// These tests break each rule in `State.rules` on purpose. The mutations never do, so nothing else
// would notice if a rule were weakened or removed.
import ../share/events { Event }
import ./breathing_set { Defect, Job, Lapse, Repair }

// A team takes one set, and the minimum is one team, which W-1 makes up.
fn workshop() -> State {
  var db = State { team_size: 1, minimum: 1 }
  db.models.insert("w70", Model { name: "W-70" })
  db.models.insert("timed", Model { name: "Timed", interval: 14 })
  db.sets.insert("1", BreathingSet { number: "W-1", model_id: "w70" })
  db.log.insert("earlier", entry("ann", "1"))
  db
}

fn entry(author_id: Str, set_id: Str) -> Entry {
  Entry {
    at: Moment.epoch(),
    author_id,
    set_id,
    event: :added,
    note: "",
    teams_before: 0,
    teams_after: 0,
    minimum: 1,
  }
}

// Saves and logs a set, with none of a mutation's checks.
fn save(
  edit db: State,
  author_id: Str,
  id: Str,
  set: BreathingSet,
  event: Event = :added,
  note: Str = "",
) {
  teams_before = db.stock().teams()
  db.sets.put(id, set)
  db.log.put("later", Entry {
    ..entry(author_id, id),
    event,
    note,
    teams_before,
    teams_after: db.stock().teams(),
  })
}

fn save_minimum(edit db: State, author_id: Str, minimum: Minimum) {
  db.minimum = minimum
  logged = Entry { ..entry(author_id, ""), teams_before: 1, teams_after: 1, minimum }
  db.log.put("later", Entry { ..logged, set_id: none, event: :policy_set })
}

// Returns the name of the first rule that this edit to the workshop breaks.
fn broken_rule(user_id: Str, role: Role, make_edit: fn(edit State)) -> Text? {
  broken_rule_from(workshop(), user_id, role, make_edit)
}

// The same for a change to one more set, from `was` to `set`.
fn broken_by(
  user_id: Str,
  role: Role,
  was: BreathingSet,
  set: BreathingSet,
  event: Event = :added,
  note: Str = "",
) -> Text? {
  var before = workshop()
  before.sets.insert("2", was)
  broken_rule_from(
    before,
    user_id,
    role,
    db => save(edit db, user_id, "2", set, event: event, note: note),
  )
}

fn broken_rule_from(before: State, user_id: Str, role: Role, make_edit: fn(edit State)) -> Text? {
  var after = copy before, tx = saved_state.fake_tx(user_id, Moment.epoch(), role.rank())
  make_edit(edit after)
  saved_state.run_rules(before, after, edit tx)
  tx.broken_rule.map(error => "{error.text()}")
}

test "only the chief can set someone else's name" {
  expect broken_rule("ann", :rescuer, db => db.names.put("ann", "Ann")) is none
  expect broken_rule("bo", :chief, db => db.names.put("ann", "Ann")) is none
  expect broken_rule("bo", :mechanic, db => db.names.put("ann", "Ann"))
    == "only the chief can set someone else's name"
}

test "nobody is given another's name, though older data may share one" {
  var before = workshop()
  for id in ["bo", "cy"] { before.names.insert(id, "Jan Nowak-Lis") }
  expect broken_rule_from(before, "ann", :chief, db => db.names.put("di", "Jan Nowak")) is none
  expect broken_rule_from(
    before,
    "ann",
    :chief,
    db => db.names.put(each("cy", "di"), "jan  nowak\u{2013}lis"),
  ) == "nobody is given another's name"
}

// Adds an entry that isn't about a set.
fn log_event(edit db: State, event: Event, note: Str) {
  db.log.put("later", Entry {
    ..entry("ann", ""),
    set_id: none,
    event,
    note,
    teams_before: 1,
    teams_after: 1,
  })
}

test "every renaming is logged as what it is, with both names" {
  var before = workshop()
  before.names.insert("bo", "W-70")
  (truth, both_names) = (each(Event.person_renamed, :model_renamed), "From “W-70” to “New”")
  (event, note) = (
    each(Event.person_renamed, :model_renamed),
    each(both_names, "From “Old” to “New”", "From “W-70” to “Old”"),
  )
  is_logged = each(true, false)
  broken = broken_rule_from(before, "ann", :chief, db => {
    if truth is :person_renamed {
      db.names.put("bo", "New")
    } else {
      db.models.put("w70", Model { name: "New" })
    }

    if is_logged { log_event(edit db, event, note) }
  })

  is_true = is_logged and event == truth and note == both_names
  expect if is_true { broken is none } else { broken == "every renaming is logged" }
  expect broken_rule_from(before, "ann", :chief, db => log_event(edit db, event, note))
    == "an entry says what happened"
}

fn save_model(edit db: State, id: Str) {
  if db.models.has(id) { log_event(edit db, :model_renamed, "From “W-70” to “BG4”") }
  db.models.put(id, Model { name: "BG4" })
}

test "only the chief keeps the list of models" {
  id = each("w70", "bg4")
  expect broken_rule("ann", :chief, db => save_model(edit db, id)) is none
  expect broken_rule("ann", :mechanic, db => save_model(edit db, id))
    == "only the chief keeps the register"
}

test "only the chief adds, renumbers or retires a set" {
  (id, set, event) = each(
    ("2", BreathingSet { number: "W-2", model_id: "w70" }, Event.added),
    ("1", BreathingSet { number: "W-2", model_id: "w70" }, Event.corrected),
    ("1", BreathingSet { number: "W-1", model_id: "w70", is_retired: true }, Event.retired),
  )
  expect broken_rule("ann", :chief, db => save(edit db, "ann", id, set, event: event)) is none
  expect broken_rule("ann", :mechanic, db => save(edit db, "ann", id, set, event: event))
    == "only the chief keeps the register"
}

test "not even the chief removes a set, or leaves one without a model" {
  stray = BreathingSet { number: "D-1", model_id: "bg4" }
  expect broken_rule("ann", :chief, db => db.sets.remove("1")) == "no set is removed"
  expect broken_rule("ann", :chief, db => db.models.remove("w70")) == "every set has a model"
  expect broken_rule("ann", :chief, db => save(edit db, "ann", "2", stray))
    == "every set has a model"
}

test "only the chief sets the policy" {
  expect broken_rule("ann", :chief, db => save_minimum(edit db, "ann", 9)) is none
  expect broken_rule("ann", :mechanic, db => db.minimum = 9) == "only the chief sets the policy"
  expect broken_rule("ann", :mechanic, db => db.team_size = 9) == "only the chief sets the policy"
}

test "every change to a set is logged" {
  set = BreathingSet { number: "W-2", model_id: "w70" }
  expect broken_rule("ann", :chief, db => db.sets.put("1", set))
    == "every change to a set is logged"

  under_another_set = broken_rule("ann", :chief, db => {
    db.sets.put("1", set)
    db.log.put("later", entry("ann", "2"))
  })

  expect under_another_set == "every change to a set is logged"
}

test "every change to the policy is logged" {
  rule = "every change to the policy is logged"
  expect broken_rule("ann", :chief, db => db.minimum = 9) == rule
  expect broken_rule("ann", :chief, db => db.team_size = 9) == rule

  under_a_renaming = broken_rule("ann", :chief, db => {
    db.minimum = 9
    save_model(edit db, "w70")
  })

  expect under_a_renaming == rule
}

test "the log is only added to, in one's own name" {
  rule = "the log is only added to, in one's own name"
  expect broken_rule("ann", :chief, db => db.log.remove("earlier")) == rule
  expect broken_rule("ann", :chief, db => db.log.put("earlier", entry("ann", "2"))) == rule
  expect broken_rule("ann", :chief, db => db.log.put("later", entry("bo", "1"))) == rule
}

test "minor work leaves the minimum" {
  job = Job { mechanic_id: "ann", started_at: Moment.epoch() }
  taken = BreathingSet { number: "W-1", model_id: "w70", job }
  expect broken_rule("ann", :mechanic, db => save(edit db, "ann", "1", taken))
    == "minor work leaves the minimum"
}

// ## One set on its way through the workshop

const long_ago = Moment.epoch()

const leak = Defect {
  id: "leak",
  severity: :unusable,
  description: "Leak",
  reporter_id: "di",
  reported_at: long_ago,
}

const leaking = BreathingSet { number: "W-2", model_id: "w70", defects: [leak] }
const mended = BreathingSet { ..leaking, defects: [] }

fn on_bench(
  mechanic_id: Str,
  earlier_ids: List<Text> = [],
  fixed_ids: List<Text>? = none,
) -> BreathingSet {
  repair = fixed_ids.map(ids => Repair { work: "Done", fixed_ids: ids })
  BreathingSet { ..leaking, job: Job { mechanic_id, earlier_ids, started_at: long_ago, repair } }
}

test "only a mechanic does bench work" {
  (was, set, event) = each(
    (leaking, on_bench("ann"), Event.repair_started),
    (on_bench("bo", fixed_ids: ["leak"]), mended, Event.signed_in),
  )
  expect broken_by("ann", :mechanic, was, set, event: event) is none
  expect broken_by("ann", each(:rescuer, :chief), was, set) == "only a mechanic does bench work"
}

test "a job remembers its workers" {
  handed_on = on_bench("ann", earlier_ids: ["bo"])
  expect broken_by("ann", :mechanic, on_bench("bo"), handed_on, event: :taken_over) is none
  (was, set) = each(
    (leaking, on_bench("bo")),
    (on_bench("bo"), on_bench("ann")),
    (on_bench("bo", earlier_ids: ["ann"]), on_bench("bo")),
    (on_bench("bo"), on_bench("bo", fixed_ids: ["leak"])),
  )
  expect broken_by("ann", :mechanic, was, set) == "a job remembers its workers"
}

test "a second mechanic signs in each repair" {
  was = each(
    on_bench("bo"),
    on_bench("ann", fixed_ids: ["leak"]),
    on_bench("bo", earlier_ids: ["ann"], fixed_ids: ["leak"]),
  )
  expect broken_by("ann", :mechanic, was, leaking) == "a second mechanic signs in each repair"
}

test "a take-over leaves a signer" {
  (mechanics, earlier_ids, is_kept): (List<Text>, List<Text>, Bool) = each(
    (["ann", "bo"], [], false),
    (["ann", "bo", "cy"], [], true),
    (["ann", "bo", "cy"], ["cy"], false),
    (["ann", "bo"], ["ann"], true),
  )
  var before = State { ..workshop(), mechanics }
  before.sets.insert("2", on_bench("bo", earlier_ids: earlier_ids))
  taken = on_bench("ann", earlier_ids: earlier_ids + ["bo"])
  broken = broken_rule_from(
    before,
    "ann",
    :mechanic,
    db => save(edit db, "ann", "2", taken, event: :taken_over),
  )
  expect if is_kept { broken is none } else { broken == "a take-over leaves a signer" }
}

test "a defect closes only by a sign-in" {
  repaired = on_bench("bo", fixed_ids: ["leak"])
  (was, set) = each(
    (leaking, mended),
    (leaking, BreathingSet { ..leaking, defects: [Defect { ..leak, severity: :minor }] }),
    (on_bench("bo", fixed_ids: ["another"]), mended),
    (repaired, BreathingSet { ..repaired, defects: [] }),
  )
  expect broken_by("ann", :mechanic, was, set) == "a defect closes only by a sign-in"
}

test "a retired set returns as unusable" {
  worn = Defect { ..leak, id: "wear", severity: :minor }
  (was, set) = each(
    (mended, mended),
    (leaking, leaking),
    (leaking, BreathingSet { ..leaking, defects: [leak, worn] }),
  )
  expect broken_by("ann", :chief, BreathingSet { ..was, is_retired: true }, set, event: :restored)
    == "a retired set returns as unusable"
}

test "no earlier repair names a new defect" {
  repaired = on_bench("bo", fixed_ids: ["leak"])
  was = BreathingSet { ..repaired, defects: [], is_retired: true }
  expect broken_by("di", :chief, was, repaired, event: :restored, note: "Leak")
    == "no earlier repair names a new defect"
}

// ## The service calendar

// Each of these changes is made on day 0.
fn day(number: time.DayNumber) -> Date { Date.from_day_number(number) }

fn dated(set: BreathingSet, number: time.DayNumber) -> BreathingSet {
  BreathingSet { ..set, last_service: day(number) }
}

// It awaits the signature of a service that was recorded on that day.
fn serviced_by(mechanic_id: Str, number: time.DayNumber) -> BreathingSet {
  repair = Repair { work: "Done", fixed_ids: [], serviced_on: day(number) }
  BreathingSet { ..leaking, job: Job { mechanic_id, started_at: long_ago, repair } }
}

fn signed_for(number: time.DayNumber) -> BreathingSet {
  BreathingSet { ..dated(leaking, number), is_serviced_here: true }
}

test "every change to an interval is logged, with the old and the new" {
  truth = "W-70, from no interval to 30 days"
  note = each(truth, "W-70, from no interval to 31 days")
  broken = broken_rule("ann", :chief, db => {
    db.models.put("w70", Model { name: "W-70", interval: 30 })
    log_event(edit db, :interval_set, note)
  })

  expect if note == truth {
    broken is none
  } else {
    broken == "every change to an interval is logged"
  }

  expect broken_rule("ann", :chief, db => log_event(edit db, :interval_set, note))
    == "an entry says what happened"
}

test "only the chief enters a last service, which isn't in the future and isn't removed" {
  (role, set) =
    each((Role.mechanic, dated(mended, 0)), (Role.chief, dated(mended, 1)), (Role.chief, mended))
  expect broken_by("ann", role, dated(mended, -1), set) == "a last service changes only as it may"
}

test "a signed service sets the date, and nothing else changes it afterward" {
  (role, was, set) = each(
    (Role.mechanic, serviced_by("bo", -2), signed_for(0)),
    (Role.mechanic, serviced_by("bo", -2), dated(leaking, -2)),
    (Role.mechanic, on_bench("bo", fixed_ids: []), signed_for(0)),
    (Role.chief, signed_for(-2), signed_for(-1)),
    (Role.chief, signed_for(-2), dated(leaking, -2)),
  )
  expect broken_by("ann", role, was, set) == "a last service changes only as it may"
}

test "a service has the day of a record in its visit" {
  expect broken_by("ann", :mechanic, on_bench("ann"), serviced_by("ann", each(-1, 1)))
    == "a service has the day of a record in its visit"
}

// Ann records a service as of that day. It was recorded on days -2 and -1 too, and in an earlier
// visit on day -9.
fn broken_by_recording_again(number: time.DayNumber) -> Text? {
  var before = workshop()
  before.sets.insert("2", on_bench("ann"))
  for i, (event, days_ago) in [
    (Event.service_recorded, 9),
    (:repair_started, 3),
    (:service_recorded, 2),
    (:service_recorded, 1),
  ] {
    before.log.insert("earlier {i}", Entry {
      ..entry("ann", "2"),
      event,
      at: long_ago - 24h * days_ago,
    })
  }

  set = serviced_by("ann", number)
  broken_rule_from(before, "ann", :mechanic, db => {
    save(edit db, "ann", "2", set, event: :service_recorded, note: "Done")
  })
}

test "recording work again never makes its service later" {
  expect broken_by_recording_again(-2) is none
  expect broken_by_recording_again(each(-1, 0))
    == "recording work again never makes its service later"
}

test "a service is no earlier than the first record of its visit" {
  expect broken_by_recording_again(each(-9, -3)) == "a service has the day of a record in its visit"
}

// Its model has an interval of 14 days, so it was due on day -1.
fn late() -> BreathingSet { BreathingSet { ..dated(mended, -15), model_id: "timed" } }

fn overdue(set: BreathingSet, missed: time.DayNumber = -1) -> BreathingSet {
  BreathingSet { ..set, overdue: Lapse { missed: day(missed), since: long_ago } }
}

test "the day turns only to the true one" {
  expect broken_rule("", :rescuer, db => db.today = day(each(-1, 1)))
    == "the day turns only to the true one"
}

test "a set that's past its date is overdue, however it came to be" {
  rule = "a set that's past its date is overdue"
  was = each(dated(late(), -14), dated(mended, -15))
  expect broken_by("ann", :chief, was, late()) == rule

  var before = State { ..workshop(), today: day(-1) }
  before.sets.insert("2", late())
  expect broken_rule_from(before, "", :rescuer, db => db.today = day(0)) == rule

  before.sets.put("2", dated(mended, -16))
  shortened = broken_rule_from(before, "ann", :chief, db => {
    db.models.put("w70", Model { name: "W-70", interval: 14 })
    log_event(edit db, :interval_set, "W-70, from no interval to 14 days")
  })

  expect shortened == rule
}

test "only a set that's past its date becomes overdue" {
  (was, missed) =
    each((dated(late(), -14), 0), (BreathingSet { ..late(), is_retired: true }, -1), (late(), -2))
  expect broken_by("", :rescuer, was, overdue(was, missed: missed))
    == "only a set that's past its date becomes overdue"
}

test "only a signed service ends being overdue" {
  (role, was, set) = each(
    (Role.chief, mended, dated(mended, 0)),
    (Role.mechanic, on_bench("bo", fixed_ids: ["leak"]), mended),
    (Role.mechanic, on_bench("ann"), serviced_by("ann", 0)),
  )
  expect broken_by("ann", role, overdue(was), set) == "only a signed service ends being overdue"
}

test "a lapse has the time of its change or of its midnight, and the teams that it cost" {
  var before = workshop()
  before.sets.insert("2", late())
  truth = Entry {
    ..entry("", "2"),
    event: :overdue,
    note: "It was due on 31 December 1969",
    teams_before: 2,
    teams_after: 1,
  }

  (logged, rule): (Entry, Text?) = each(
    (Entry { ..truth, at: long_ago - 1h }, none),
    (Entry { ..truth, at: long_ago - 2h }, "an entry's figures are true"),
    (Entry { ..truth, teams_after: 2 }, "a change's entries add up"),
  )
  broken = broken_rule_from(before, "", :rescuer, db => {
    db.sets.put("2", overdue(late()))
    db.log.put("later", logged)
  })

  expect broken == rule
}

// ## What an entry says

test "an entry's figures are true" {
  retired = BreathingSet { number: "W-1", model_id: "w70", is_retired: true }
  truth = Entry { ..entry("ann", "1"), event: :retired, teams_before: 1, teams_after: 0 }
  logged = each(
    copy truth,
    Entry { ..truth, teams_before: 0 },
    Entry { ..truth, teams_after: 1 },
    Entry { ..truth, minimum: 0 },
    Entry { ..truth, at: truth.at + 1h },
  )
  broken = broken_rule("ann", :chief, db => {
    db.sets.put("1", retired)
    db.log.put("later", logged)
  })

  expect if logged == truth { broken is none } else { broken == "an entry's figures are true" }
}

test "a set that's taken alone has the teams before and after the whole change" {
  taken = BreathingSet { ..on_bench("ann"), defects: [] }
  var before = workshop()
  before.sets.insert("2", mended)
  broken = broken_rule_from(before, "ann", :mechanic, db => {
    db.sets.put("2", taken)
    db.log.put("later", Entry { ..entry("ann", "2"), event: :minor_work_started, teams_before: 1 })
  })

  expect broken == "an entry's figures are true"
}

// Sets 2 and 3 count, and set 4 is unusable. Each line is an entry's set, and its teams.
test "sets that are taken together have an entry each, with the teams at its turn" {
  var before = workshop()
  for (id, set) in [("2", mended), ("3", mended), ("4", leaking)] {
    before.sets.insert(id, BreathingSet { ..set, number: "W-{id}" })
  }

  (logged, is_true): (List<(Text, Int, Int)>, Bool) = each(
    ([("2", 3, 2), ("4", 2, 2), ("3", 2, 1)], true),
    ([("2", 3, 2), ("4", 3, 3), ("3", 3, 2)], false),
    ([("2", 3, 2), ("4", 2, 1), ("3", 1, 1)], false),
    ([("2", 2, 1), ("4", 2, 2), ("3", 3, 2)], false),
    ([("2", 3, 2), ("4", 2, 2), ("4", 2, 2), ("3", 2, 1)], false),
  )
  broken = broken_rule_from(before, "ann", :mechanic, db => {
    for i, (id, teams_before, teams_after) in logged {
      _ = db.sets.update(id, set => { set.job = on_bench("ann").job })
      event: Event = if id == "4" { :repair_started } else { :minor_work_started }
      db.log.put("later {i}", Entry { ..entry("ann", id), event, teams_before, teams_after })
    }
  })

  expect if is_true { broken is none } else { broken == "sets are taken in turn" }
}

data Step {
  was: BreathingSet,
  set: BreathingSet,
  event: Event,
  note: Text = "",
  role: Role = :mechanic,
}

// One change of each kind, as Ann would make it.
fn steps() -> List<Step> {
  (torn, worn) =
    (Defect { ..leak, reporter_id: "ann" }, Defect { ..leak, reporter_id: "ann", severity: :minor })
  returned = Job { mechanic_id: "bo", started_at: long_ago, sent_back_for: "Why" }
  retired = BreathingSet { ..mended, is_retired: true }
  [
    Step {
      was: mended,
      set: BreathingSet { ..mended, defects: [torn] },
      event: :reported_unusable,
      note: "Leak",
    },
    Step {
      was: mended,
      set: BreathingSet { ..mended, defects: [worn] },
      event: :reported_minor,
      note: "Leak",
    },
    Step { was: leaking, set: on_bench("ann"), event: :repair_started },
    Step {
      was: mended,
      set: BreathingSet { ..on_bench("ann"), defects: [] },
      event: :minor_work_started,
    },
    Step { was: on_bench("bo"), set: on_bench("ann", earlier_ids: ["bo"]), event: :taken_over },
    Step {
      was: on_bench("ann"),
      set: on_bench("ann", fixed_ids: []),
      event: :repair_recorded,
      note: "Done",
    },
    Step {
      was: on_bench("bo", fixed_ids: []),
      set: BreathingSet { ..leaking, job: returned },
      event: :sent_back,
      note: "Why",
    },
    Step { was: on_bench("bo", fixed_ids: ["leak"]), set: mended, event: :signed_in },
    Step {
      was: mended,
      set: BreathingSet { ..mended, number: "W-3" },
      event: :corrected,
      role: :chief,
    },
    Step {
      was: mended,
      set: dated(mended, 0),
      event: :last_service_set,
      note: "From no date to 1 January 1970",
      role: :chief,
    },
    Step {
      was: on_bench("ann"),
      set: serviced_by("ann", 0),
      event: :service_recorded,
      note: "Done",
    },
    Step { was: serviced_by("bo", -2), set: signed_for(-2), event: :service_signed_in },
    Step {
      was: late(),
      set: overdue(late()),
      event: :overdue,
      note: "It was due on 31 December 1969",
    },
    Step { was: mended, set: retired, event: :retired, role: :chief },
    Step {
      was: retired,
      set: BreathingSet { ..mended, defects: [torn] },
      event: :restored,
      note: "Leak",
      role: :chief,
    },
  ]
}

test "a change can be logged as what it is, in the words that were saved, and as nothing else" {
  rule = "an entry says what happened"
  for Step { was, set, event, note, role } in steps() {
    expect broken_by("ann", role, was, set, event: event, note: note) is none
    for other in Event.all.filter(it => it != event) {
      expect broken_by("ann", role, was, set, event: other, note: note) == rule
    }

    if not note.is_empty() {
      expect broken_by("ann", role, was, set, event: event, note: "Other words") == rule
    }
  }
}

test "nothing is logged that didn't happen, and nobody reports in another's name" {
  rule = "an entry says what happened"
  expect broken_by("ann", :mechanic, mended, leaking, event: :reported_unusable, note: "Leak")
    == rule
  expect broken_by("ann", :chief, mended, mended, event: each(Event.all)) == rule
  expect broken_rule("ann", :chief, db => save_minimum(edit db, "ann", db.minimum)) == rule
  expect broken_rule("ann", :chief, db => db.log.put("later", entry("ann", "no such set"))) == rule
}
