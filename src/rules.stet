// The rules in NOTES.md about saved data. Each compares the State before a change with the State
// after it, and `State.rules` runs them all after every change, in this order.
import time { Date }
import server/saved_state { Tx }
import ../share/condition { Severity }
import ../share/events { Event }
import ./breathing_set { BreathingSet, Job }
import ./calendar
import ./history { service_days }
import ./log_notes { date_note, interval_note, lapse_note, renaming_note }
import ./logbook { Entry }
import ./roles
import ./spelling
import ./state { State }

// ## The bench

// Minor work is any that starts on a set which counted until then.
pub fn minor_work_leaves_minimum(before: State, after: State) -> Bool {
  no_minor_work_starts = after.sets.all_changes(before.sets, (_, old_set, new_set) => {
    not (old_set is some(was) and was.counts() and new_set?.job is not none)
  })

  no_minor_work_starts or after.stock().teams() >= after.minimum
}

pub fn only_mechanics_do_bench_work(before: State, after: State, tx: Tx) -> Bool {
  roles.is_mechanic(tx.role)
    or after.sets.all_changes(before.sets, (_, old_set, new_set) => old_set?.job == new_set?.job)
}

// The next rule rests on this one, since it asks a job who has worked on it.
pub fn jobs_remember_their_workers(before: State, after: State, tx: Tx) -> Bool {
  after.sets.all_changes(before.sets, (_, old_set, new_set) => {
    job = new_set?.job else return true
    was = old_set?.job else return job.mechanic_id == tx.user_id
    is_new_repair = job.repair is not none and job.repair != was.repair
    keeps_workers(was, job) and (not is_new_repair or job.mechanic_id == tx.user_id)
  })
}

fn keeps_workers(was: Job, job: Job) -> Bool {
  job.was_worked_on_by(was.mechanic_id) and was.earlier_ids.all(id => job.was_worked_on_by(id))
}

pub fn second_mechanic_signs_in(before: State, after: State, tx: Tx) -> Bool {
  after.sets.all_changes(before.sets, (_, old_set, new_set) => {
    was = old_set?.job else return true
    is_second = was.mechanic_id != tx.user_id and not was.earlier_ids.has(tx.user_id)
    new_set?.job is not none or (was.repair is not none and is_second)
  })
}

// A change to the accounts may still leave a job with no signer, so they're taken as they were.
pub fn take_over_leaves_signer(before: State, after: State) -> Bool {
  after.sets.all_changes(before.sets, (_, old_set, new_set) => {
    (some(was), some(job)) = (old_set?.job, new_set?.job) else return true
    before.mechanics.all(id => was.was_worked_on_by(id))
      or before.mechanics.any(id => not job.was_worked_on_by(id))
  })
}

// ## Defects

pub fn defects_close_only_by_sign_in(before: State, after: State) -> Bool {
  after.sets.all_changes(before.sets, (_, old_set, new_set) => {
    (some(was), some(set)) = (old_set, new_set) else return true
    was.defects.all(defect => set.defects.has(defect) or (set.job is none and was.is_fixed(defect)))
  })
}

// With the rules above, it then counts only once one mechanic has recorded a repair that names that
// defect, and another has signed it in.
pub fn sets_return_unusable(before: State, after: State) -> Bool {
  after.sets.all_changes(before.sets, (_, old_set, new_set) => {
    (some(was), some(set)) = (old_set, new_set) else return true
    if not was.is_retired or set.is_retired { return true }
    set.defects.size > was.defects.size and set.defects.last()?.severity is some(:unusable)
  })
}

// This holds because a new id is unlike any earlier one, which a proof doesn't know.
pub fn new_defects_are_unrepaired(before: State, after: State) -> Bool {
  after.sets.all_changes(before.sets, (_, old_set, new_set) => {
    (some(was), some(set)) = (old_set, new_set) else return true
    set.defects.all(defect => not set.is_fixed(defect) or was.defects.has(defect))
  })
}

// ## The service calendar

pub fn day_is_true(before: State, after: State, tx: Tx) -> Bool {
  after.today == before.today or after.today == calendar.day_of(tx.now)
}

// A new day or interval can make any set late. Otherwise only one that changed can be.
pub fn late_sets_are_overdue(before: State, after: State) -> Bool {
  same_intervals =
    after.models.all_changes(before.models, (_, was, model) => was?.interval == model?.interval)
  if after.today != before.today or not same_intervals {
    return after.sets.all().to_list().all(row => not is_newly_late(before, after, row.0, row.1))
  }

  after.sets.all_changes(before.sets, (id, _, new_set) => {
    new_set is not some(set) or not is_newly_late(before, after, id, set)
  })
}

fn is_newly_late(before: State, after: State, id: Text, set: BreathingSet) -> Bool {
  calendar.newly_missed(after, set) is not none
    and not (before.sets.get(id) is some(was) and calendar.newly_missed(before, was) is not none)
}

pub fn only_late_sets_become_overdue(before: State, after: State) -> Bool {
  after.sets.all_changes(before.sets, (_, old_set, new_set) => {
    set = new_set else return true
    lapse = set.overdue else return true
    old_set?.overdue == lapse
      or calendar.newly_missed(after, BreathingSet { ..set, overdue: none }) == lapse.missed
  })
}

// With the bench's rules, that takes one mechanic's record and another's signature.
pub fn only_service_ends_overdue(before: State, after: State) -> Bool {
  after.sets.all_changes(before.sets, (_, old_set, new_set) => {
    (some(was), some(set)) = (old_set, new_set) else return true
    was.overdue is none or set.overdue is not none or signed_service(was, set) is not none
  })
}

// It's that of a service which is being signed in. Until there has been one, the chief may enter
// it.
pub fn last_services_are_vouched_for(before: State, after: State, tx: Tx) -> Bool {
  after.sets.all_changes(before.sets, (_, old_set, new_set) => {
    set = new_set else return true
    was = old_set else return set.last_service is none and not set.is_serviced_here
    if signed_service(was, set) is some(day) {
      return set.last_service == day and set.is_serviced_here
    }

    if set.is_serviced_here != was.is_serviced_here { return false }
    set.last_service == was.last_service
      or (roles.is_chief(tx.role)
        and not was.is_serviced_here
        and set.last_service is some(day)
        and time.days_between(day, calendar.day_of(tx.now)) >= 0)
  })
}

// The day of the service that this change signs in, if it signs one in.
fn signed_service(was: BreathingSet, set: BreathingSet) -> Date? {
  if set.job is none { was.job?.repair?.serviced_on } else { none }
}

// That's the day of this record, or of an earlier one since the set left the rack.
pub fn services_have_a_day_from_their_visit(before: State, after: State, tx: Tx) -> Bool {
  after.sets.all_changes(before.sets, (id, old_set, new_set) => {
    day = new_set?.job?.repair?.serviced_on else return true
    today = calendar.day_of(tx.now)
    day == old_set?.job?.repair?.serviced_on
      or day == today
      or (time.days_between(day, today) >= 0 and service_days(before, id).has(day))
  })
}

// Otherwise sending work back would let a set count for longer than its service is good for.
pub fn services_never_get_later(before: State, after: State) -> Bool {
  after.sets.all_changes(before.sets, (id, old_set, new_set) => {
    day = new_set?.job?.repair?.serviced_on else return true
    day == old_set?.job?.repair?.serviced_on
      or service_days(before, id).all(recorded => time.days_between(day, recorded) >= 0)
  })
}

// ## The chief

pub fn only_chief_names_others(before: State, after: State, tx: Tx) -> Bool {
  roles.is_chief(tx.role) or after.names.all_changes(before.names, (id, _, _) => id == tx.user_id)
}

// Older data may have a shared name, so this isn't a unique index, and tests only the new names.
pub fn new_names_are_unused(before: State, after: State) -> Bool {
  after.names.all_changes(before.names, (id, _, new_name) => {
    name = new_name else return true
    after.names.all().to_list().all(row => row.0 == id or spelling.key(row.1) != spelling.key(name))
  })
}

pub fn only_chief_keeps_register(before: State, after: State, tx: Tx) -> Bool {
  same_models = after.models.all_changes(before.models, (_, _, _) => false)
  same_entries = after.sets.all_new_values(
    before.sets,
    set => (set.number, set.model_id, set.is_retired),
    _ => false,
  )

  roles.is_chief(tx.role) or (same_models and same_entries)
}

pub fn only_chief_sets_policy(before: State, after: State, tx: Tx) -> Bool {
  roles.is_chief(tx.role) or after.policy() == before.policy()
}

// Otherwise a set could be removed with its defects, and added again without them.
pub fn no_set_is_removed(before: State, after: State) -> Bool {
  after.sets.all_changes(before.sets, (_, _, set) => set is not none)
}

pub fn every_set_has_a_model(before: State, after: State) -> Bool {
  after.sets.all_new_values(before.sets, set => set.model_id, id => after.models.has(id))
    and after.models.all_changes(
      before.models,
      (id, _, model) => model is not none or after.sets.count_by(it => it.model, id) == 0,
    )
}

// ## The log

pub fn log_is_honest(before: State, after: State, tx: Tx) -> Bool {
  after.log.all_old_rows(before.log, _ => false)
    and after.log.all_new_values(before.log, entry => entry.author_id, id => id == tx.user_id)
}

pub fn changes_are_logged(before: State, after: State) -> Bool {
  after.sets.all_changes(before.sets, (id, _, _) => has_new_entry(before, after, id))
}

pub fn policy_is_logged(before: State, after: State) -> Bool {
  (after.team_size, after.minimum) == (before.team_size, before.minimum)
    or not after.log.all_changes(before.log, (_, _, entry) => entry?.event is not some(:policy_set))
}

// A name that's added or removed needs no entry.
pub fn renamings_are_logged(before: State, after: State) -> Bool {
  people_logged = after.names.all_changes(before.names, (_, old_name, new_name) => {
    (some(was), some(name)) = (old_name, new_name) else return true
    has_new_note(before, after, :person_renamed, renaming_note(was, name))
  })

  people_logged and after.models.all_changes(before.models, (_, old_model, new_model) => {
    (some(was), some(model)) = (old_model, new_model) else return true
    was.name == model.name
      or has_new_note(before, after, :model_renamed, renaming_note(was.name, model.name))
  })
}

pub fn intervals_are_logged(before: State, after: State) -> Bool {
  after.models.all_changes(before.models, (_, old_model, new_model) => {
    (some(was), some(model)) = (old_model, new_model) else return true
    was.interval == model.interval
      or has_new_note(before, after, :interval_set, interval_note(was, model))
  })
}

fn has_new_note(before: State, after: State, event: Event, note: Text) -> Bool {
  // This shows a proof which entry to look at.
  claim every key: Text {
    if after.log.has_same_origin(before.log)
        and before.log.row(key) is none
        and after.log.row(key) is some(entry)
        and entry.event == event
        and entry.note == note {
      result
    }
  }

  not after.log.all_changes(
    before.log,
    (_, _, entry) => entry is not some(new) or new.event != event or new.note != note,
  )
}

fn has_new_entry(before: State, after: State, set_id: Text) -> Bool {
  // The first claim carries the proof through a batch of new sets, and the second keeps it honest.
  claim every key: Text {
    if after.log.has_same_origin(before.log)
        and before.log.row(key) is none
        and after.log.row(key) is some(entry)
        and entry.set_id == set_id {
      result
    }
  }

  claim if result and after.log.has_same_origin(before.log) {
    any key: Text {
      after.log.row(key) is some(entry)
        and entry.set_id == set_id
        and not identical(before.log.row(key), some(entry))
    }
  }

  not after.log.all_changes(
    before.log,
    (_, _, entry) => entry is not some(new) or new.set_id != set_id,
  )
}

// Sets are added, dated and made overdue in batches, and each entry has the teams partway through.
// So those figures are claimed of the functions in src/logbook.stet instead. Sets that are taken
// together have a rule of their own, below.
pub fn entries_have_true_figures(before: State, after: State, tx: Tx) -> Bool {
  after.log.all_changes(before.log, (_, _, new_entry) => {
    entry = new_entry else return true
    has_true_time(entry, after, tx)
      and entry.minimum == after.minimum
      and (entry.event is :added | :interval_set | :last_service_set | :overdue
        or is_taken_with_others(entry, before, after)
        or (entry.teams_before, entry.teams_after)
          == (before.stock().teams(), after.stock().teams()))
  })
}

// A server that was off logs a lapse at the midnight when it happened.
fn has_true_time(entry: Entry, after: State, tx: Tx) -> Bool {
  if entry.at == tx.now { return true }
  entry.event is :overdue
    and entry.set_id is some(id)
    and after.sets.get(id)?.overdue is some(lapse)
    and entry.at == calendar.end_of(lapse.missed)
}

fn is_taken_with_others(entry: Entry, before: State, after: State) -> Bool {
  entry.event is :repair_started | :minor_work_started
    and not after.sets.all_changes(before.sets, (id, _, _) => entry.set_id == id)
}

pub fn entries_say_what_happened(before: State, after: State) -> Bool {
  after.log.all_changes(before.log, (_, _, new_entry) => {
    entry = new_entry else return true
    id = entry.set_id else return describes_brigade(entry, before, after)
    set = after.sets.get(id) else return false
    was = before.sets.get(id) else return entry.event is :added
    describes(entry, was, set)
  })
}

// For an entry that isn't about a set.
fn describes_brigade(entry: Entry, before: State, after: State) -> Bool {
  match entry.event {
    :policy_set => after.policy() != before.policy()
    :person_renamed => after.names.all().to_list().any(((id, name)) => {
      before.names.get(id) is some(was) and is_renaming(entry, was, name)
    })
    :model_renamed => after.models.all().to_list().any(((id, model)) => {
      before.models.get(id) is some(was) and is_renaming(entry, was.name, model.name)
    })
    :interval_set => after.models.all().to_list().any(((id, model)) => {
      before.models.get(id) is some(was)
        and was.interval != model.interval
        and entry.note == interval_note(was, model)
    })
    else => false
  }
}

fn is_renaming(entry: Entry, was: Str, name: Str) -> Bool {
  was != name and entry.note == renaming_note(was, name)
}

fn describes(entry: Entry, was: BreathingSet, set: BreathingSet) -> Bool {
  (old_job, job) = (was.job, set.job)
  match entry.event {
    :added | :policy_set | :person_renamed | :model_renamed | :interval_set => false
    :reported_unusable => was.is_retired == set.is_retired and is_report(entry, was, set, :unusable)
    :reported_minor => is_report(entry, was, set, :minor)
    :repair_started => old_job is none and job is not none and not was.counts()
    :minor_work_started => job is not none and was.counts()
    :taken_over => old_job is not none
      and job?.mechanic_id == entry.author_id
      and old_job?.mechanic_id != entry.author_id
    :repair_recorded | :service_recorded => old_job?.repair is none
      and job?.repair is some(repair)
      and repair.work == entry.note
      and (repair.serviced_on is not none) == (entry.event is :service_recorded)
    :sent_back => old_job?.repair is not none
      and job?.repair is none
      and job?.sent_back_for is some(reason)
      and reason == entry.note
    :signed_in => old_job is not none and job is none and was.job?.repair?.serviced_on is none
    :service_signed_in => signed_service(was, set) is not none
    :corrected => (was.number, was.model_id) != (set.number, set.model_id)
    :last_service_set => was.last_service != set.last_service
      and entry.note == date_note(was.last_service, set.last_service)
      and was.job == set.job
    :overdue =>
      was.overdue is none and set.overdue is some(lapse) and entry.note == lapse_note(lapse.missed)
    :retired => set.is_retired and not was.is_retired
    :restored => was.is_retired and not set.is_retired and is_report(entry, was, set, :unusable)
  }
}

fn is_report(entry: Entry, was: BreathingSet, set: BreathingSet, severity: Severity) -> Bool {
  set.defects.size == was.defects.size + 1
    and set.defects.last() is some(defect)
    and defect.severity == severity
    and defect.description == entry.note
    and defect.reporter_id == entry.author_id
}

// Takes the sets again in the order of their entries. Those are the last in the log, since a new id
// sorts after earlier ones, which a proof doesn't know.
pub fn sets_are_taken_in_turn(before: State, after: State) -> Bool {
  added = after.log.size() - before.log.size()
  if added <= 0 { return true }
  taken = after.log.all()
    .reversed()
    .limit(added)
    .values()
    .filter(entry => entry.event is :repair_started | :minor_work_started)
  if taken.is_empty() { return true }

  var stock = before.stock(), gone = Set<Text>()
  for _, entry in reverse taken {
    id = entry.set_id else return false
    was = before.sets.get(id) else return false
    if gone.has(id) or entry.teams_before != stock.teams() { return false }
    gone.add(id)
    if was.counts() { stock = stock.with_one_less(was.model_id) }
    if entry.teams_after != stock.teams() { return false }
  }

  true
}

// However many entries a change has, no team that it loses or gains is left out or told twice.
pub fn entries_add_up(before: State, after: State) -> Bool {
  if after.log.size() == before.log.size() { return true }
  after.log.total_change(before.log, entry => entry.teams_after - entry.teams_before)
    == i128(after.stock().teams() - before.stock().teams())
}

// A screen is known to be out of date by this count (`cards.Sight`).
pub fn revisions_go_up(before: State, after: State) -> Bool {
  after.sets.all_changes(before.sets, (id, _, _) => {
    after.log.count_by(it => it.set, id) > before.log.count_by(it => it.set, id)
  })
}
