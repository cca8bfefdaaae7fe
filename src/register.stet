// The register of sets, which the chief keeps.
import calls { Edit, Seen }
import server/backend { Now, Staff, Tx }
import ../share/readiness { Effect }
import ./access
import ./batches { is_batch, new_entry }
import ./breathing_set { BreathingSet, Note, SetNumber }
import ./brief { true_teams }
import ./calendar
import ./cards
import ./cards { Sight }
import ./impact { Impact }
import ./log_notes
import ./logbook
import ./reports
import ./set_numbers
import ./spelling
import ./state { State }
import ./team_proofs { one_set_changes }

// What `add` would save, if it's given this `model_id` and `typed`.
pub data Batch { model_id: Text, model: Text, typed: Text, numbers: List<SetNumber> }

export query preview(_chief: Staff, db: State, model_id: Text, numbers: Text) -> Batch {
  model = access.model(db, model_id).name
  Batch { model_id, model, typed: numbers, numbers: new_numbers(db, numbers) }
}

// Adds all of the sets or none, and returns their ids.
export mutation add(
  _chief: Staff,
  edit db: State,
  edit tx: Tx,
  model_id: Text,
  numbers: Text,
) -> List<Text> {
  _ = access.model(db, model_id)
  var ids = List<Text>()
  for number in new_numbers(db, numbers) {
    invariant is_batch(old db, db, old tx, tx)
    invariant only_adds_sets(old db, db, model_id) and only_logs_additions(old db, db, tx)

    ids.push(logbook.add_set(edit db, edit tx, BreathingSet { number, model_id }))
  }

  ids
}

spec fn only_adds_sets(before: State, after: State, model_id: Text) -> Bool {
  every id: Text {
    identical(after.sets.row(id), before.sets.row(id))
      or (before.sets.row(id) is none
        and after.sets.row(id) is some(set)
        and set.job is none
        and set.model_id == model_id)
  }
}

spec fn only_logs_additions(before: State, after: State, tx: Tx) -> Bool {
  every key: Text {
    if new_entry(before, after, key) is some(entry) {
      entry.event is :added
        and entry.at == tx.now
        and entry.set_id is some(id)
        and before.sets.row(id) is none
        and after.sets.row(id) is not none
    }
  }
}

fn new_numbers(db: State, typed: Str) -> List<SetNumber> {
  var by_key = Map<Text, SetNumber>()
  for number in set_numbers.parse(typed) {
    check_unused(db, none, number, field: "numbers")
    key = spelling.key(number)
    if by_key.get(key) is some(earlier) { fail already_used(earlier, "numbers") }
    by_key[key] = number
  }

  by_key.values()
}

pub data Details { number: SetNumber, model_id: Text }

// Another model may have a shorter interval.
export query preview_correction(
  _chief: Staff,
  db: State,
  now: Now,
  id: Text,
  typed: Details,
) -> Impact? {
  correction_impact(calendar.as_of(db, now), id, typed.model_id)
}

fn correction_impact(db: State, id: Str, model_id: Str) -> Impact? {
  var changed = copy db
  changed.sets.put(id, BreathingSet { ..access.set(db, id), model_id })
  impact.of(db, changed)
}

export mutation correct(
  _chief: Staff,
  edit db: State,
  edit tx: Tx,
  id: Text,
  shown: Impact?,
  change: Edit<Details>,
) -> Details {
  calendar.check_current(db, tx.now)
  set = access.set(db, id)
  was = Details { number: set.number, model_id: set.model_id }
  typed = change.over(was)
  details = Details { ..typed, number: set_numbers.number(typed.number) }
  if details == was { return details }

  check_unused(db, id, details.number)
  impact.check_shown(shown, correction_impact(db, id, details.model_id))
  (old_model, model) = (access.model(db, was.model_id), access.model(db, details.model_id))
  note = log_notes.correction_note(was.number, old_model, details.number, model)
  corrected = BreathingSet { ..set, number: details.number, model_id: details.model_id }
  _ = logbook.save_with_date_check(edit db, edit tx, id, corrected, :corrected, note)
  details
}

spec fn is_as_seen(db: State, now: Moment, seen: Seen<Sight>, is_retired: Bool) -> Bool {
  db.today == calendar.day_of(now)
    and db.sets.row(seen.value.id) is some(set)
    and set.is_retired == is_retired
    and cards.is_up_to_date(db, seen.value, set)
}

// A set that's lost or worn out is gone whatever the minimum says.
export mutation retire(
  _chief: Staff,
  edit db: State,
  edit tx: Tx,
  seen: Seen<Sight>,
  reason: Note,
) -> Effect {
  claim succeeds == is_as_seen(old db, old tx.now, seen, is_retired: false)
  claim if succeeds { db.sets.row(seen.value.id)?.is_retired == true }

  calendar.check_current(db, tx.now)
  var set = access.set(db, seen.value.id)
  if set.is_retired { fail calls.invalid("{set.number} is already retired.") }
  cards.check_unchanged(db, seen, set)
  set.is_retired = true
  logbook.save_set(edit db, edit tx, seen.value.id, set, :retired, note: reason)
}

const needs_check: Note = "Back from retirement. Check it before use."

// It keeps its defects and any unfinished job, and gains a defect, since no mechanic has seen what
// became of it meanwhile.
export mutation restore(_chief: Staff, edit db: State, edit tx: Tx, seen: Seen<Sight>) -> Effect {
  claim succeeds == is_as_seen(old db, old tx.now, seen, is_retired: true)
  claim if succeeds {
    db.sets.row(seen.value.id) is some(set)
      and (old db).sets.row(seen.value.id) is some(was)
      and not set.is_retired
      and set.job == was.job
      and set.defects.last() is some(added)
      and set.defects == was.defects + [added]
  }

  // Bringing a set back never makes a team.
  claim if succeeds {
    true_teams(db) == true_teams(old db) and result.after == result.before
  }

  calendar.check_current(db, tx.now)
  var set = access.set(db, seen.value.id)
  if not set.is_retired { fail calls.invalid("{set.number} is already in service.") }
  cards.check_unchanged(db, seen, set)
  spec was = set
  set.is_retired = false
  set.defects.push(reports.new_defect(edit tx, :unusable, needs_check))
  spec before = db
  effect =
    logbook.save_with_date_check(edit db, edit tx, seen.value.id, set, :restored, needs_check)
  proof one_set_changes(before, db, seen.value.id, was, db.sets.row(seen.value.id) else was)
  effect
}

// People report a set by its number, so no two may share one.
fn check_unused(db: State, own_id: Str?, number: Str, field: Str = "number") {
  (other_id, other) = db.sets.find(it => it.number, spelling.key(number)) else return
  if other_id != own_id { fail already_used(other.number, field) }
}

fn already_used(number: Str, field: Str) -> calls.CallError {
  calls.invalid("Two sets can't both be {number}.", field: field)
}
