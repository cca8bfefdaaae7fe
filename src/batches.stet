// What the loops that change many sets have in common. The proofs of `State.rules` can't see inside
// a loop, so each has `is_batch` as an invariant, beside one that says what's special to it. None
// of this runs.
import server/saved_state { Tx }
import ./logbook { Entry }
import ./state { State }

// Whether only sets and the log have changed, each changed set is logged, and the caller is the
// same.
pub spec fn is_batch(before: State, after: State, old_tx: Tx, tx: Tx) -> Bool {
  changes_only_sets_and_log(before, after)
    and logs_each_changed_set(before, after)
    and only_adds_own_entries(before, after, tx)
    and tx.user_id == old_tx.user_id
    and tx.role == old_tx.role
    and tx.now == old_tx.now
}

// The entry with that key, if the batch added it.
pub spec fn new_entry(before: State, after: State, key: Text) -> Entry? {
  if before.log.row(key) is none { after.log.row(key) } else { none }
}

spec fn changes_only_sets_and_log(before: State, after: State) -> Bool {
  identical(after.models, before.models)
    and identical(after.names, before.names)
    and after.team_size == before.team_size
    and after.minimum == before.minimum
    and after.today == before.today
    and after.sets.has_same_origin(before.sets)
    and after.log.has_same_origin(before.log)
}

spec fn logs_each_changed_set(before: State, after: State) -> Bool {
  every id: Text {
    identical(after.sets.row(id), before.sets.row(id)) or any key: Text {
      new_entry(before, after, key) is some(entry) and entry.set_id == id
    }
  }
}

spec fn only_adds_own_entries(before: State, after: State, tx: Tx) -> Bool {
  every key: Text {
    identical(after.log.row(key), before.log.row(key))
      or (new_entry(before, after, key) is some(entry)
        and entry.author_id == tx.user_id
        and entry.minimum == after.minimum)
  }
}
