// The register of sets, which the chief keeps.
import calls
import unicode
import server/backend { Staff, Tx }
import ./access
import ./breathing_set { BreathingSet }
import ./logbook
import ./set_numbers
import ./state { State }

// Adds all of the sets or none, and returns their ids.
export mutation add(
  _chief: Staff,
  edit db: State,
  edit tx: Tx,
  model_id: Text,
  numbers: Text,
) -> List<Text> {
  _ = access.model(db, model_id)
  var ids = List<Text>()
  for number in set_numbers.parse(numbers) {
    invariant identical(db.models, old db.models) and identical(db.names, old db.names)
    invariant tx.user_id == old tx.user_id and tx.role == old tx.role
    invariant every id: Text {
      identical(db.sets.row(id), (old db).sets.row(id))
        or ((old db).sets.row(id) is none
          and db.sets.row(id) is some(set)
          and set.job is none
          and set.model_id == model_id)
    }

    invariant every id: Text {
      identical(db.log.row(id), (old db).log.row(id))
        or ((old db).log.row(id) is none and db.log.row(id)?.author_id == tx.user_id)
    }

    check_unused(db, none, number, field: "numbers")
    ids.push(logbook.add_set(edit db, edit tx, BreathingSet { number, model_id }))
  }

  ids
}

// People report a set by its number, so no two may share one.
fn check_unused(db: State, own_id: Str?, number: Str, field: Str = "number") {
  (other_id, other) = db.sets.find(it => it.number, unicode.name_key(number)) else return
  if other_id != own_id {
    fail calls.invalid("Two sets can't both be {other.number}.", field: field)
  }
}
