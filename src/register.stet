// The register of sets, which the chief keeps.
import calls
import unicode
import server/backend { Staff, Tx }
import ./access
import ./breathing_set { BreathingSet }
import ./logbook
import ./set_numbers
import ./state { State }

// Adds all of the sets or none, and returns their ids.
export mutation add(
  _chief: Staff,
  edit db: State,
  edit tx: Tx,
  model_id: Text,
  numbers: Text,
) -> List<Text> {
  _ = access.model(db, model_id)
  var ids = List<Text>()
  for number in set_numbers.parse(numbers) {
    id = tx.new_id()
    check_unused(db, id, number, field: "numbers")
    _ = logbook.save_set(edit db, edit tx, id, BreathingSet { number, model_id }, :added)
    ids.push(id)
  }

  ids
}

// People report a set by its number, so no two may share one.
fn check_unused(db: State, id: Str, number: Str, field: Str = "number") {
  (other_id, other) = db.sets.find(it => it.number, unicode.name_key(number)) else return
  if other_id != id {
    fail calls.invalid("Two sets can't both be {other.number}.", field: field)
  }
}
