// Who may do what. Everyone in the brigade may see the whole workshop, and the chief's mutations
// take `Staff`, which refuses anyone else.
import calls
import ./breathing_set { BreathingSet }
import ./state { Model, State }

pub fn model(db: State, id: Str) -> Model {
  db.models.get(id) else fail calls.not_found("The brigade has no such model.")
}

pub fn set(db: State, id: Str) -> BreathingSet {
  db.sets.get(id) else fail calls.not_found("The brigade has no such set.")
}
