// The models of breathing set that the brigade owns. The chief keeps the list.
import calls { Edit }
import extra/text_order
import server/backend { Staff, Tx }
import ../share/service { Interval }
import ./access
import ./logbook
import ./spelling
import ./state { State }

pub type ModelName = state.ModelName
pub data Model { key id: Text, name: ModelName, interval: Interval?, set_count: Int }

pub fn by_name(db: State) -> List<Model> {
  var models = db.models.all().map(row => Model {
    id: row.key(),
    name: row.value().name,
    interval: row.value().interval,
    set_count: db.sets.count_by(it => it.model, row.key()),
  })

  text_order.sort_by(edit models, model => model.name)
  models
}

export query list(_chief: Staff, db: State) -> List<Model> { by_name(db) }

export mutation add(_chief: Staff, edit db: State, edit tx: Tx, name: ModelName) -> Text {
  id = tx.new_id()
  db.models.insert(id, state.Model { name: unused_name(db, id, name) })
  id
}

export mutation rename(
  _chief: Staff,
  edit db: State,
  edit tx: Tx,
  id: Text,
  name: Edit<ModelName>,
) -> ModelName {
  model = access.model(db, id)
  was = model.name
  new_name = unused_name(db, id, name.over(was))
  if new_name == was { return new_name }
  db.models.put(id, state.Model { ..model, name: new_name })
  logbook.add_renaming(edit db, edit tx, :model_renamed, was, new_name)
  new_name
}

export mutation remove(_chief: Staff, edit db: State, id: Text) {
  model = access.model(db, id)
  if db.sets.count_by(it => it.model, id) > 0 {
    fail calls.invalid("{model.name} can't be removed, since there are sets of it.")
  }

  db.models.remove(id)
}

// Two spellings of one model would split its sets, and hide a team.
fn unused_name(db: State, id: Str, typed: Str) -> ModelName {
  name = ModelName.of(spelling.tidy(typed)) else fail calls.invalid("Enter a name.", field: "name")
  if db.models.find(it => it.name, spelling.key(name)) is some((other_id, other))
      and other_id != id {
    fail calls.invalid("{other.name} is already on the list.", field: "name")
  }

  name
}
