// The number of teams as the brief defines it, straight from the saved rows. None of this runs.
// It's what the proof that minor work leaves the minimum is about.
import ./state { State }

pub spec fn ready_sets(db: State, model_id: Text) -> Int {
  min(db.sets.rows_with(it => it.ready, model_id).size(), 1 << 50)  // The store counts no higher.
}

pub spec fn true_teams(db: State) -> Int {
  db.models.entries().sum(model => ready_sets(db, model.0) / db.team_size)
}

pub spec fn cost_of_one(db: State, model_id: Text) -> Int {
  if ready_sets(db, model_id) % db.team_size == 0 { 1 } else { 0 }
}

// Changing one set lowers its own model's count by one at most, and no other's.
pub proof fn one_set_costs_one_team_at_most(before: State, after: State, id: Text, model_id: Text) {
  require identical(after.models, before.models) and after.team_size == before.team_size
  require after.sets.differs_only_at(before.sets, id)
  require before.sets.row(id)?.model_id == model_id and after.sets.row(id)?.model_id == model_id
  claim true_teams(after) >= true_teams(before) - cost_of_one(before, model_id)

  one_less_costs_one_team_at_most(before, after, model_id)
}

proof fn one_less_costs_one_team_at_most(before: State, after: State, model_id: Text) {
  require identical(after.models, before.models) and after.team_size == before.team_size
  require ready_sets(after, model_id) >= ready_sets(before, model_id) - 1
  require every id: Text {
    id == model_id or ready_sets(after, id) == ready_sets(before, id)
  }

  claim true_teams(after) >= true_teams(before) - cost_of_one(before, model_id)

  models = before.models.entries()
  if models.find_where(model => model.0 == model_id) is some(at) {
    sum_differs_at(
      models,
      at,
      model => ready_sets(before, model.0) / before.team_size,
      model => ready_sets(after, model.0) / after.team_size,
    )
  }
}
