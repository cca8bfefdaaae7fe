// Lemmas that tie the server's way of counting teams to src/brief.stet's. None of this runs.
import time { Date }
import ../share/readiness { Stock }
import ./breathing_set { BreathingSet }
import ./brief {
  dates_are_kept, has_marked_late_sets, lasting_sets, lasts, teams_on, is_fit, is_stock_of,
  ready_sets, sets_have_models, teams_if, true_teams,
}
import ./state { State }

pub proof fn new_brigade_is_valid() {
  claim sets_have_models(State {}) and dates_are_kept(State {})
}

// The `ready` index has every fit set under its model, and no other. It takes the count, since only
// after `count_by` does a proof know that every row was indexed.
pub proof fn index_counts_fit_sets(db: State, model_id: Text, count: Int) {
  require db.sets.count_by(it => it.ready, model_id) == count
  claim count == min(ready_sets(db, model_id), 1 << 50)

  indexed = db.sets.rows_with(it => it.ready, model_id)
  fit = db.sets.entries().filter(row => row.1.model_id == model_id and is_fit(row.1))
  prove every id: Text {
    indexed.has(id) == (db.sets.row(id) is some(set) and set.model_id == model_id and is_fit(set))
  }

  // Neither has an id twice, and each has all of the other's, so they're the same size.
  prove db.sets.entries().all_distinct(row => row.0)
  pigeonhole(fit, row => row.0, indexed.keys())
  pigeonhole(indexed.keys(), id => id, fit.map(row => row.0))
}

// Only one model's share of the teams changes.
pub proof fn one_model_changes(db: State, model_id: Text, extra: Int) {
  ready = ready_sets(db, model_id)
  gain = (ready + extra) / db.team_size - ready / db.team_size
  claim teams_if(db, model_id, extra)
    == true_teams(db) + (if db.models.has(model_id) { gain } else { 0 })

  models = db.models.entries()
  if models.find_where(model => model.0 == model_id) is some(at) {
    sum_differs_at(
      models,
      at,
      model => ready_sets(db, model.0) / db.team_size,
      model => (ready_sets(db, model.0) + (if model.0 == model_id { extra } else { 0 }))
        / db.team_size,
    )
  }
}

// Once `gone` of a model's sets have been taken, the next costs a team just when it has no spare.
pub proof fn cost_of_next_set(db: State, model_id: Text, gone: Int) {
  left = ready_sets(db, model_id) - gone
  claim if db.models.has(model_id) and left > 0 {
    teams_if(db, model_id, -gone - 1)
      == teams_if(db, model_id, -gone) - Int(left % db.team_size == 0)
  }

  one_model_changes(db, model_id, -gone)
  one_model_changes(db, model_id, -gone - 1)
}

pub proof fn fewer_sets_count(before: State, after: State, model_id: Text, gone: Int) {
  require identical(after.models, before.models) and after.team_size == before.team_size
  require every id: Text {
    ready_sets(after, id) == ready_sets(before, id) - (if id == model_id { gone } else { 0 })
  }

  claim true_teams(after) == teams_if(before, model_id, -gone)
}

// A change to one set's condition does to the teams just what `teams_if` says.
pub proof fn one_set_changes(
  before: State,
  after: State,
  id: Text,
  was: BreathingSet,
  set: BreathingSet,
) {
  require identical(after.models, before.models) and after.team_size == before.team_size
  require after.sets.differs_only_at(before.sets, id)
  require identical(before.sets.row(id), some(was)) and identical(after.sets.row(id), some(set))
  require set.model_id == was.model_id

  extra = Int(is_fit(set)) - Int(is_fit(was))
  claim true_teams(after) == teams_if(before, set.model_id, extra)

  prove every model_id: Text {
    ready_sets(after, model_id)
      == ready_sets(before, model_id) + (if model_id == set.model_id { extra } else { 0 })
  }
}

pub proof fn last_set_completes_team(db: State, stock: Stock, model_id: Text) {
  require is_stock_of(db, stock) and db.models.has(model_id)
  claim (stock.sets_short(model_id) == 1) == (teams_if(db, model_id, 1) > true_teams(db))
}

// Once no set is late, those that count are those that last through today.
pub proof fn today_is_as_foreseen(db: State) {
  require dates_are_kept(db)
  claim true_teams(db) == teams_on(db, db.today)

  prove every row in db.sets.entries() { is_fit(row.1) == lasts(db, row.1, db.today) }
}

// A late set wouldn't have lasted to that day anyway.
pub proof fn marking_changes_no_later_day(before: State, after: State, day: Date) {
  require has_marked_late_sets(before, after) and time.days_between(before.today, day) >= 0
  claim teams_on(after, day) == teams_on(before, day)

  prove every model_id: Text {
    lasting_sets(after, model_id, day) == lasting_sets(before, model_id, day)
  } by {
    no_more_sets_last(before, after, model_id, day)
    no_more_sets_last(after, before, model_id, day)
  }
}

pub proof fn no_more_sets_last(db: State, other: State, model_id: Text, day: Date) {
  require every id: Text {
    if db.sets.row(id) is some(set) and lasts(db, set, day) {
      identical(other.sets.row(id), some(set)) and lasts(other, set, day)
    }
  }

  claim lasting_sets(db, model_id, day) <= lasting_sets(other, model_id, day)

  own = db.sets.entries().filter(row => row.1.model_id == model_id and lasts(db, row.1, day))
  others =
    other.sets.entries().filter(row => row.1.model_id == model_id and lasts(other, row.1, day))
  prove db.sets.entries().all_distinct(row => row.0)
  prove every row in own { others.has(row) }
  pigeonhole(own, row => row.0, others.map(row => row.0))
}
