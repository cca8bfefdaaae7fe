// The first screen: how many teams there are, and what the workshop should do next.
import server/backend { Now, User }
import ../share/condition { Status }
import ../share/readiness { Policy, Stock }
import ./access
import ./brief { dates_are_kept, ready_sets, teams_on, teams_if, true_status, true_teams }
import ./calendar
import ./cards
import ./cards { SetCard }
import ./models
import ./models { Model }
import ./outlook { Shortfall }
import ./queue
import ./queue { MinorJob, WaitingRepair }
import ./state { State }
import ./team_proofs { last_set_completes_team }

pub data Desk {
  teams: Int,
  teams_if_all_back: Int,
  policy: Policy,
  shortfall: Shortfall?,
  racks: List<Rack>,
  repairs: List<WaitingRepair>,
  minor_jobs: List<MinorJob>,
  on_bench: List<SetCard>,
  awaiting_check: List<SetCard>,
  undated: List<SetCard>,
}

// One model's sets, apart from any that are retired.
pub data Rack {
  key model_id: Text,
  model: Text,
  ready: List<SetCard>,
  away: List<SetCard>,
  offers_due_sets: Bool,
}

// Whether these are the cards of just the sets in that list, each once and each true.
spec fn lists_just(db: State, user: User, shown: [SetCard], status: Status) -> Bool {
  shown.all_distinct(card => card.id)
    and shown.all(card => list_for(card.status) == status and cards.is_true(db, user, card))
    and every (id, set) in db.sets.entries() {
      if list_for(true_status(db, set)) == status { shown.any(card => card.id == id) }
    }
}

// Overdue sets are among the repairs.
spec fn list_for(status: Status) -> Status {
  if status is :overdue { :unusable } else { status }
}

spec fn completes_team(db: State, repair: WaitingRepair) -> Bool {
  teams_if(db, repair.card.model_id, 1) > true_teams(db)
}

export query today(user: User, db: State, now: Now) -> Desk {
  claim succeeds and identical(result, desk(user, calendar.as_of(db, now)))
  claim succeeds and if dates_are_kept(db) { result.teams == teams_on(db, calendar.day_of(now)) }

  desk(user, calendar.as_of(db, now))
}

fn desk(user: User, db: State) -> Desk {
  claim result.teams == true_teams(db)
  claim result.policy == Policy { team_size: db.team_size, minimum: db.minimum }
  claim result.racks.all(it => it.ready.size == ready_sets(db, it.model_id))
  claim lists_just(db, user, result.repairs.map(it => it.card), :unusable)
  claim lists_just(db, user, result.minor_jobs.map(it => it.card), :due)
  claim lists_just(db, user, result.on_bench, :on_bench)
  claim lists_just(db, user, result.awaiting_check, :awaiting_check)
  claim every repair in result.repairs {
    (repair.outlook is :completes_team) == completes_team(db, repair)
  }

  claim every i in 1..result.repairs.size {
    if completes_team(db, result.repairs[i]) { completes_team(db, result.repairs[i - 1]) }
  }

  claim every i in 1..result.minor_jobs.size {
    queue.may_precede(result.minor_jobs[i - 1].card, result.minor_jobs[i].card)
  }

  (stock, sets) = (db.stock(), cards.all(db, user))
  prove every card in sets {
    (stock.sets_short(card.model_id) == 1) == (teams_if(db, card.model_id, 1) > true_teams(db))
  } by {
    last_set_completes_team(db, stock, card.model_id)
  }

  // Without this step, that list's proof needs a long search.
  prove lists_just(db, user, sets.filter(card => card.status is :awaiting_check), :awaiting_check)

  racks = models.by_name(db).map(model => rack(user, sets, model))
  owned = Map.of(racks, it => (it.model_id, Size(it.ready.size + it.away.size)))
  Desk {
    teams: stock.teams(),
    teams_if_all_back: Stock { ..stock, ready: owned }.teams(),
    policy: stock.policy,
    shortfall: outlook.forecast(db).shortfall,
    racks: racks.filter(it => not (it.ready.is_empty() and it.away.is_empty())),
    repairs: queue.repairs(stock, sets),
    minor_jobs: queue.minor_jobs(stock, sets),
    on_bench: most_useful_first(sets.filter(card => card.status is :on_bench)),
    awaiting_check: most_useful_first(sets.filter(card => card.status is :awaiting_check)),
    undated: sets.filter(card => card.lacks_date),
  }
}

fn rack(user: User, sets: [SetCard], model: Model) -> Rack {
  claim result.ready.size
    == sets.count(card => card.model_id == result.model_id and card.status.counts)

  own = sets.filter(card => card.model_id == model.id)
  Rack {
    model_id: model.id,
    model: model.name,
    ready: own.filter(card => card.status.counts),
    away: own.filter(card => card.status.is_away()),
    offers_due_sets: access.does_bench_work(user) and own.count(card => card.is_due_set) >= 2,
  }
}

fn most_useful_first(sets: [SetCard]) -> List<SetCard> {
  sets.sorted_by(card => -card.effect.after)
}
