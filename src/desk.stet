// The first screen: how many teams there are, and what the workshop should do next.
import server/backend { User }
import ../share/readiness { Policy, Stock }
import ./cards
import ./cards { SetCard }
import ./models
import ./models { Model }
import ./queue
import ./queue { MinorJob, WaitingRepair }
import ./state { State }

pub data Desk {
  teams: Int,
  teams_if_all_back: Int,
  policy: Policy,
  racks: List<Rack>,
  repairs: List<WaitingRepair>,
  minor_jobs: List<MinorJob>,
  on_bench: List<SetCard>,
  awaiting_check: List<SetCard>,
}

// One model's sets, apart from any that are retired.
pub data Rack { key model_id: Text, model: Text, ready: List<SetCard>, away: List<SetCard> }

export query today(user: User, db: State) -> Desk {
  (stock, sets) = (db.stock(), cards.all(db, user))
  racks = models.by_name(db).map(model => rack(sets, model))
  owned = Map.of(racks, it => (it.model_id, Size(it.ready.size + it.away.size)))
  Desk {
    teams: stock.teams(),
    teams_if_all_back: Stock { ..stock, ready: owned }.teams(),
    policy: stock.policy,
    racks: racks.filter(it => not (it.ready.is_empty() and it.away.is_empty())),
    repairs: queue.repairs(stock, sets),
    minor_jobs: queue.minor_jobs(stock, sets),
    on_bench: most_useful_first(sets.filter(card => card.status is :on_bench)),
    awaiting_check: most_useful_first(sets.filter(card => card.status is :awaiting_check)),
  }
}

fn rack(sets: [SetCard], model: Model) -> Rack {
  own = sets.filter(card => card.model_id == model.id)
  Rack {
    model_id: model.id,
    model: model.name,
    ready: own.filter(card => card.status.counts),
    away: own.filter(card => card.status.is_away()),
  }
}

fn most_useful_first(sets: [SetCard]) -> List<SetCard> {
  sets.sorted_by(card => -card.effect.after)
}
