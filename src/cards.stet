// What the page is told about a set. Every screen draws from the same card.
import extra/text_order
import server/backend { User }
import ../share/condition { Severity, Status }
import ../share/readiness { Effect, Stock }
import ./account
import ./breathing_set { BreathingSet, Defect }
import ./state { State }

pub data SetCard {
  key id: Text,
  number: Text,
  model_id: Text,
  model: Text,
  status: Status,
  defects: List<DefectCard>,
  effect: Effect,  // of taking it away if it counts, and otherwise of getting it back
}

pub data DefectCard {
  key id: Text,
  severity: Severity,
  description: Text,
  reporter: Text,
  reported_at: Moment,
}

// In the order of their numbers.
pub fn all(db: State) -> List<SetCard> {
  stock = db.stock()
  var cards = db.sets.all().map(row => card(db, stock, row.key(), row.value()))
  text_order.sort_by(edit cards, it => it.number)
  cards
}

export query list(_user: User, db: State) -> List<SetCard> { all(db) }

fn card(db: State, stock: Stock, id: Str, set: BreathingSet) -> SetCard {
  SetCard {
    id,
    number: set.number,
    model_id: set.model_id,
    model: db.models.get(set.model_id)?.name else panic("every set has a model"),
    status: set.status(),
    defects: set.defects.map(defect => defect_card(db, defect)),
    effect: effect(stock, set),
  }
}

fn defect_card(db: State, defect: Defect) -> DefectCard {
  DefectCard {
    id: defect.id,
    severity: defect.severity,
    description: defect.description,
    reporter: account.name_of(db, defect.reporter_id),
    reported_at: defect.reported_at,
  }
}

fn effect(stock: Stock, set: BreathingSet) -> Effect {
  later = if set.counts() {
    stock.with_one_less(set.model_id)
  } else {
    stock.with_one_more(set.model_id)
  }

  Effect { before: stock.teams(), after: later.teams() }
}
