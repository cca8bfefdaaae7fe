// What the page is told about a set. Every screen draws from the same card.
import calls { Seen }
import time { Date }
import extra/text_order
import server/backend { Now, User }
import ../share/condition { Severity, Status, stays_out }
import ../share/readiness { Effect, Stock }
import ./access
import ./access { Action }
import ./account
import ./breathing_set { BreathingSet, Defect, Job, Lapse, SetNumber }
import ./brief {
  is_due_set, is_due_soon, is_fit, lacks_date, is_last_signer, is_mended, is_stock_of, is_stranded,
  may_do, must_wait, ready_sets, stays_overdue, stays_unusable, teams_if, teams_once_moved,
  true_status, true_teams,
}
import ./calendar
import ./history
import ./state { State }
import ./team_proofs { one_model_changes }

pub data SetCard {
  key id: Text,
  number: SetNumber,
  model_id: Text,
  model: Text,
  status: Status,
  moves: Int,  // goes up each time that it begins or ceases to count
  defects: List<DefectCard>,
  last_service: Date?,
  times_dated: Int,        // how often a chief has entered that
  is_serviced_here: Bool,  // If so, the chief can't change that date.
  due_on: Date?,
  is_due_soon: Bool,
  is_due_set: Bool,      // whether "Take due sets" would show it
  lacks_date: Bool,      // though it's in service, and its model has an interval
  overdue: Lapse?,       // It may be unusable or on the bench too, which its status then says.
  effect: Effect,        // of taking it away if it counts, and otherwise of getting it back
  must_wait: Bool,       // whether the minimum keeps it on the rack
  stays_unusable: Bool,  // whether its recorded repair leaves it so
  stays_overdue: Bool,   // the same
  job: JobCard?,
  is_stranded: Bool,      // whether nobody can sign it in
  actions: List<Action>,  // what this user may do, apart from the minimum
  is_last_signer: Bool,   // whether this user can't take it over, since nobody else could sign
  sight: Sight,
}

pub data JobCard {
  mechanic: Text,
  earlier_mechanics: List<Text>,
  started_at: Moment,
  work: Text?,               // none until a repair is recorded
  serviced_on: Date?,        // the day of the periodic service, if that record includes it
  first_serviced_on: Date?,  // the day that a new record of the service would keep
  sent_back_for: Text?,
}

// What a decision about a set rests on. A screen may be out of date, so the page sends this in
// place of an id, and the server refuses if it has changed.
pub data Sight { key id: Text, revision: Int, costs_a_team: Bool }

pub data DefectCard {
  key id: Text,
  severity: Severity,
  description: Text,
  reporter: Text,
  reported_at: Moment,
  is_fixed: Bool,  // by a repair that hasn't been signed in yet
}

// Whether a card tells the truth about its set. The bench's claims are in the same terms, so what a
// card offers is what the bench accepts.
pub spec fn is_true(db: State, user: User, card: SetCard) -> Bool {
  set = db.sets.row(card.id) else return false
  card.number == set.number
    and card.model_id == set.model_id
    and card.status == true_status(db, set)
    and db.models.row(card.model_id)?.name == card.model
    and card.defects.size == set.defects.size
    and (every i, defect in set.defects { shows_defect(db, set, defect, card.defects[i]) })
    and shows_job(db, card.id, set.job, card.job)
    and card.effect.before == true_teams(db)
    and card.effect.after == teams_once_moved(db, set)
    and card.must_wait == must_wait(db, set)
    and card.stays_unusable == stays_unusable(set)
    and card.stays_overdue == stays_overdue(db, set)
    and card.overdue == set.overdue
    and card.last_service == set.last_service
    and card.due_on == calendar.due_on(db, set)
    and card.is_due_soon == is_due_soon(db, set)
    and card.is_due_set == is_due_set(db, set)
    and card.lacks_date == lacks_date(db, set)
    and (every action: Action { card.actions.has(action) == may_do(db, user, action, set) })
    and card.is_stranded == is_stranded(db, set)
    and card.is_last_signer == is_last_signer(db, user, set)
    and card.sight.id == card.id
    and is_up_to_date(db, card.sight, set)
}

spec fn shows_defect(db: State, set: BreathingSet, defect: Defect, shown: DefectCard) -> Bool {
  shown.id == defect.id
    and shown.severity == defect.severity
    and shown.description == defect.description
    and shown.reporter == (db.names.row(defect.reporter_id) else "")
    and shown.is_fixed == is_mended(set, defect)
}

// A signer checks the set against these words.
spec fn shows_job(db: State, set_id: Text, saved: Job?, shown: JobCard?) -> Bool {
  job = saved else return shown is none
  shown is some(card)
    and card.mechanic == (db.names.row(job.mechanic_id) else "")
    and card.work == job.repair?.work
    and card.serviced_on == job.repair?.serviced_on
    and card.first_serviced_on == history.first_service_day(db, set_id)
    and card.sent_back_for == job.sent_back_for
}

// In the order of their numbers.
pub fn all(db: State, user: User) -> List<SetCard> {
  claim every card in result { is_true(db, user, card) }
  claim result.all_distinct(card => card.id)
  claim every model_id: Text {
    result.count(card => card.model_id == model_id and card.status.counts)
      == ready_sets(db, model_id)
  }

  claim every (id, _) in db.sets.entries() {
    any card in result { card.id == id }
  }

  stock = db.stock()
  var cards = db.sets.all().to_list().map(row => card(db, user, stock, row.0, row.1))
  prove every i, row in db.sets.entries() { cards[i].id == row.0 }
  prove cards.all_distinct(card => card.id)
  prove every model_id: Text {
    cards.count(card => card.model_id == model_id and card.status.counts)
      == ready_sets(db, model_id)
  } by {
    cards_count_as_rows(cards, db.sets.entries(), model_id)
  }

  cards.sort_by(it => text_order.sort_key(it.number))
  cards
}

proof fn cards_count_as_rows(cards: [SetCard], rows: [(Text, BreathingSet)], model_id: Text) {
  require cards.size == rows.size
  require every i, row in rows {
    cards[i].model_id == row.1.model_id and cards[i].status.counts == is_fit(row.1)
  }

  claim cards.count(card => card.model_id == model_id and card.status.counts)
    == rows.count(row => row.1.model_id == model_id and is_fit(row.1))

  if rows.size > 0 {
    cards_count_as_rows(cards[..cards.size - 1], rows[..rows.size - 1], model_id)
  }
}

export query list(user: User, db: State, now: Now) -> List<SetCard> {
  all(calendar.as_of(db, now), user)
}

export query one(user: User, db: State, now: Now, id: Text) -> SetCard {
  claim if succeeds {
    result.id == id and is_true(calendar.as_of(db, now), user, result)
  }

  current = calendar.as_of(db, now)
  card(current, user, current.stock(), id, access.set(current, id))
}

fn card(db: State, user: User, stock: Stock, id: Str, set: BreathingSet) -> SetCard {
  proved require is_stock_of(db, stock) and identical(db.sets.row(id), some(set))
  claim result.id == id and is_true(db, user, result)

  proof one_model_changes(db, set.model_id, -1)
  proof one_model_changes(db, set.model_id, 0)
  proof one_model_changes(db, set.model_id, 1)
  model = db.models.get(set.model_id) else panic("every set has a model")
  (status, forecast) = (set.status(calendar.is_due_soon(db, set)), effect(db, stock, set))
  prove status == true_status(db, set)
  prove forecast.after == teams_once_moved(db, set)
  SetCard {
    id,
    number: set.number,
    model_id: set.model_id,
    model: model.name,
    status,
    moves: history.moves(db, id),
    defects: set.defects.map(defect => defect_card(db, set, defect)),
    last_service: set.last_service,
    times_dated: history.times_dated(db, id),
    is_serviced_here: set.is_serviced_here,
    due_on: calendar.due_on(db, set),
    is_due_soon: calendar.is_due_soon(db, set),
    is_due_set: calendar.due_set_date(db, set) is not none,
    lacks_date: not set.is_retired and set.last_service is none and model.interval is not none,
    overdue: set.overdue,
    effect: forecast,
    must_wait: set.counts() and not stock.can_spare(set.model_id),
    stays_unusable: set.stays_unusable(),
    stays_overdue: calendar.stays_overdue(db, set),
    job: job_card(db, id, set.job),
    is_stranded: access.is_stranded(db, set),
    actions: access.actions(db, user, set),
    is_last_signer: access.is_last_signer(db, user, set),
    sight: sight(db, stock, id, set),
  }
}

fn defect_card(db: State, set: BreathingSet, defect: Defect) -> DefectCard {
  DefectCard {
    id: defect.id,
    severity: defect.severity,
    description: defect.description,
    reporter: account.name_of(db, defect.reporter_id),
    reported_at: defect.reported_at,
    is_fixed: set.is_fixed(defect),
  }
}

fn job_card(db: State, set_id: Text, saved: Job?) -> JobCard? {
  claim shows_job(db, set_id, saved, result)

  job = try saved
  var earlier_ids = List<Text>()
  for id in job.earlier_ids {
    if id != job.mechanic_id and not earlier_ids.has(id) { earlier_ids.push(id) }
  }

  JobCard {
    mechanic: account.name_of(db, job.mechanic_id),
    earlier_mechanics: earlier_ids.map(id => account.name_of(db, id)),
    started_at: job.started_at,
    work: job.repair?.work,
    serviced_on: job.repair?.serviced_on,
    first_serviced_on: history.first_service_day(db, set_id),
    sent_back_for: job.sent_back_for,
  }
}

fn effect(db: State, stock: Stock, set: BreathingSet) -> Effect {
  later = if set.counts() {
    stock.with_one_less(set.model_id)
  } else if stays_out(set.stays_unusable(), calendar.stays_overdue(db, set)) {
    copy stock
  } else {
    stock.with_one_more(set.model_id)
  }

  Effect { before: stock.teams(), after: later.teams() }
}

fn sight(db: State, stock: Stock, id: Str, set: BreathingSet) -> Sight {
  Effect { before, after } = effect(db, stock, set)
  Sight { id, revision: history.revision(db, id), costs_a_team: after < before }
}

// Whether nothing that a decision rests on has changed since the set was shown.
pub spec fn is_up_to_date(db: State, shown: Sight, set: BreathingSet) -> Bool {
  shown.revision == db.log.count_by(it => it.set, shown.id)
    and shown.costs_a_team == (is_fit(set) and teams_if(db, set.model_id, -1) < true_teams(db))
}

pub fn check_unchanged(db: State, seen: Seen<Sight>, set: BreathingSet) {
  claim succeeds == is_up_to_date(db, seen.value, set)

  proof one_model_changes(db, set.model_id, -1)
  seen.check_unchanged(
    sight(db, db.stock(), seen.value.id, set),
    message: "Things have changed for {set.number} since you saw it. Have another look first.",
  )
}
