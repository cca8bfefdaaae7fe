// The order in which the waiting sets should go to the bench.
import time
import ../share/condition { stays_out }
import ../share/readiness { Stock }
import ./cards { SetCard }

// What a repair does for the brigade, from the most to the least.
pub type Gain =
  | completes_team
  | toward_team  // It takes some more repairs of that model too.
  | adds_spare   // There are too few of that model for another team, even if all are repaired.

// `in_hand` has the numbers of the same model's sets that are already in the workshop, apart from
// any whose recorded repair leaves it unusable or overdue.
pub data WaitingRepair {
  card: SetCard,
  outlook: Gain,  // not the 30-day screen. The desk's reply has this name, so it has to stay.
  sets_short: Int,
  in_hand: List<Text>,
}

// `freed_by` has the models of which one more set would let a job start that must wait now.
pub data MinorJob { card: SetCard, freed_by: List<Text> }

pub fn repairs(stock: Stock, sets: [SetCard]) -> List<WaitingRepair> {
  // A repair that would complete a team is never listed below one that wouldn't.
  claim every i in 1..result.size {
    if stock.sets_short(result[i].card.model_id) == 1 {
      stock.sets_short(result[i - 1].card.model_id) == 1
    }
  }

  // No unusable or overdue set drops off the list, or gives its place to another.
  claim is_permutation(
    result.map(it => it.card),
    sets.filter(card => card.status is :unusable | :overdue),
  )
  claim every repair in result {
    (repair.outlook is :completes_team) == (stock.sets_short(repair.card.model_id) == 1)
  }

  var waiting =
    sets.filter(card => card.status is :unusable | :overdue).map(card => assess(stock, sets, card))
  waiting.sort_by(
    repair => (
      Int(repair.outlook),
      repair.sets_short,
      repair.in_hand.size >= repair.sets_short,
      waiting_since(repair.card),
    )
  )

  waiting
}

fn assess(stock: Stock, sets: [SetCard], card: SetCard) -> WaitingRepair {
  sets_short = stock.sets_short(card.model_id)
  away = sets.filter(other => other.model_id == card.model_id and other.status.is_away())
  gain: Gain = if sets_short == 1 {
    :completes_team
  } else if sets_short <= away.size {
    :toward_team
  } else {
    :adds_spare
  }

  in_hand = away
    .filter(
      other => other.job is not none and not stays_out(other.stays_unusable, other.stays_overdue)
    )
    .map(other => other.number)
  WaitingRepair { card, outlook: gain, sets_short, in_hand }
}

// Those that cost no team come first, and those that must wait come last, whatever they'd cost.
spec fn group(card: SetCard) -> Int {
  if card.must_wait { 2 } else if card.sight.costs_a_team { 1 } else { 0 }
}

// In each group of minor jobs, the sets that are due soon lead, earliest date first.
pub spec fn may_precede(first: SetCard, second: SetCard) -> Bool {
  if group(first) != group(second) { return group(first) < group(second) }
  if second.is_due_soon and second.due_on is some(later) {
    first.is_due_soon and first.due_on is some(day) and time.days_between(day, later) >= 0
  } else {
    true
  }
}

pub fn minor_jobs(stock: Stock, sets: [SetCard]) -> List<MinorJob> {
  claim is_permutation(result.map(it => it.card), sets.filter(card => card.status is :due))
  claim every i in 1..result.size { may_precede(result[i - 1].card, result[i].card) }

  var due = sets.filter(card => card.status is :due)
  due.sort_by(card => (Int(cost(card)), urgency(card)))
  away = Map.of(sets.filter(card => card.status.is_away()), card => (card.model_id, card.model))
  due.map(card => MinorJob { card, freed_by: freeing_models(stock, away, card) })
}

// What starting a minor job would do to the brigade, from the least to the most. Jobs that must
// wait are alike, since none can start, whether or not it would cost a team.
type Cost = spare | team | must_wait

fn cost(card: SetCard) -> Cost {
  if card.must_wait { return :must_wait }
  if card.sight.costs_a_team { :team } else { :spare }
}

fn urgency(card: SetCard) -> (Int, Moment) {
  if card.is_due_soon and card.due_on is some(day) {
    (0, day.start_of_day())
  } else {
    (1, waiting_since(card))
  }
}

fn freeing_models(stock: Stock, away: Map<Text, Text>, card: SetCard) -> List<Text> {
  var names = List<Text>()
  for model_id, name in away {
    if card.must_wait and stock.with_one_more(model_id).can_spare(card.model_id) {
      names.push(name)
    }
  }

  names
}

// An unusable set has waited since its oldest open report of that, and not since some milder one.
// Becoming overdue is as such a report.
fn waiting_since(card: SetCard) -> Moment {
  var reports = card.defects.map(defect => (defect.severity is :minor, defect.reported_at))
  if card.overdue is some(lapse) { reports.push((false, lapse.since)) }
  reports.min()?.1 else panic("a waiting set has a defect, or is overdue")
}
