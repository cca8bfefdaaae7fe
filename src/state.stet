// What the server saves. Rows are held in memory, and each change is synced to a log on disk before
// the reply is sent.
import time { Date }
import server/members
import server/saved_state
import server/store
import ../share/readiness { Minimum, Policy, Stock, TeamSize }
import ../share/service { Interval }
import ./breathing_set { BreathingSet }
import ./brief { dates_are_kept, is_late, is_stock_of, ready_sets, sets_have_models, true_teams }
import ./logbook { Entry }
import ./people
import ./roles { Role }
import ./rules
import ./spelling
import ./team_proofs { index_counts_fit_sets }

// A form shows the message that follows each `where`.
pub type UserName = Text
  where not it.is_blank() and it.char_count() <= 100, "Enter a name of up to 100 characters."

pub type ModelName = Text
  where not it.is_blank() and it.char_count() <= 60, "Enter a name of up to 60 characters."

pub data Model { name: ModelName, interval: Interval? = none }
pub data ModelIndexes { name: store.Index<Text> }

pub ModelIndexes is store.Indexes<Text, Model> {
  fn add_keys(edit self, _id: Text, model: Model) { @name.add_unique(spelling.key(model.name)) }
}

// `ready` has the sets that count, by their model.
pub data SetIndexes {
  number: store.Index<Text>,
  model: store.Index<Text>,
  ready: store.Index<Text>,
}

pub SetIndexes is store.Indexes<Text, BreathingSet> {
  fn add_keys(edit self, _id: Text, set: BreathingSet) {
    @number.add_unique(spelling.key(set.number))
    @model.add(set.model_id)
    if set.counts() { @ready.add(set.model_id) }
  }
}

pub data EntryIndexes {
  set: store.Index<Text>,
  moved_set: store.Index<Text>,
  dated_set: store.Index<Text>,
}

pub EntryIndexes is store.Indexes<Text, Entry> {
  fn add_keys(edit self, _id: Text, entry: Entry) {
    set_id = entry.set_id else return
    @set.add(set_id)
    if entry.is_move { @moved_set.add(set_id) }
    if entry.event is :last_service_set { @dated_set.add(set_id) }
  }
}

// The whole brigade may see all of these rows. Each table's key is an id.
pub type State {
  pub names: store.Table<Text, UserName> = store.Table(),
  pub models: store.Table<Text, Model, store.InMemory, ModelIndexes> = store.Table(),
  pub sets: store.Table<Text, BreathingSet, store.InMemory, SetIndexes> = store.Table(),
  pub log: store.Table<Text, Entry, store.InMemory, EntryIndexes> = store.Table(),
  pub team_size: TeamSize = 5,  // A Polish rescue team has five members.
  pub minimum: Minimum = 2,

  // The ids of the active mechanics. A query that reads the State can't also read the accounts, so
  // every change, and each start, copies this from them afresh.
  pub mechanics: List<Text> = [],

  // The day in Poland, which src/calendar.stet turns at each midnight and each start.
  pub today: Date = Date { year: 1970, month: 1, day: 1 },
}

pub State is store.Tables

pub fn State.policy(self) -> Policy {
  // The rules and the code both call this.
  claim result.team_size == @team_size and result.minimum == @minimum

  Policy { team_size: @team_size, minimum: @minimum }
}

// No total is saved, so none can fall out of step with the sets.
pub fn State.stock(self) -> Stock {
  claim is_stock_of(self, result)
  claim result.teams() == true_teams(self)

  model_ids = @models.all().keys()
  var ready = Map<Text, Size>()
  for done, model_id in model_ids {
    invariant every id: Text {
      ready.get(id) == (if model_ids[..done].has(id) { ready_sets(self, id) } else { none })
    }

    invariant ready.values().sum(count => count / @team_size)
      == @models.entries()[..done].sum(model => ready_sets(self, model.0) / @team_size)

    ready[model_id] = @count_ready(model_id)
  }

  Stock { policy: @policy(), ready }
}

fn State.count_ready(self, model_id: Text) -> Size {
  claim result == ready_sets(self, model_id)

  count = @sets.count_by(it => it.ready, model_id)
  proof index_counts_fit_sets(self, model_id, count)
  if count == 1 << 50 { panic("the store counts no higher") }
  Size(count)
}

pub const database = saved_state.Database<State>.new()

// Users sign in with an email address that they've shown is theirs. Their session is in a cookie.
pub const store_options: saved_state.Options = saved_state.Options {
  members: members.Options {
    token_transport: :cookie,
    names: :confirmed_emails,
    top_role: Role.chief.rank(),  // so that a chief who leaves can be removed by the next
  },
}

pub State is saved_state.Stored {
  keeps_members = true
  keeps_jobs = true
  staff_role = Role.chief.rank()

  fn add_to_change(_before: State, edit after: State, edit tx: saved_state.Tx) {
    after.mechanics = people.active_mechanics(tx.members)
  }

  // This runs after every change, whichever mutation made it. If a rule is broken, nothing is
  // saved. Each `proved require` has `stet prove` show that no mutation can break that rule.
  fn rules(before: State, after: State, edit tx: saved_state.Tx) {
    // A new table won't compile until it's listed here.
    State {
      names: _,
      models: _,
      sets: _,
      log: _,
      team_size: _,
      minimum: _,
      mechanics: _,
      today: _,
    } = after

    // ## The bench

    kept_minimum =
      tx.keeps_rule("minor work leaves the minimum", rules.minor_work_leaves_minimum(before, after))
    proved require kept_minimum

    kept_mechanics = tx.keeps_rule(
      "only a mechanic does bench work",
      rules.only_mechanics_do_bench_work(before, after, tx),
    )
    proved require kept_mechanics

    kept_workers = tx.keeps_rule(
      "a job remembers its workers",
      rules.jobs_remember_their_workers(before, after, tx),
    )
    proved require kept_workers

    kept_sign_in = tx.keeps_rule(
      "a second mechanic signs in each repair",
      rules.second_mechanic_signs_in(before, after, tx),
    )
    proved require kept_sign_in

    kept_signer =
      tx.keeps_rule("a take-over leaves a signer", rules.take_over_leaves_signer(before, after))
    proved require kept_signer

    // ## Defects

    kept_defects = tx.keeps_rule(
      "a defect closes only by a sign-in",
      rules.defects_close_only_by_sign_in(before, after),
    )
    proved require kept_defects

    kept_returns =
      tx.keeps_rule("a retired set returns as unusable", rules.sets_return_unusable(before, after))
    proved require kept_returns

    tx.guard_rule(
      "no earlier repair names a new defect",
      rules.new_defects_are_unrepaired(before, after),
    )

    // ## The service calendar

    kept_day =
      tx.keeps_rule("the day turns only to the true one", rules.day_is_true(before, after, tx))
    proved require kept_day

    kept_lapses = tx.keeps_rule(
      "a set that's past its date is overdue",
      rules.late_sets_are_overdue(before, after),
    )
    proved require kept_lapses
    if not tx.skips_proof {
      proved require if dates_are_kept(before) { dates_are_kept(after) }
    }

    kept_marks = tx.keeps_rule(
      "only a set that's past its date becomes overdue",
      rules.only_late_sets_become_overdue(before, after),
    )
    proved require kept_marks

    kept_overdue = tx.keeps_rule(
      "only a signed service ends being overdue",
      rules.only_service_ends_overdue(before, after),
    )
    proved require kept_overdue

    kept_dates = tx.keeps_rule(
      "a last service changes only as it may",
      rules.last_services_are_vouched_for(before, after, tx),
    )
    proved require kept_dates

    kept_records = tx.keeps_rule(
      "a service has the day of a record in its visit",
      rules.services_have_a_day_from_their_visit(before, after, tx),
    )
    proved require kept_records

    kept_first_day = tx.keeps_rule(
      "recording work again never makes its service later",
      rules.services_never_get_later(before, after),
    )
    proved require kept_first_day

    // ## The chief

    kept_names = tx.keeps_rule(
      "only the chief can set someone else's name",
      rules.only_chief_names_others(before, after, tx),
    )
    proved require kept_names

    kept_unused =
      tx.keeps_rule("nobody is given another's name", rules.new_names_are_unused(before, after))
    proved require kept_unused

    kept_register = tx.keeps_rule(
      "only the chief keeps the register",
      rules.only_chief_keeps_register(before, after, tx),
    )
    proved require kept_register

    kept_policy = tx.keeps_rule(
      "only the chief sets the policy",
      rules.only_chief_sets_policy(before, after, tx),
    )
    proved require kept_policy

    kept_sets = tx.keeps_rule("no set is removed", rules.no_set_is_removed(before, after))
    proved require kept_sets

    // ## The log

    kept_log = tx.keeps_rule(
      "the log is only added to, in one's own name",
      rules.log_is_honest(before, after, tx),
    )
    proved require kept_log

    kept_changes =
      tx.keeps_rule("every change to a set is logged", rules.changes_are_logged(before, after))
    proved require kept_changes

    kept_policy_log =
      tx.keeps_rule("every change to the policy is logged", rules.policy_is_logged(before, after))
    proved require kept_policy_log

    kept_renamings =
      tx.keeps_rule("every renaming is logged", rules.renamings_are_logged(before, after))
    proved require kept_renamings

    kept_intervals = tx.keeps_rule(
      "every change to an interval is logged",
      rules.intervals_are_logged(before, after),
    )
    proved require kept_intervals

    kept_figures = tx.keeps_rule(
      "an entry's figures are true",
      rules.entries_have_true_figures(before, after, tx),
    )
    proved require kept_figures

    kept_events =
      tx.keeps_rule("an entry says what happened", rules.entries_say_what_happened(before, after))
    proved require kept_events

    tx.guard_rule("sets are taken in turn", rules.sets_are_taken_in_turn(before, after))
    tx.guard_rule("a change's entries add up", rules.entries_add_up(before, after))
    tx.guard_rule("a changed set gets a new revision", rules.revisions_go_up(before, after))
  }

  fn invariants(before: State, after: State, edit checks: saved_state.Checks) {
    kept_models =
      checks.keeps_rule("every set has a model", rules.every_set_has_a_model(before, after))
    proved require kept_models

    // That guard reads an index. These show that it's enough, in terms of the rows alone. The first
    // is a step for a start, where every set is new.
    proved require every id: Text {
      if checks.have_passed() and before.sets.row(id) is none and after.sets.row(id) is some(set) {
        after.models.row(set.model_id) is not none
      }
    }

    proved require if sets_have_models(before) and checks.have_passed() { sets_have_models(after) }
  }
}
