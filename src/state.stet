// What the server saves. Rows are held in memory, and each change is synced to a log on disk before
// the reply is sent.
import unicode
import server/members
import server/saved_state
import server/store
import ./breathing_set { BreathingSet }
import ./roles { Role }
import ./rules

// A form shows the message that follows each `where`.
pub type UserName = Text
  where not it.is_blank() and it.char_count() <= 100, "Enter a name of up to 100 characters."

pub type ModelName = Text
  where not it.is_blank() and it.char_count() <= 60, "Enter a name of up to 60 characters."

pub data Model { name: ModelName }
pub data ModelIndexes { name: store.Index<Text> }

pub ModelIndexes is store.Indexes<Text, Model> {
  fn add_keys(edit self, _id: Text, model: Model) { @name.add_unique(unicode.name_key(model.name)) }
}

// `ready` has the sets that count, by their model.
pub data SetIndexes {
  number: store.Index<Text>,
  model: store.Index<Text>,
  ready: store.Index<Text>,
}

pub SetIndexes is store.Indexes<Text, BreathingSet> {
  fn add_keys(edit self, _id: Text, set: BreathingSet) {
    @number.add_unique(unicode.name_key(set.number))
    @model.add(set.model_id)
    if set.counts() { @ready.add(set.model_id) }
  }
}

// The whole brigade may see all of these rows. Each table's key is an id.
pub type State {
  pub names: store.Table<Text, UserName> = store.Table(),
  pub models: store.Table<Text, Model, store.InMemory, ModelIndexes> = store.Table(),
  pub sets: store.Table<Text, BreathingSet, store.InMemory, SetIndexes> = store.Table(),
}

pub State is store.Tables

pub const database = saved_state.Database<State>.new()

// Users sign in with an email address that they've shown is theirs. Their session is in a cookie.
pub const store_options: saved_state.Options = saved_state.Options {
  members: members.Options {
    token_transport: :cookie,
    names: :confirmed_emails,
    top_role: Role.chief.rank(),  // so that a chief who leaves can be removed by the next
  },
}

pub State is saved_state.Stored {
  keeps_members = true
  keeps_jobs = true
  staff_role = Role.chief.rank()

  // This runs after every change, whichever mutation made it. If a rule is broken, nothing is
  // saved.
  fn rules(before: State, after: State, edit tx: saved_state.Tx) {
    State { names: _, models: _, sets: _ } = after  // A new table won't compile until it's listed.

    tx.guard_rule(
      "only the chief can set someone else's name",
      rules.only_chief_names_others(before, after, tx),
    )
    tx.guard_rule(
      "only the chief keeps the register",
      rules.only_chief_keeps_register(before, after, tx),
    )
    tx.guard_rule("no set is removed", rules.no_set_is_removed(before, after))
  }

  fn invariants(before: State, after: State, edit checks: saved_state.Checks) {
    checks.guard_rule("every set has a model", rules.every_set_has_a_model(before, after))
  }
}
