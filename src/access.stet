// Who may do what. Everyone in the brigade may see the whole workshop and report a defect. The
// chief's mutations take `Staff`, which refuses anyone else, and bench work is decided here.
import calls
import server/backend { User }
import ./breathing_set { BreathingSet }
import ./brief { may_do }
import ./roles
import ./state { Model, State }

pub fn model(db: State, id: Str) -> Model {
  db.models.get(id) else fail calls.not_found("The brigade has no such model.")
}

pub fn set(db: State, id: Str) -> BreathingSet {
  db.sets.get(id) else fail calls.not_found("The brigade has no such set.")
}

pub fn does_bench_work(user: User) -> Bool { roles.is_mechanic(user.role) }

pub fn check_mechanic(user: User) {
  if not does_bench_work(user) { fail calls.forbidden("Only a mechanic can do that.") }
}

pub type Action = start | take_over | record | send_back | sign_in

// Returns the set if `user` may do `action` to it. Otherwise the page shows why they may not.
pub fn set_to_work_on(db: State, user: User, id: Str, action: Action) -> BreathingSet {
  claim succeeds == (db.sets.row(id) is some(saved) and may_do(db, user, action, saved))
  claim if succeeds { identical(db.sets.row(id), some(result)) }

  check_mechanic(user)
  saved = set(db, id)
  if obstacle(action, place(db, saved, user.id)) is some(reason) {
    fail calls.invalid("{saved.number} {reason}.")
  }

  saved
}

// The page offers just these, so it never tests a role or a name itself.
pub fn actions(db: State, user: User, saved: BreathingSet) -> List<Action> {
  claim every action: Action { result.has(action) == may_do(db, user, action, saved) }

  if not roles.is_mechanic(user.role) { return [] }
  Action.all.filter(action => obstacle(action, place(db, saved, user.id)) is none)
}

// Whether that's all that keeps `user` from taking the set over. The page says so.
pub fn is_last_signer(db: State, user: User, saved: BreathingSet) -> Bool {
  claim result == brief.is_last_signer(db, user, saved)

  roles.is_mechanic(user.role) and place(db, saved, user.id) is :theirs_to_sign
}

// Whether the set can't be signed in until there's another active mechanic.
pub fn is_stranded(db: State, saved: BreathingSet) -> Bool {
  claim result == brief.is_stranded(db, saved)

  if saved.is_retired { return false }
  job = saved.job else return false
  signer = db.mechanics.first_where(id => not job.was_worked_on_by(id)) else return true

  // A mechanic who is alone can't both finish the work and sign it in.
  job.repair is none and db.mechanics.all(id => id == signer)
}

// Where a set is, from one mechanic's point of view.
type Place =
  | retired
  | rack
  | own_bench
  | other_bench
  | theirs_to_sign  // It's on another's bench, and nobody else could sign it in.
  | own_repair
  | other_repair

fn place(db: State, saved: BreathingSet, mechanic_id: Str) -> Place {
  if saved.is_retired { return :retired }
  job = saved.job else return :rack
  if job.repair is not none {
    return if job.was_worked_on_by(mechanic_id) { :own_repair } else { :other_repair }
  }

  if job.mechanic_id == mechanic_id { return :own_bench }
  has_other_signer = db.mechanics.any(id => id != mechanic_id and not job.was_worked_on_by(id))
  if has_other_signer or job.was_worked_on_by(mechanic_id) { :other_bench } else { :theirs_to_sign }
}

// The first row that matches wins. Its words follow the set's number.
table obstacle(action: Action, place: Place) -> Str? {
  _                     | :retired                        => "has been retired"
  :start                | :rack                           => none
  :start                | _                               => "has already been taken to the bench"
  _                     | :rack                           => "is on the rack"
  :take_over            | :other_bench                    => none
  :take_over            | :own_bench                      => "is already on your bench"
  :take_over            | :theirs_to_sign                 => "can't be taken over, since no other mechanic could then sign it in"
  :record               | :own_bench                      => none
  :record               | :other_bench or :theirs_to_sign => "is on another mechanic's bench"
  :take_over or :record | _                               => "is already waiting to be signed in"
  :send_back            | :own_repair or :other_repair    => none
  :sign_in              | :other_repair                   => none
  :sign_in              | :own_repair                     => "is your own repair, so another mechanic has to sign it in"
  _                     | _                               => "is still being worked on"
}
