// The size of a team, and the fewest teams that minor work may leave.
import calls { Edit }
import server/backend { Staff, Tx, User }
import ../share/readiness { Policy }
import ./logbook
import ./state { State }

export query current(_user: User, db: State) -> Policy { db.policy() }

// The minimum may be more than the brigade has. Work that's already on the bench goes on.
export mutation update(_chief: Staff, edit db: State, edit tx: Tx, change: Edit<Policy>) -> Policy {
  claim if succeeds {
    result == Policy { team_size: db.team_size, minimum: db.minimum }
  }

  policy = change.over(db.policy())
  if policy != db.policy() { logbook.save_policy(edit db, edit tx, policy) }
  policy
}
