// Reporting a defect, which anyone in the brigade may do.
import server/backend { Tx, User }
import ../share/condition { Severity }
import ../share/events { Event }
import ../share/readiness { Effect }
import ./access
import ./breathing_set { Defect, Note }
import ./brief { is_fit, true_teams }
import ./logbook
import ./state { State }

// This takes no `Seen` and never looks at the minimum. A report stands whatever has happened to the
// set meanwhile, and whatever it does to the number of teams.
export mutation add(
  _user: User,
  edit db: State,
  edit tx: Tx,
  set_id: Text,
  severity: Severity,
  description: Note,
) -> Effect {
  claim succeeds == (old db).sets.has(set_id)
  claim if succeeds and severity is :unusable {
    db.sets.row(set_id) is some(saved) and not is_fit(saved)
  }

  // A set that's merely due for attention counts as it did.
  claim if succeeds and severity is :minor {
    db.sets.row(set_id) is some(saved)
      and (old db).sets.row(set_id) is some(was)
      and is_fit(saved) == is_fit(was)
  }

  claim if succeeds {
    db.sets.row(set_id) is some(saved)
      and saved.defects.last() is some(defect)
      and defect.severity == severity
      and defect.description == description
  }

  claim if succeeds {
    result.before == true_teams(old db) and result.after == true_teams(db)
  }

  var set = access.set(db, set_id)
  set.defects.push(new_defect(edit tx, severity, description))
  event: Event = if severity is :unusable { :reported_unusable } else { :reported_minor }
  logbook.save_set(edit db, edit tx, set_id, set, event, note: description)
}

pub fn new_defect(edit tx: Tx, severity: Severity, description: Note) -> Defect {
  Defect { id: tx.new_id(), severity, description, reporter_id: tx.user_id, reported_at: tx.now }
}
