// People's names. The log shows who did what by name, so nobody is given another's.
import calls
import server/saved_state { Tx }
import ./logbook
import ./spelling
import ./state { State, UserName }

// Older data may have a shared name, so saving the one that they already have is never refused.
pub fn save(edit db: State, edit tx: Tx, id: Str, name: UserName) {
  was = db.names.get(id)
  if was == name { return }
  if namesake(db, id, name) is some(other) {
    fail calls.invalid("Someone else is already called {other}.", field: "name")
  }

  db.names.put(id, name)
  if was is some(old_name) {
    logbook.add_renaming(edit db, edit tx, :person_renamed, old_name, name)
  }
}

// "Chief", or if that's taken, "Chief 2" and so on.
pub fn for_new_chief(db: State, id: Str) -> UserName {
  var name: UserName = "Chief", count = 1
  while namesake(db, id, name) is not none {
    count += 1
    name = UserName.of("Chief {count}") else panic("that's short enough")
  }

  name
}

// Anyone else's name that would be taken for this one. Invited and disabled people count.
fn namesake(db: State, id: Str, name: Str) -> Text? {
  key = spelling.key(name)
  db.names.all().to_list().first_where(row => row.0 != id and spelling.key(row.1) == key)?.1
}
