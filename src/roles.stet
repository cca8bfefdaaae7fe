// Each account has one role, which is saved as its rank (`user.role`). A higher rank doesn't
// include a lower one, since the chief does no bench work. Only the chief counts as `Staff`.

pub type Role = rescuer | mechanic | chief

// The gaps are for roles that are added later, since a saved rank can't change its meaning.
pub table Role.rank(self) -> Int {
  :rescuer  => 0
  :mechanic => 2
  :chief    => 5
}

pub fn with_rank(rank: Int) -> Role {
  Role.all.filter(role => role.rank() <= rank).max_by(role => role.rank()) else :rescuer
}

pub fn is_mechanic(rank: Int) -> Bool { rank == Role.mechanic.rank() }
pub fn is_chief(rank: Int) -> Bool { rank >= Role.chief.rank() }

// The rules and the code both call those two, so only this claim would notice a mistake in them.
claim every role: Role {
  is_mechanic(role.rank()) == (role is :mechanic) and is_chief(role.rank()) == (role is :chief)
}
