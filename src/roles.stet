// Each account has one role, which is saved as its rank (`user.role`). An export that takes `Staff`
// in place of `User` refuses customers.
import calls

pub type Role = customer | installer | smith | owner

// The gap is for roles that are added later, since a saved rank can't change its meaning.
pub table Role.rank(self) -> Int {
  :customer  => 0
  :installer => 1
  :smith     => 2
  :owner     => 5
}

pub table with_rank(rank: Int) -> Role {
  1    => :installer
  2    => :smith
  5    => :owner
  else => :customer
}

// The rules and the mutations both call `with_rank`, so only this would notice a mistake in it.
claim every role: Role { with_rank(role.rank()) == role }

pub fn check_is_owner(rank: Int) {
  if with_rank(rank) is not :owner { fail calls.forbidden("Only an owner can give out roles.") }
}
