// Each account has one role, which is saved as its rank (`user.role`). A higher role doesn't
// include a lower one, so access.stet says what each may do. Rank only decides who may manage
// accounts.
import server/saved_state { Tx }
import ./rule_terms

pub table Role | title: Str {
  researcher   | "Researcher"
  lab_head     | "Lab head"
  greenhouse   | "Greenhouse manager"
  curator      | "Curator"
  admin        | "Admin"
}

// The gap is for roles that are added later, since a saved rank can't change its meaning.
pub table Role.rank(self) -> Int {
  :researcher => 0
  :lab_head   => 1
  :greenhouse => 2
  :curator    => 3
  :admin      => 5
}

pub table with_rank(rank: Int) -> Role {
  1    => :lab_head
  2    => :greenhouse
  3    => :curator
  5    => :admin
  else => :researcher
}

claim every role: Role { with_rank(role.rank()) == role }

// The role of whoever a change is for. `tx.role` alone is 0 when a job acts for someone, as the
// sample's does.
pub fn of_user(tx: Tx) -> Role {
  claim result == rule_terms.role_of(tx)

  with_rank(tx.members.get(tx.user_id)?.role else tx.role)
}
