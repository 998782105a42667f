// Each account has one role, which is saved as its rank (`user.role`). An export that takes `Staff`
// in place of `User` refuses anyone whose rank is below a clerk's.

pub type Role = buyer | clerk | manager

// The gap is for roles that are added later, since a saved rank can't change its meaning.
pub table Role.rank(self) -> Int {
  :buyer   => 0
  :clerk   => 1
  :manager => 5
}

pub fn with_rank(rank: Int) -> Role {
  Role.all.filter(role => role.rank() <= rank).max_by(role => role.rank()) else :buyer
}

// Clerks and managers are the garden's staff.
pub fn is_staff(rank: Int) -> Bool { rank >= Role.clerk.rank() }

pub fn is_manager(rank: Int) -> Bool { rank >= Role.manager.rank() }

// access.stet and the rules both ask these two questions, so a slip in one would get past both.
pub proof fn ranks_follow_roles(role: Role) {
  claim is_staff(role.rank()) == (role is not :buyer)
  claim is_manager(role.rank()) == (role is :manager)
}

test "a saved rank keeps its meaning" {
  expect [0, 1, 5].map(with_rank) == [Role.buyer, :clerk, :manager]
}
