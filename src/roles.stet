// Each account has one role, which is saved as its rank (`user.role`). An export that takes `Staff`
// in place of `User` refuses anyone but a treasurer.

// A higher rank doesn't include a lower one: the rabbi sees less than a member does.
pub type Role = member | rabbi | treasurer

// The gap is for roles that are added later, since a saved rank can't change its meaning.
pub table Role.rank(self) -> Int {
  :member    => 0
  :rabbi     => 1
  :treasurer => 5
}

pub fn with_rank(rank: Int) -> Role {
  if rank >= Role.treasurer.rank() { return :treasurer }
  if rank >= Role.rabbi.rank() { :rabbi } else { :member }
}

expect Role.all.map(role => role.rank()) == [0, 1, 5]
expect Role.all.all(role => with_rank(role.rank()) == role)
