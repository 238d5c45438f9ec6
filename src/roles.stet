// Each account has one role, which is saved as its rank (`user.role`). Candidates and referees are
// plain members, since being one is a part in a check and not a role.
import fields

pub type Role = member | recruiter | admin

pub Role is fields.Fields

// The gap is for roles that are added later, since a saved rank can't change its meaning.
pub table Role.rank(self) -> Int {
  :member    => 0
  :recruiter => 1
  :admin     => 5
}

pub fn with_rank(rank: Int) -> Role {
  Role.all.filter(role => role.rank() <= rank).max_by(role => role.rank()) else :member
}
