// Each account has one role, which is saved as its rank (`user.role`).

// The gap is for roles that are added later, since a saved rank can't change its meaning.
pub table Role | rank: Int | label: Str {
  member       | 0         | "Member"
  moderator    | 1         | "Moderator"
  admin        | 5         | "Admin"
}

pub fn with_rank(rank: Int) -> Role {
  Role.all.filter(role => role.rank <= rank).max_by(role => role.rank) else :member
}
