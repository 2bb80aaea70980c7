// Who may do what. Handlers don't test the caller themselves.
import json { Json }

// Each role may do all that the ones before it may. Accounts store the level, so don't renumber it.
pub table Role | level: Int {
  crew         | 0
  recruiter    | 1
  verifier     | 2
  staff        | 3
  admin        | 4
}

pub Role is Json

pub fn is_at_least(level: Int, role: Role) -> Bool { level >= role.level }

pub fn role_at(level: Int) -> Role {
  Role.all.first_where(role => role.level == level) else panic("accounts are only given a Role")
}
