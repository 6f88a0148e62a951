// Who may do what. A handler's first parameter is one of the callers here.
import json { Json }
import server/http

// The server's library knows a role by its rank. An account's role never changes.
pub table Role | rank: Int {
  labeler      | 0
  reviewer     | 1
  manager      | 2
}

pub Role is Json

pub fn role_of(rank: Int) -> Role {
  Role.all.first_where(role => role.rank == rank) else panic("every account is given a Role")
}

pub type Manager = http.Staff<Text>
