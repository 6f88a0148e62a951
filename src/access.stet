// Who may do what. A handler's first parameter is one of the callers here.
import error
import json { Json }
import server/http
import server/members
import server/verbs

// The server's library knows a role by its rank. An account's role never changes.
pub table Role | rank: Int {
  labeler      | 0
  reviewer     | 1
  manager      | 2
}

pub Role is Json

pub fn role_of(rank: Int) -> Role {
  Role.all.first_where(role => role.rank == rank) else panic("every account is given a Role")
}

pub type Manager = http.Staff<Text>

// A manager may disable or enable anyone else, where `members.as_staff` would leave out managers.
// The store refuses a change whose caller has been disabled meanwhile, so one manager always stays.
pub fn permission_to_disable(manager: Manager, id: Str) -> members.Permission {
  if id == manager.id {
    fail error.forbidden("you can't disable or enable yourself", code: "outranked")
  }

  members.allowed_by_app()
}

// A reviewer or a manager.
pub type Reviewer = verbs.HasRole<Text, 1>

// A higher role doesn't include this one, so that nobody reviews their own boxes.
pub check Labeler { pub readonly caller: http.SignedIn<Text> }

pub Labeler is verbs.Caller<Text> {
  checks = ["labeler"]

  fn admit(take by: http.SignedIn<Text>, _given: (), edit _tx: verbs.NoDatabase) -> Labeler {
    if by.role != Role.labeler.rank { fail error.forbidden("only a labeler may do that") }
    Labeler { caller: by }
  }
}
