// Who may do what. A handler's first parameter is one of the callers here.
import server/http

// The server's library knows a role by its rank.
pub table Role | rank: Int {
  labeler      | 0
  reviewer     | 1
  manager      | 2
}

pub type Manager = http.Staff<Text>
