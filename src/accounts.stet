// Workers' accounts. Nobody signs up, since one person with two accounts could agree with
// themselves.
import error
import json { Json }
import server/account { Password }
import server/http { Anyone, Created, NoLimit, Reply, Request, Response, SignedIn }
import server/members
import server/verbs { Verbs }
import ./access { Manager, Role }
import ./paging
import ./state { database }

pub fn add_routes(edit router: http.Router<Text>) {
  router.write("POST /logout", log_out)
  router.read("GET /workers", list)
  router.write("POST /workers/:id/disable", disable)
  router.write("POST /workers/:id/enable", enable)

  // These hash a password, so they get a longer time limit.
  router.with(members.slow, group => {
    group.write("POST /login", log_in)
    group.write("PUT /password", change_password)

    // `sensitive` keeps a hash of the request, and so of its password, from being stored.
    group.with(http.Options { sensitive: true }, secret => {
      secret.write("POST /workers", add)
      secret.write("PUT /workers/:id/password", set_password)
    })
  })
}

// server/members limits logins itself.
fn log_in(_: Anyone<NoLimit>, request: Request) -> Response {
  members.log_in_by_name(request, database)
}

fn log_out(caller: SignedIn<Text>, request: Request) -> Response {
  members.log_out(request, caller, database)
}

data PasswordChange is Json { old_password: Password, password: Password }

// The library ends all of the caller's sessions, and adds a new token to the reply.
fn change_password(caller: SignedIn<Text>, request: Request, change: PasswordChange) -> Response {
  PasswordChange { old_password, password } = change
  members.new_password(request, caller, old_password, password, database, (_, member) => {
    member.to_response()
  })
}

data NewWorker is Json { name: Text, password: Text, role: Role }
data WorkerView is Json { id: Text, name: Text, role: Role, is_disabled: Bool }

fn add(caller: Manager, request: Request, new: NewWorker) -> Response {
  hash = members.hash_password(new.password, database)
  database.write(request, caller, (_, tx) => {
    member = members.add_account(edit tx, new.name, hash, database).to_member()
    members.set_role(edit tx, member.id, new.role.rank, members.as_staff(caller), database)
    Created(WorkerView { id: member.id, name: member.name, role: new.role, is_disabled: false })
      .respond()
  })
}

fn list(_: Manager, wanted: paging.Wanted) -> paging.Page<WorkerView> {
  page = database.members().list(wanted.from, wanted.limit)
  items = page.items.map(member => WorkerView {
    id: member.id,
    name: member.name,
    role: access.role_of(member.role),
    is_disabled: member.disabled,
  })

  paging.Page { items, next: page.next }
}

// Fails with 404 unless the id is a labeler's, who may be disabled.
pub fn find_labeler(id: Str) -> members.Member {
  member = error.found(database.members().get(id))
  if member.role != Role.labeler.rank { fail error.not_found("that worker isn't a labeler") }
  member
}

data NewPassword is Json { password: Text }

// Someone who forgets their password keeps their account, and so still counts as one labeler.
fn set_password(caller: Manager, request: Request, id: Str, new: NewPassword) -> Response {
  hash = members.hash_password(new.password, database)
  database.write(request, caller, (_, tx) => {
    members.set_password(edit tx, id, hash, members.as_staff(caller), database)
    http.empty(204)
  })
}

fn disable(caller: Manager, request: Request, id: Str) -> Response {
  database.write(request, caller, (_, tx) => {
    members.disable(edit tx, id, access.permission_to_disable(caller, id), database)
    http.empty(204)
  })
}

fn enable(caller: Manager, request: Request, id: Str) -> Response {
  database.write(request, caller, (_, tx) => {
    members.enable(edit tx, id, access.permission_to_disable(caller, id), database)
    http.empty(204)
  })
}
