// Signing up, logging in and leaving, and the roles that staff give to members.
import error
import json { Json }
import server/account
import server/http { Anyone, NoLimit, Request, Response, SignedIn, Staff }
import server/members
import server/verbs { Verbs }
import ./access { Role }
import ./paging { Paging }
import ./query
import ./state { database, State }

pub fn add_routes(edit router: http.Router<Text>) {
  router.write("POST /logout", log_out)
  router.read("GET /me", show_self)
  router.read("GET /members", list)
  router.write("PUT /members/:id/role", set_role)
  router.write("DELETE /members/:id", remove)

  // These hash a password, so they get a longer time limit.
  router.with(members.slow, group => {
    group.write("POST /join", join)
    group.write("POST /login", log_in)
    group.write("DELETE /me", leave)
  })

  members.on_removed(edit router, database, State.remove_member)
}

// server/members limits these two itself. Give any other route that lets anyone write a rate limit
// (`stet doc http.Limit`).
fn join(_: Anyone<NoLimit>, request: Request) -> Response {
  members.sign_up_by_name(request, database)
}

fn log_in(_: Anyone<NoLimit>, request: Request) -> Response {
  members.log_in_by_name(request, database)
}

fn log_out(caller: SignedIn<Text>, request: Request) -> Response {
  members.log_out(request, caller, database)
}

// Ten minutes after logging in, a member has to send their password to do this.
fn leave(caller: SignedIn<Text>, request: Request) -> Response {
  password = account.password_if_sent(request)
  members.delete_account(request, caller, password, database, password_grace: 600s)
}

data MemberView is Json { id: Text, name: Text, role: Role }
data MemberList is Json { members: List<MemberView>, next: Text? }

fn view(member: members.Member) -> MemberView {
  MemberView { id: member.id, name: member.name, role: access.role_at(member.role) }
}

fn show_self(caller: SignedIn<Text>, request: Request) -> MemberView {
  query.refuse_any(request)
  view(error.found(database.members().get(caller.id)))
}

fn list(_: Staff<Text>, request: Request, paging: Paging) -> MemberList {
  query.refuse_unknown_names(request, paging)
  page = database.members().list(paging.from, paging.limit)
  MemberList { members: page.items.map(member => view(member)), next: page.next }
}

data NewRole is Json { role: Role }

fn set_role(staff: Staff<Text>, request: Request, id: Str, new: NewRole) -> Response {
  database.write(request, staff, (_, tx) => {
    permission = access.permission_to_give(staff, tx, id, new.role)
    members.set_role(edit tx, id, new.role.level, permission, database)
    http.json_of(200, view(error.found(tx.members.get(id))))
  })
}

// The library lets staff remove only those below them.
fn remove(staff: Staff<Text>, request: Request, id: Str) -> Response {
  database.write(request, staff, (state, tx) => {
    members.remove_account(edit tx, id, members.as_staff(staff), database)

    // allow(slow-guard): it looks up one member.
    state.remove_log_of(tx, id)
    http.empty(204)
  })
}
