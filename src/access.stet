// Who may do what. Handlers don't test the caller themselves.
import error
import json { Json }
import server/http
import server/members
import server/private_rows { Private }
import server/saved_state { Tx }
import server/verbs
import ./entry { Entry }

// Each role may do all that the ones before it may. Accounts store the level, so don't renumber it.
pub table Role | level: Int {
  crew         | 0
  recruiter    | 1
  verifier     | 2
  staff        | 3
  admin        | 4
}

pub Role is Json

const recruiter_level = 1
const verifier_level = 2
expect recruiter_level == Role.recruiter.level and verifier_level == Role.verifier.level

// The callers of routes that are for a role and those above it.
pub type Recruiter = verbs.HasRole<Text, recruiter_level>
pub type Verifier = verbs.HasRole<Text, verifier_level>

pub fn is_at_least(level: Int, role: Role) -> Bool { level >= role.level }

pub fn role_at(level: Int) -> Role {
  Role.all.first_where(role => role.level == level) else panic("accounts are only given a Role")
}

// Who is asking. The fields are private, so that handlers can't test them.
pub check Viewer { id: Text, level: Int }

pub fn viewer_for(caller: http.SignedIn<Text>) -> Viewer {
  claim result.id == caller.id and result.level == caller.role

  Viewer { id: caller.id, level: caller.role }
}

// Who a change is for, which a handler can't set.
pub fn writer_for(tx: Tx) -> Viewer {
  claim result.id == tx.user_id and result.level == tx.role

  Viewer { id: tx.user_id, level: tx.role }
}

fn Viewer.may_see_log(self, crew_id: Str) -> Bool {
  @id == crew_id or is_at_least(@level, :recruiter)
}

// Whether the caller is crew, and the log is someone else's.
pub spec fn is_outsider(caller: http.SignedIn<Text>, crew_id: Str) -> Bool {
  caller.id != crew_id and caller.role <= Role.crew.level
}

// A log that the viewer may not see gets 404, as if it didn't exist.
pub fn Viewer.permit_log(self, crew_id: Str) {
  if not @may_see_log(crew_id) { fail error.not_found() }
}

// What's inside a stored entry, for claims. It's never none.
pub spec fn contents(stored: Private<Entry>) -> Entry? {
  try stored.read(private_rows.read_as(stored.owner))
}

// The only way for a route to look inside a stored entry.
pub fn Viewer.open(self, stored: Private<Entry>) -> Entry {
  // Crew see only their own entries, and everyone else sees all of them.
  claim succeeds == (stored.owner == @id or @level > Role.crew.level)
  claim if succeeds { contents(stored) == some(result) }

  @permit_log(stored.owner)
  stored.read(private_rows.read_as(stored.owner)) else panic("that's its owner's reader")
}

pub fn Viewer.may_verify(self, crew_id: Str) -> Bool {
  // The routes and the rules both ask this, so a slip here would fool both.
  claim result == (@id != crew_id and @level > Role.recruiter.level)

  @id != crew_id and is_at_least(@level, :verifier)
}

pub fn Viewer.permit_verifying(self, crew_id: Str) {
  if not @may_verify(crew_id) {
    fail error.forbidden("someone else has to verify your entries")
  }
}

// The library lets staff edit only those below them, and give no role above their own. An admin may
// also lower another admin.
pub fn permission_to_give(
  staff: http.Staff<Text>,
  tx: Tx,
  id: Str,
  role: Role,
) -> members.Permission {
  // Whoever goes past the library's check is an admin, and will still be one afterward.
  claim before members.allowed_by_app() {
    id != tx.user_id and tx.members.get(tx.user_id)?.role == Role.admin.level
  }

  is_lowering_admin = is_admin(tx, id) and role is not :admin
  if is_lowering_admin and id != tx.user_id and is_admin(tx, tx.user_id) {
    members.allowed_by_app()
  } else {
    members.as_staff(staff)
  }
}

// This reads the account as the change finds it, since a role may be lowered during a request.
fn is_admin(tx: Tx, id: Str) -> Bool { tx.members.get(id)?.role == Role.admin.level }
