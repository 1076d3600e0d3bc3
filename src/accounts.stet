// Signing up, logging in, and giving out roles and approval. Everyone joins as an unapproved
// grower.
import error
import json { Json }
import server/http { Anyone, NoLimit, Request, Response, SignedIn, Staff }
import server/members { Members }
import server/verbs { Verbs }
import ./paging { Listing, PageQuery }
import ./role { Role }
import ./state { database }

pub fn add_routes(edit router: http.Router<Text>) {
  router.write("POST /logout", log_out)
  router.read("GET /members", list)
  router.write("PUT /members/:id/role", set_role)
  router.write("PUT /members/:id/approval", approve)
  router.write("DELETE /members/:id/approval", take_approval_back)

  // These hash a password, so they get a longer time limit.
  router.with(members.slow, group => {
    group.write("POST /join", join)
    group.write("POST /login", log_in)
  })
}

// server/members limits the rate of these two itself.
fn join(_: Anyone<NoLimit>, request: Request) -> Response {
  members.sign_up_by_name(request, database)
}

fn log_in(_: Anyone<NoLimit>, request: Request) -> Response {
  members.log_in_by_name(request, database)
}

fn log_out(caller: SignedIn<Text>, request: Request) -> Response {
  members.log_out(request, caller, database)
}

data MemberView is Json { id: Text, name: Text, role: Role, is_approved: Bool }

fn list(_: Staff<Text>, query: PageQuery) -> Listing<MemberView> {
  page = database.members().list(query.from, query.limit)
  state = database.state()
  items = page.items.map(member => {
    held = Role.all.first_where(known => known.rank == member.role) else panic("a rank has no role")
    MemberView {
      id: member.id,
      name: member.name,
      role: held,
      is_approved: state.approvals.has(member.id),
    }
  })

  Listing { items, next: page.next }
}

pub fn id_meant_by(id_or_me: Str, caller: SignedIn<Text>) -> Text {
  if id_or_me == "me" { caller.id } else { id_or_me }
}

// Only an agronomist, or a member with a higher role, has assigned fields, a calendar and a plan.
pub fn check_agronomist(people: Members, id: Str) {
  if error.found(people.get(id)).role < Role.agronomist.rank {
    fail error.conflict("That member is a grower.", code: "not_agronomist")
  }
}

data NewRole is Json { role: Role }

// The library refuses a role above the caller's, and a member who isn't below them.
fn set_role(caller: Staff<Text>, request: Request, id: Str, new: NewRole) -> Response {
  database.write(request, caller, (state, tx) => {
    members.set_role(edit tx, id, new.role.rank, members.as_staff(caller), database)
    if new.role is :grower {
      for field in state.fields_assigned_to(id) { state.assignments.remove(field) }
    }

    http.empty(204)
  })
}

fn approve(caller: Staff<Text>, request: Request, id: Str) -> Response {
  database.write(request, caller, (state, tx) => {
    _ = error.found(tx.members.get(id))
    state.approvals.put(id, ())
    http.empty(204)
  })
}

fn take_approval_back(caller: Staff<Text>, request: Request, id: Str) -> Response {
  database.write(request, caller, (state, tx) => {
    _ = error.found(tx.members.get(id))
    state.approvals.remove(id)
    http.empty(204)
  })
}
