// The routes with which the office says whose field it is.
import error
import json { Json }
import server/http { Request, Response, Staff }
import server/verbs { Verbs }
import ./accounts
import ./state { database }

pub fn add_routes(edit router: http.Router<Text>) {
  router.write("PUT /fields/:id/agronomist", assign)
  router.write("DELETE /fields/:id/agronomist", unassign)
}

data Assignment is Json { member: Text }

fn assign(caller: Staff<Text>, request: Request, id: Str, new: Assignment) -> Response {
  database.write(request, caller, (state, tx) => {
    if not state.fields.has(id) { fail error.not_found() }
    accounts.check_agronomist(tx.members, new.member)
    state.assignments.put(id, new.member)
    http.empty(204)
  })
}

fn unassign(caller: Staff<Text>, request: Request, id: Str) -> Response {
  database.write(request, caller, (state, _) => {
    if not state.fields.has(id) { fail error.not_found() }
    state.assignments.remove(id)
    http.empty(204)
  })
}
